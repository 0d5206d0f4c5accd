// Sums with letters, where it matters how many there are of each, but not what order they're in.
part proofs/letters

// Returns what remains of `letters` once each of `taken` has removed one of its own kind.
pub fn without(letters: [u8], taken: [u8]) -> List<u8> {
  claim every letter: u8 {
    result.count_of(letter) == max(0, letters.count_of(letter) - taken.count_of(letter))
  }

  var rest: List<u8> = letters
  for letter in taken {
    if rest.find(letter) is some(at) { _ = rest.remove(at) }
  }

  rest
}

// How a junction's word differs from what its streams bring. Both lists are in alphabetical order,
// so that they give no answer away.
pub data Balance {
  // The word or the sandbar needs these letters, and the streams don't bring them.
  missing: List<u8>,
  // The streams bring these letters, and nothing takes them.
  left_over: List<u8>,
}

pub fn Balance.is_exact(self) -> Bool { @missing.is_empty() and @left_over.is_empty() }

// The rule of every junction: it holds the letters of its tributaries, less those on its sandbar.
pub spec fn adds_up(word: [u8], left: [u8], right: [u8], sandbar: [u8]) -> Bool {
  every letter: u8 { surplus(letter, word, left, right, sandbar) == 0 }
}

// How many more of a letter arrive at a junction than are used there.
pub spec fn surplus(letter: u8, word: [u8], left: [u8], right: [u8], sandbar: [u8]) -> Int {
  left.count_of(letter) + right.count_of(letter) - sandbar.count_of(letter) - word.count_of(letter)
}

pub fn balance(word: [u8], left: [u8], right: [u8], sandbar: [u8]) -> Balance {
  claim every letter: u8 {
    result.left_over.count_of(letter) == max(0, surplus(letter, word, left, right, sandbar))
  }

  claim every letter: u8 {
    result.missing.count_of(letter) == max(0, -surplus(letter, word, left, right, sandbar))
  }

  claim result.is_exact() == adds_up(word, left, right, sandbar)

  // Nobody is told both to add a letter and to get rid of it.
  claim every letter in result.missing { not result.left_over.has(letter) }

  claim is_alphabetical(result.missing) and is_alphabetical(result.left_over)

  brought = left + right
  needed = word + sandbar
  Balance {
    missing: without(needed, brought).sorted(),
    left_over: without(brought, needed).sorted(),
  }
}

pub spec fn is_alphabetical(letters: [u8]) -> Bool {
  every at in 1..letters.size { letters[at - 1] <= letters[at] }
}

// `part` can be spelled from `letters`, using each of them at most once.
pub spec fn is_within(part: [u8], letters: [u8]) -> Bool {
  every letter: u8 { part.count_of(letter) <= letters.count_of(letter) }
}

pub fn can_spell(part: [u8], letters: [u8]) -> Bool {
  claim result == is_within(part, letters)

  proof sizes_follow_counts(part, letters)
  proof counts_agree(part)
  proof counts_agree(letters)
  part.size <= letters.size
    and part.all(letter => part.count(it => it == letter) <= letters.count(it => it == letter))
}

pub spec fn is_plain(text: [u8]) -> Bool {
  every byte in text { byte is 'a'..='z' }
}

// The letters from A to Z in some text, in lower case.
pub spec fn letters_in(text: [u8]) -> [u8] {
  opaque

  claim is_plain(result)
  claim if is_plain(text) { result == text }

  text.lower_ascii().filter(byte => 'a' <= byte <= 'z')
}

pub fn typed(text: Str) -> Text {
  claim result.bytes == letters_in(text.bytes)

  text.bytes.lower_ascii().filter(byte => byte is 'a'..='z').utf8_lossy()
}

// Returns each letter as a capital, which is how the page shows them.
pub fn capitals(letters: [u8]) -> List<Text> {
  letters.upper_ascii().map(letter => "{Char(letter)}")
}
