// The built-in words. Each file has lower-case words with a space or a line break after each.
import ./letters { can_spell, is_plain, is_within }

part proofs/dictionary

// Every word that a pool may hold, in alphabetical order.
const accepted = WordList(accepted_text)
const accepted_text: Str = embed "words/accepted.txt"

// The everyday words among them. Rivers are made of these alone, so that nobody needs a rare word
// to finish.
const familiar = Selection(familiar_text)
const familiar_text: Str = embed "words/familiar.txt"

// Crude words and slurs, which the page never picks. Many are accepted if a player types them. The
// others are here so that the tray doesn't spell them by chance.
const offensive = WordList(offensive_text)
const offensive_text: Str = embed "words/offensive.txt"

// The list is meant to be complete up to this length. Beyond it, there are few but familiar words.
pub const longest_guess = 9

pub fn is_word(text: Str) -> Bool {
  claim never panics
  claim terminates

  search(accepted.text, text)
}

// The lookup accepts nothing but a whole word of the list: no scrap of one, and no two together.
// That it accepts each of them is tested, one by one.
pub proof fn accepts_only_listed_words(text: Str) {
  claim if is_word(text) { accepted.text.bytes.word_list().has(text.bytes) }
}

pub proof fn words_are_plain(text: Str) {
  claim if is_word(text) { text.size > 0 and is_plain(text.bytes) }
}

// Lower-case words, each with a gap after it. The build stops if a constant one has anything else.
type WordList { text: Str }
  claim ends_with_gap(@text) and has_plain_words(@text)

fn WordList.new(text: Str) -> WordList {
  claim result.text == text

  if not text.ends_with("\n") or not text.bytes.all(byte => byte is 'a'..='z' or byte.is_space()) {
    panic("the word list isn't in lower case with a line break at its end")
  }

  WordList { text }
}

// Searches the text by halves, which saves building a set of 50,000 words as the page loads.
fn search(list: Str, text: Str) -> Bool {
  proved require ends_with_gap(list)
  claim if result { list.bytes.word_list().has(text.bytes) }
  claim if result and has_plain_words(list) { text.size > 0 and is_plain(text.bytes) }
  claim never panics
  claim terminates

  if text.is_empty() { return false }
  var low = 0, high = list.size
  while low < high {
    (start, end) = word_around(list, low + (high - low) / 2)
    proof is_among_words(list.bytes, start, end)
    word = list[start..end]
    if word == text { return true }
    if word < text { low = end + 1 } else { high = start }
  }

  false
}

// Returns where the word at this position starts and ends. A gap counts as part of the word before
// it.
fn word_around(list: Str, position: Int) -> (Int, Int) {
  proved require ends_with_gap(list) and 0 <= position < list.size
  claim result.0 <= position <= result.1 and is_between_gaps(list.bytes, result.0, result.1)
  claim never panics
  claim terminates

  var start = position, end = position
  while start > 0 and not list[start - 1].is_space() { start -= 1 }
  while not list[end].is_space() { end += 1 }
  (start, end)
}

// Says whether `size` of these letters make an accepted word.
pub fn has_word_within(letters: [u8], size: Size) -> Bool {
  claim result == any text: Text {
    is_word(text) and text.size == size and is_within(text.bytes, letters)
  }

  for word in accepted.text.words() {
    if word.size == size and can_spell(word, letters) and is_word(word) { return true }
  }

  false
}

// The filter drops nothing. It stands in for a proof that the lookup finds every listed word.
pub fn accepted_words() -> List<Text> {
  claim every text: Text { result.has(text) == is_word(text) }

  split_up(accepted.text).filter(word => is_word(word))
}

// This is quicker than filtering them all.
pub fn words_of_size(size: Size) -> List<Text> {
  claim every text: Text { result.has(text) == (is_word(text) and text.size == size) }

  var found = List<Text>()
  for word in accepted.text.words() {
    if word.size == size and is_word(word) { found.push(word) }
  }

  found
}

pub spec fn is_familiar(text: Str) -> Bool {
  opaque

  familiar.has(text)
}

pub fn familiar_words() -> List<Text> {
  claim every text: Text { result.has(text) == is_familiar(text) }
  claim every word in result { is_word(word) }

  familiar.words()
}

pub spec fn is_offensive(text: Str) -> Bool {
  opaque

  offensive.text.bytes.word_list().has(text.bytes)
}

pub fn offensive_words() -> List<Text> {
  claim every text: Text { result.has(text) == is_offensive(text) }

  split_up(offensive.text)
}

// Some of the accepted words. The build stops if a constant one has any other.
type Selection { list: Str }
  claim every text: Text {
    if @list.bytes.word_list().has(text.bytes) { is_word(text) }
  }

fn Selection.new(list: Str) -> Selection {
  claim result.list == list

  if not split_up(list).all(word => is_word(word)) { panic("a word isn't in the accepted list") }
  Selection { list }
}

spec fn Selection.has(self, text: Str) -> Bool { @list.bytes.word_list().has(text.bytes) }

fn Selection.words(self) -> List<Text> {
  claim every text: Text { result.has(text) == @has(text) }
  claim every word in result { is_word(word) }

  split_up(@list)
}

fn split_up(list: Str) -> List<Text> {
  claim every text: Text { result.has(text) == list.bytes.word_list().has(text.bytes) }

  list.words().list().map(word => Text(word))
}
