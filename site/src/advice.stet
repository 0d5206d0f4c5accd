// What the words around a pool say about it: which letters it can hold, and what to do next.
import random
import ./attempt { Attempt, is_kept }
import ./checking { Mark }
import ./dictionary { has_word_within, is_offensive, is_word }
import ./letters { can_spell, is_alphabetical, is_within, sizes_follow_counts, without }
import ./river { drains_into, is_solution, streams_are_apart }
import ./rounds { round_from }

part proofs/advice

// The letters that a pool's word can be made of, if the other words stay. They're in alphabetical
// order, and there may be more than the pool needs. `blocked` means that no word could fit.
pub type Offer = letters(List<u8>) | anything | blocked

pub spec fn allows(offer: Offer, word: [u8]) -> Bool {
  match offer {
    :letters(offered) => is_within(word, offered)
    :anything => true
    :blocked => false
  }
}

// `words` is one of the river's solutions, and has the player's words in every pool but this one.
pub spec fn fits_around(words: [Text], attempt: Attempt, at: Int) -> Bool {
  is_solution(attempt.river, words)
    and every other in 0..words.size { other == at or is_kept(words, attempt, other) }
}

pub fn offer(attempt: Attempt, at: Size) -> Offer {
  require at < attempt.words.size

  // It never rules out a word that could finish the river, whichever solution that's in.
  claim every words: List<Text> {
    if fits_around(words, attempt, at) { allows(result, words[at].bytes) }
  }

  // Even at a dead end, nobody is asked to fill a pool from too few letters.
  claim if result is :letters(offered) { offered.size >= attempt.river.pools[at].size() }

  // The order gives nothing away.
  claim if result is :letters(offered) { is_alphabetical(offered) }

  size = attempt.river.pools[at].size()
  arriving = brought_to(attempt, at)
  prove every words: List<Text> {
    if fits_around(words, attempt, at) {
      is_within(arriving, words[at].bytes)
        and arriving.size <= size
        and (arriving.size < size or is_within(words[at].bytes, arriving))
    }
  } by {
    sizes_follow_counts(arriving, words[at].bytes)
  }

  if arriving.size > size { return :blocked }
  if arriving.size == size { return :letters(arriving.sorted()) }
  wanted_from(attempt, at)
}

// The letters that are sure to arrive at a junction, from the words upstream of it.
fn brought_to(attempt: Attempt, at: Size) -> List<u8> {
  require at < attempt.words.size
  claim every words: List<Text> {
    if fits_upstream(words, attempt, at) { is_within(result, words[at].bytes) }
  }

  meeting = attempt.river.pools[at].meeting else return []
  proof streams_are_apart(attempt.river, at, meeting)
  without(carried_by(attempt, meeting.left) + carried_by(attempt, meeting.right), meeting.sandbar)
}

fn carried_by(attempt: Attempt, at: Size) -> List<u8> {
  require at < attempt.words.size
  claim every words: List<Text> {
    if fits_upstream(words, attempt, at) and is_kept(words, attempt, at) {
      is_within(result, words[at].bytes)
    }
  }

  if attempt.holds_word(at) { attempt.words[at].bytes } else { brought_to(attempt, at) }
}

// The letters that the nearest word downstream needs, and that no other stream is bringing it.
fn wanted_from(attempt: Attempt, at: Size) -> Offer {
  require at < attempt.words.size
  claim every words: List<Text> {
    if fits_elsewhere(words, attempt, at) { allows(result, words[at].bytes) }
  }

  claim if result is :letters(offered) {
    is_alphabetical(offered) and offered.size >= attempt.river.pools[at].size()
  }

  below = attempt.river.below(at) else return :anything
  meeting = attempt.river.pools[below].meeting else panic("only a junction is below a pool")
  proof streams_are_apart(attempt.river, below, meeting)
  downstream: Offer = if attempt.holds_word(below) {
    :letters(attempt.words[below].bytes)
  } else {
    wanted_from(attempt, below)
  }

  :letters(held) = downstream else return downstream

  needed = held + meeting.sandbar.bytes
  supplied = carried_by(attempt, if at == meeting.left { meeting.right } else { meeting.left })
  if not can_spell(supplied, needed) { return :blocked }
  wanted = without(needed, supplied)
  prove every words: List<Text> {
    if fits_elsewhere(words, attempt, at) { words[at].size <= wanted.size }
  } by {
    sizes_follow_counts(words[at].bytes, wanted)
  }

  // Streams that bring nothing for their sandbar use up a letter too many.
  if wanted.size < attempt.river.pools[at].size() { return :blocked }
  :letters(wanted.sorted())
}

// The order of the tray after this many presses of Shuffle. Letters that happen to spell an
// offensive word are shuffled again.
pub fn shuffled(letters: [u8], shuffles: Int) -> List<u8> {
  claim is_permutation(result, letters)
  claim every word: Text {
    if word.bytes == result { not is_offensive(word) }
  }

  var order: List<u8> = letters, rng = random.new(shuffles)
  if shuffles > 0 { rng.shuffle(edit order) }
  offensive = dictionary.offensive_words()
  while offensive.any(word => word.bytes == order) { rng.shuffle(edit order) }
  order
}

// Returns a sentence or two about the pool that the player has picked.
pub fn sentence(attempt: Attempt, at: Size, mark: Mark? = none) -> Text {
  word = attempt.words[at].upper_ascii()
  if mark == Mark.dead_end { return "{word} is a dead end." }
  if mark == Mark.clash {
    return "{word} can reach the sea, but not with your other words."
  }

  if attempt.river.pools[at].is_fixed { return "{word} is fixed. Pick another pool to fill." }
  if not attempt.is_full(at) { return prompt(attempt, at) }
  if not attempt.holds_word(at) { return "{word} isn’t in the word list." }
  if offer(attempt, at) is :letters(offered) and not can_spell(attempt.words[at], offered) {
    return "{word} is a word, but it can’t be made from these letters."
  }

  if not is_fed(attempt, at) {
    return "{word} is a word. Now it needs water from both streams."
  }

  if not attempt.is_wet(at) { return "{word} is a word, but it doesn’t match its streams." }
  if not fits_downstream(attempt, at) { return "{word} is flowing, but it won’t fit further down." }
  "{word} is flowing. On to the next pool!"
}

fn fits_downstream(attempt: Attempt, at: Size) -> Bool {
  require at < attempt.words.size
  claim every words: List<Text> {
    if fits_around(words, attempt, at) and words[at] == attempt.words[at] { result }
  }

  match wanted_from(attempt, at) {
    :letters(wanted) => can_spell(attempt.words[at], wanted)
    :anything => true
    :blocked => false
  }
}

fn is_fed(attempt: Attempt, at: Size) -> Bool {
  meeting = attempt.river.pools[at].meeting else return true
  attempt.is_wet(meeting.left) and attempt.is_wet(meeting.right)
}

const nothing_fits = "Nothing can fit here until one of your other words changes."

fn prompt(attempt: Attempt, at: Size) -> Text {
  require at < attempt.words.size

  // Nobody is told to give up words that could still finish the river.
  claim every words: List<Text> {
    if fits_around(words, attempt, at) { result != nothing_fits }
  }

  // Nobody is asked for a word from letters that make none.
  claim if result != nothing_fits and offer(attempt, at) is :letters(offered) {
    any word: Text {
      is_word(word) and word.size == attempt.river.pools[at].size() and is_within(word, offered)
    }
  }

  size = attempt.river.pools[at].size()
  match offer(attempt, at) {
    :letters(offered) if not has_word_within(offered, size) => nothing_fits
    :letters(offered) if offered.size == size => "Rearrange these {size} letters into a word."
    :letters(_) => "Choose {size} of these letters that make a word."
    :anything => "Think of a word of {size} letters that will suit the streams around it."
    :blocked => nothing_fits
  }
}

// Returns the next pool after `at` that's waiting for a word, going round to the first again. If
// they all have one, it's simply the next that isn't fixed.
pub fn next_pool(attempt: Attempt, at: Size) -> Size {
  others = round_from(at + 1, attempt.words.size)
  others.first_where(other => not attempt.holds_word(other))
    else others.first_where(other => not attempt.river.pools[other].is_fixed)
    else at
}

// A good place to begin is the pool with the fewest letters to choose among.
pub fn first_pool(attempt: Attempt) -> Size {
  waiting = List.filled_by(attempt.words.size, at => at).filter(at => not attempt.holds_word(at))
  waiting.min_by(at => match offer(attempt, at) {
    :letters(offered) => (offered.size - attempt.river.pools[at].size(), offered.size)
    :anything | :blocked => (Int.max_value(), 0)
  }) else next_pool(attempt, attempt.river.mouth())
}
