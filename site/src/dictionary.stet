// The built-in words. Each file has lower-case words with a space or a line break after each.

// Every word that a pool may hold, in alphabetical order.
const accepted: Str = embed "words/accepted.txt"

// The everyday words among them. Rivers and hints are made of these alone, so that nobody needs a
// rare word to finish.
const familiar: Str = embed "words/familiar.txt"

// The list is meant to be complete up to this length. Beyond it, there are only familiar words.
pub const longest_guess = 9

// Searches the text by halves, which saves building a set of 40,000 words as the page loads.
pub fn is_word(text: Str) -> Bool {
  var low = 0, high = accepted.size
  while low < high {
    (start, end) = word_around(low + (high - low) / 2)
    word = accepted[start..end]
    if word == text { return true }
    if word < text { low = end + 1 } else { high = start }
  }

  false
}

// Returns where the accepted word at this position starts and ends. A gap counts as part of the
// word before it.
fn word_around(position: Int) -> (Int, Int) {
  var start = position, end = position
  while start > 0 and not accepted[start - 1].is_space() { start -= 1 }
  while not accepted[end].is_space() { end += 1 }
  (start, end)
}

pub fn familiar_words() -> List<Text> { familiar.words().list().map(word => Text(word)) }
