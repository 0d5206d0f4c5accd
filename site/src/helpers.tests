import ./attempt { Attempt }
import ./notation
import ./river { River }

pub fn river_of(text: Str) -> River { notation.read(text) else panic("{text} isn't a river") }

// Enters a word in each pool in turn, upstream first. Fixed pools keep their own.
pub fn attempt_of(text: Str, words: [Str] = []) -> Attempt {
  var attempt = Attempt(river_of(text))
  for at, word in words { attempt.enter(at, word) }
  attempt
}
