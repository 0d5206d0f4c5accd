// Helpers that make rivers and attempts, for tests of the rules.
import ./attempt { Attempt }
import ./notation
import ./river { River }

// The smallest kind of river with two junctions. It has a sandbar too.
pub const operation = "OPERATION-s(pirate(TEA rip) soon)"

pub fn river_of(text: Str) -> River { notation.read(text) else panic("{text} isn't a river") }

// Enters a word in each pool in turn, upstream first. Fixed pools keep their own.
pub fn attempt_of(text: Str, words: [Str] = []) -> Attempt {
  var attempt = Attempt(river_of(text))
  for at, word in words { attempt.enter(at, word) }
  attempt
}
