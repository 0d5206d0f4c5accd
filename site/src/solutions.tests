// A slow, plain solver to check the game against. It reads the word list for itself, and shares no
// code with the lookup, the rules, the advice or the hints.
import random { Rng }
import ./atlas
import ./attempt { Attempt }
import ./helpers { river_of }
import ./river { River }

const word_list: Str = embed "words/accepted.txt"

// The atlas, and some rivers with less fixed, as a link could have.
pub fn sample_rivers() -> List<River> {
  loose = ["pirate(TEA rip)", "taper-i(tea RIP)", "OPERATION-s(pirate(TEA rip) soon)"]
  atlas.entries.map(entry => copy entry.river) + loose.map(text => river_of(text))
}

// Two rivers of the day, and some that have an offensive word among their solutions.
const more_rivers: List<Text> = [
  "HOSPITABLE(slope-e(peel SO) habit(hi TAB))",
  "PERSPIRATION(repair-o(RIPE oar) piston(sin TOP))",
  "ATTIRE(tie art)",
  "ASSERT-e(sea rest)",
  "ASSETS-e(sees sat)",
]

pub fn rivers_to_rank() -> List<River> { sample_rivers() + more_rivers.map(text => river_of(text)) }

// Each way to fill a pool and all those upstream of it, filed under that pool's letters in order.
type Ways = Map<List<u8>, List<List<Text>>>

// Returns every way to finish a river, each as a word for each pool.
pub fn all_solutions(river: River) -> List<List<Text>> {
  var anagrams = Map<List<u8>, List<Text>>()
  for word in word_list.words() { anagrams.get_or_insert(word.bytes.sorted(), []).push(word) }
  ways_to_fill(river, river.pools.size - 1, anagrams).values().flat_map(ways => ways)
}

fn ways_to_fill(river: River, at: Size, anagrams: Map<List<u8>, List<Text>>) -> Ways {
  pool = river.pools[at]
  var ways = Ways()
  for (letters, upstream) in arrivals(river, at, anagrams) {
    words = anagrams.get(letters) else continue
    for word in words {
      if word.size != pool.answer.size or (pool.is_fixed and word != pool.answer) { continue }
      for way in upstream { ways.get_or_insert(letters, []).push(way + [word]) }
    }
  }

  ways
}

// Returns each set of letters that can reach a pool and spell a word, with the ways that bring it.
fn arrivals(
  river: River,
  at: Size,
  anagrams: Map<List<u8>, List<Text>>,
) -> List<(List<u8>, List<List<Text>>)> {
  meeting = river.pools[at].meeting else return anagrams.keys().map(letters => (letters, [[]]))
  lefts = ways_to_fill(river, meeting.left, anagrams)
  rights = ways_to_fill(river, meeting.right, anagrams)
  var found = List<(List<u8>, List<List<Text>>)>()
  for left_letters, left_ways in lefts {
    for right_letters, right_ways in rights {
      var letters = (left_letters + right_letters).sorted()
      if meeting.sandbar.bytes.first() is some(lost) {
        place = letters.find(lost) else continue
        _ = letters.remove(place)
      }

      if not anagrams.has(letters) { continue }
      found.push((letters, left_ways.flat_map(left => right_ways.map(right => left + right))))
    }
  }

  found
}

// Returns an attempt with the solution's words in each choice of the pools that aren't fixed.
pub fn stages_of(river: River, solution: [Text]) -> List<Attempt> {
  var stages: List<Attempt> = [Attempt(river)]
  for at, pool in river.pools {
    if pool.is_fixed { continue }
    var filled = copy stages
    for edit stage in filled { stage.enter(at, solution[at]) }
    stages.append(filled)
  }

  stages
}

// Fills a river from two of its solutions, with some words cut short or mistyped.
pub fn muddle(river: River, solutions: [List<Text>], edit rng: Rng) -> Attempt {
  sources = [solutions[rng.below(solutions.size)], solutions[rng.below(solutions.size)]]
  var attempt = Attempt(river)
  for at in 0..river.pools.size {
    word = sources[rng.below(2)][at]
    start = word[..rng.below(word.size)]
    attempt.enter(at, [Text(word), word, word, "", start, "{start}t"][rng.below(6)])
  }

  attempt
}

test "the solver finds just the words that finish a river" {
  expect all_solutions(river_of("stream-l(ELM STAR)")).map(words => copy words[2])
    == ["master", "maters", "matres", "stream", "tamers"]
  for river in sample_rivers() {
    solutions = all_solutions(river)
    expect solutions.has(river.pools.map(pool => copy pool.answer))
    for solution in solutions {
      expect stages_of(river, solution).count(stage => stage.reaches_sea()) == 1
    }
  }
}
