// Splits a word into shorter words, and those again, until each is short enough to be a spring.
import random { Rng }
import ./letters { can_spell, without }
import ./notation { most_rows }
import ./river { Meeting, Pool }

pub const longest_spring = 4

// Common letters make the most splits possible.
const sandbar_letters = "aaeeeiiooudlnrrsstt"

// Giving up on a word and picking another is quicker than trying all of its splits.
const splits_to_try = 4

// Returns the pools of a river with `word` at its mouth and none of them fixed, or none if this try
// found no way. Each junction has a sandbar with the given chance.
pub fn split(word: Str, vocabulary: [Text], sandbar_chance: F64, edit rng: Rng) -> List<Pool>? {
  var pools = List<Pool>()
  _ = try grow(edit pools, word, most_rows, vocabulary, sandbar_chance, edit rng)
  if Set.of(pools.map(pool => copy pool.answer)).size < pools.size { return none }
  pools
}

// Adds the pool for `word`, after all those upstream of it, and returns its position.
fn grow(
  edit pools: List<Pool>,
  word: Str,
  rows: Int,
  vocabulary: [Text],
  sandbar_chance: F64,
  edit rng: Rng,
) -> Size? {
  if word.size <= longest_spring {
    pools.push(Pool { answer: word })
    return pools.size - 1
  }

  if rows == 1 { return none }
  sandbar = if rng.chance(sandbar_chance) { pick_sandbar(edit rng) } else { "" }
  var pairs = pairs_for(word, sandbar, vocabulary)
  rng.shuffle(edit pairs)

  // Two-letter words are dull, so they're a last resort.
  pairs.sort_by(((left, right)) => min(left.size, right.size) == 2)
  start = pools.size
  for (left_word, right_word) in pairs[..min(pairs.size, splits_to_try)] {
    if grow(edit pools, left_word, rows - 1, vocabulary, sandbar_chance, edit rng) is some(left)
        and grow(edit pools, right_word, rows - 1, vocabulary, sandbar_chance, edit rng)
          is some(right) {
      pools.push(Pool { answer: word, meeting: Meeting { left, right, sandbar } })
      return pools.size - 1
    }

    pools.truncate(start)
  }

  none
}

fn pick_sandbar(edit rng: Rng) -> Text {
  at = rng.below(sandbar_letters.size)
  sandbar_letters[at..at + 1]
}

// Returns every pair of words that could meet to make `word`, in both orders.
fn pairs_for(word: Str, sandbar: Str, vocabulary: [Text]) -> List<(Text, Text)> {
  letters = "{word}{sandbar}"
  parts = vocabulary.filter(part => can_spell(part, letters) and not gives_away(part, word))
  var anagrams = Map<List<u8>, List<Text>>()
  for part in parts { anagrams.get_or_insert(part.bytes.sorted(), []).push(part) }

  var pairs = List<(Text, Text)>()
  for left in parts {
    partners = anagrams.get(without(letters, left).sorted()) else continue
    for right in partners { pairs.push((left, right)) }
  }

  pairs
}

// BATH and TUB make no puzzle of BATHTUB. So a part mustn't show whole in the word, and nor may any
// four of its letters in a row.
fn gives_away(part: Str, word: Str) -> Bool {
  run = min(part.size, 4)
  for start in 0..=part.size - run {
    if word.contains(part[start..start + run]) { return true }
  }

  false
}
