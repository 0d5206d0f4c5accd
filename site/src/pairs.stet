// Finds the pairs of words that could meet to make a junction's word, without trying every pair.
import ./fingerprint { fingerprint, weight_of, weights_add_up }
import ./letters { adds_up, balance, is_within }

part proofs/pairs

// An item for each word that a pool may hold, filed under the word's fingerprint. The words all
// have `word_size` letters.
pub type WordIndex<Item: Owned> { pub readonly word_size: Size, filed: Map<Int, List<Item>> }

pub fn WordIndex.new(word_size: Size) -> WordIndex<Item> { WordIndex { word_size, filed: Map() } }

pub fn WordIndex.add<Item: Owned + Equal>(edit self, word: Str, take item: Item) {
  proved require word.size == @word_size
  claim @word_size == old @word_size and @finds(word, item)
  claim every other: Item { @holds(other) == ((old self).holds(other) or other == item) }
  claim every other: Item {
    every its_word: Text {
      if (old self).finds(its_word, other) { @finds(its_word, other) }
    }
  }

  @filed.get_or_insert(fingerprint(word), []).push(item)
}

pub fn WordIndex.items<Item: Owned + Copy + Equal>(self) -> List<Item> {
  claim every item: Item { result.has(item) == @holds(item) }

  @filed.values().flat_map(items => items)
}

// Returns the items of every two words that add up to `word` and its sandbar. Different letters may
// share a fingerprint, so a few others may come too. Comparing letters is the slow part, so that's
// left to the caller, who needs it for only some of the pairs.
pub fn likely_pairs<Item: Owned + Equal>(
  word: Str,
  sandbar: Str,
  lefts: WordIndex<Item>,
  rights: WordIndex<Item>,
) -> List<(read Item, read Item)> {
  claim every pair in result { lefts.holds(pair.0) and rights.holds(pair.1) }
  claim every left_word: Text {
    every right_word: Text {
      if adds_up(word, left_word, right_word, sandbar) {
        every left: Item {
          every right: Item {
            if lefts.finds(left_word, left) and rights.finds(right_word, right) {
              result.has((left, right))
            }
          }
        }
      }
    }
  }

  letters = word.bytes + sandbar.bytes
  total = fingerprint(letters)
  parts = fingerprint.of_parts(letters, lefts.word_size)
  proof sums_are_among_parts(word, sandbar, lefts.word_size, parts, total)
  var found = List<(read Item, read Item)>(), matched = List<Int>()
  for done, part in parts {
    invariant every earlier in matched { parts[..done].has(earlier) }
    invariant every earlier in parts[..done] {
      if lefts.filed.get(earlier) is some(some_lefts)
          and rights.filed.get(total - earlier) is some(some_rights) {
        has_all(found, some_lefts, some_rights)
      }
    }

    left_items = lefts.filed.get(part) else continue
    right_items = rights.filed.get(total - part) else continue

    // A word with a repeated letter has the same part more than once.
    if matched.has(part) { continue }
    matched.push(part)
    add_pairs(edit found, left_items, right_items)
  }

  found
}

fn add_pairs<Item: Owned + Equal>(
  edit found: List<(read Item, read Item)>,
  lefts: [Item],
  rights: [Item],
) {
  from lefts, rights
  claim has_all(found, lefts, rights) and every pair in old found { found.has(pair) }
  claim every pair in found {
    (old found).has(pair) or (lefts.has(pair.0) and rights.has(pair.1))
  }

  for left in lefts {
    for right in rights { found.push((left, right)) }
  }
}

// Says whether any two of these words add up to `word` and its sandbar. This repeats the walk of
// `likely_pairs` so that it can stop at the first pair. Listing them all would make Check about a
// third slower.
pub fn has_pair(word: Str, sandbar: Str, lefts: WordIndex<Text>, rights: WordIndex<Text>) -> Bool {
  claim if is_of_words(lefts) and is_of_words(rights) {
    result == any left: Text {
      any right: Text { is_sum(word, left, right, sandbar, lefts, rights) }
    }
  }

  letters = word.bytes + sandbar.bytes
  total = fingerprint(letters)
  parts = fingerprint.of_parts(letters, lefts.word_size)
  proof sums_are_among_parts(word, sandbar, lefts.word_size, parts, total)
  for done, part in parts {
    invariant every left: Text {
      every right: Text {
        if lefts.finds(left, left)
            and rights.finds(right, right)
            and adds_up(word, left, right, sandbar) {
          not parts[..done].has(weight_of(left.bytes))
        }
      }
    }

    left_words = lefts.filed.get(part) else continue
    right_words = rights.filed.get(total - part) else continue
    for left in left_words {
      if right_words.any(right => balance(word, left, right, sandbar).is_exact()) { return true }
    }
  }

  false
}
