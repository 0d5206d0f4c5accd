// Which words can win in each pool. A junction rules out the words that are in none of its sums. A
// river is a tree, so once that's been done downstream and back up, all that's left can win.
import ./dictionary
import ./fingerprint { fingerprint }
import ./letters { adds_up, balance }
import ./river { Meeting, River, is_solution }

// Some solution has this word in this pool. Any accepted words count, rare or offensive.
pub spec fn can_win(river: River, at: Int, word: Str) -> Bool {
  any words: List<Text> {
    is_solution(river, words) and 0 <= at < words.size and words[at] == word
  }
}

pub fn winning_words(river: River) -> List<List<Text>> {
  claim result.size == river.pools.size
  claim every at, words in result {
    every word: Text { words.has(word) == can_win(river, at, word) }
  }

  accepted = dictionary.accepted_words()
  var choices = List.filled_by(river.pools.size, at => fitting_words(river, at, accepted))
  for at in 0..choices.size { narrow(edit choices, river, at) }
  for at in reverse 0..choices.size { narrow(edit choices, river, at) }
  choices
}

fn fitting_words(river: River, at: Size, accepted: [Text]) -> List<Text> {
  pool = river.pools[at]
  if pool.is_fixed { [pool.answer] } else { accepted.filter(word => word.size == pool.size()) }
}

// Words for a junction and its two tributaries.
data Sum { word: Text, left: Text, right: Text }

// Leaves a junction and its tributaries just the words that add up with some of the others'.
fn narrow(edit choices: List<List<Text>>, river: River, at: Size) {
  meeting = river.pools[at].meeting else return
  (lefts, rights) = (by_fingerprint(choices[meeting.left]), by_fingerprint(choices[meeting.right]))
  var sums = List<Sum>()
  for word in choices[at] {
    add_sums(edit sums, word, meeting.sandbar, river.pools[meeting.left].size(), lefts, rights)
  }

  choices[at] = distinct(sums.map(sum => copy sum.word))
  choices[meeting.left] = distinct(sums.map(sum => copy sum.left))
  choices[meeting.right] = distinct(sums.map(sum => copy sum.right))
}

type Index = Map<Int, List<Text>>

fn by_fingerprint(words: [Text]) -> Index {
  var index = Index()
  for word in words { index.get_or_insert(fingerprint(word), []).push(word) }
  index
}

// Adds every way to make `word` from one of `lefts`, which have `left_size` letters, and one of
// `rights`.
fn add_sums(
  edit sums: List<Sum>,
  word: Str,
  sandbar: Str,
  left_size: Size,
  lefts: Index,
  rights: Index,
) {
  letters = word.bytes + sandbar.bytes
  total = fingerprint(letters)
  for part in fingerprint.of_parts(letters, left_size) {
    left_words = lefts.get(part) else continue
    right_words = rights.get(total - part) else continue
    for left in left_words {
      for right in right_words {
        if balance(word, left, right, sandbar).is_exact() { sums.push(Sum { word, left, right }) }
      }
    }
  }
}

fn distinct(words: [Text]) -> List<Text> {
  var seen = Set<Text>(), found = List<Text>()
  for word in words {
    if seen.add(word) { found.push(word) }
  }

  found
}
