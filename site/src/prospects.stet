// Which words can win in each pool. A junction rules out the words that are in none of its sums. A
// river is a tree, so once that's been done downstream and back up, all that's left can win.
import ./dictionary
import ./fingerprint { fingerprint }
import ./letters { adds_up, balance }
import ./river { Meeting, River, is_solution }

// Some solution has this word in this pool. Any accepted words count, rare or offensive.
pub spec fn can_win(river: River, at: Int, word: Str) -> Bool {
  any words: List<Text> {
    is_solution(river, words) and 0 <= at < words.size and words[at] == word
  }
}

pub fn winning_words(river: River) -> List<List<Text>> {
  claim result.size == river.pools.size
  claim every at, words in result {
    every word: Text { words.has(word) == can_win(river, at, word) }
  }

  var choices = List.filled_by(river.pools.size, at => fitting_words(river, at))
  for at in 0..choices.size { narrow_junction(edit choices, river, at) }
  for at in reverse 0..choices.size { narrow_streams(edit choices, river, at) }
  choices
}

fn fitting_words(river: River, at: Size) -> List<Text> {
  pool = river.pools[at]
  if pool.is_fixed { [pool.answer] } else { dictionary.words_of_size(pool.size()) }
}

// Leaves a junction just the words that its tributaries' can make.
fn narrow_junction(edit choices: List<List<Text>>, river: River, at: Size) {
  meeting = river.pools[at].meeting else return
  (lefts, rights) = (by_fingerprint(choices[meeting.left]), by_fingerprint(choices[meeting.right]))
  size = river.pools[meeting.left].size()
  choices[at] = choices[at].filter(word => can_make(word, meeting.sandbar, size, lefts, rights))
}

fn can_make(word: Str, sandbar: Str, left_size: Size, lefts: Index, rights: Index) -> Bool {
  letters = word.bytes + sandbar.bytes
  total = fingerprint(letters)
  for part in fingerprint.of_parts(letters, left_size) {
    left_words = lefts.get(part) else continue
    right_words = rights.get(total - part) else continue
    for left in left_words {
      for right in right_words {
        if balance(word, left, right, sandbar).is_exact() { return true }
      }
    }
  }

  false
}

// Leaves a junction's tributaries just the words that help to make one of its own.
fn narrow_streams(edit choices: List<List<Text>>, river: River, at: Size) {
  meeting = river.pools[at].meeting else return
  (lefts, rights) = (by_fingerprint(choices[meeting.left]), by_fingerprint(choices[meeting.right]))
  var used_lefts = Set<Text>(), used_rights = Set<Text>()
  for word in choices[at] {
    letters = word.bytes + meeting.sandbar.bytes
    total = fingerprint(letters)
    for part in fingerprint.of_parts(letters, river.pools[meeting.left].size()) {
      left_words = lefts.get(part) else continue
      right_words = rights.get(total - part) else continue
      for left in left_words {
        for right in right_words {
          if used_lefts.has(left) and used_rights.has(right) { continue }
          if balance(word, left, right, meeting.sandbar).is_exact() {
            _ = used_lefts.add(left)
            _ = used_rights.add(right)
          }
        }
      }
    }
  }

  choices[meeting.left] = choices[meeting.left].filter(word => used_lefts.has(word))
  choices[meeting.right] = choices[meeting.right].filter(word => used_rights.has(word))
}

type Index = Map<Int, List<Text>>

fn by_fingerprint(words: [Text]) -> Index {
  var index = Index()
  for word in words { index.get_or_insert(fingerprint(word), []).push(word) }
  index
}
