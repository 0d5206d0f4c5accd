// Which words can win in each pool. A junction rules out the words that are in none of its sums. A
// river is a tree, so once that's been done downstream and back up, all that's left can win.
import ./dictionary
import ./letters { adds_up, balance }
import ./pairs { WordIndex, has_pair, is_of_words, is_sum, likely_pairs }
import ./river { Meeting, River, answers_are_a_solution, flows_into_one, is_solution, suits }
import ./search { all_fit, fits, is_among }

part proofs/prospects

// Some solution has this word in this pool. Any accepted words count, rare or offensive.
pub spec fn can_win(river: River, at: Int, word: Str) -> Bool {
  any words: List<Text> {
    is_solution(river, words) and 0 <= at < words.size and words[at] == word
  }
}

pub fn winning_words(river: River) -> List<List<Text>> {
  claim all_fit(river, result)
  claim every at, words in result {
    every word: Text { words.has(word) == can_win(river, at, word) }
  }

  var choices = List.filled_by(river.pools.size, at => fitting_words(river, at))
  for at in 0..river.pools.size {
    // Going down, every word that's left can be made from upstream.
    invariant every earlier in 0..at { are_made(river, choices, earlier) }

    narrow_junction(edit choices, river, at)
  }

  for at in reverse 0..river.pools.size {
    // Coming back up, every word that's left is also of use downstream.
    invariant every later in at + 1..river.pools.size { are_used(river, choices, later) }

    spec before = choices
    narrow_tributaries(edit choices, river, at)
    proof narrowing_is_harmless(river, before, choices, at)
  }

  prove every at, words in choices {
    every word in words { can_win(river, at, word) }
  } by {
    what_is_left_wins(river, choices, at, word)
  }

  choices
}

fn fitting_words(river: River, at: Size) -> List<Text> {
  require at < river.pools.size
  claim every word: Text { result.has(word) == fits(river, at, word) }

  pool = river.pools[at]
  if pool.is_fixed { [pool.answer] } else { dictionary.words_of_size(pool.size()) }
}

// Leaves a junction just the words that its tributaries' can make.
fn narrow_junction(edit choices: List<List<Text>>, river: River, at: Size) {
  require at < river.pools.size
  proved require keep_solutions(river, choices)
  claim keep_solutions(river, choices) and are_made(river, choices, at)
  claim every other, words in choices { other == at or words == (old choices)[other] }

  meeting = river.pools[at].meeting else return
  (lefts, rights) =
    (index_of(river, choices, meeting.left), index_of(river, choices, meeting.right))
  choices[at] = choices[at].filter(word => has_pair(word, meeting.sandbar, lefts, rights))
}

// Leaves a junction's tributaries just the words that help to make one of its own.
fn narrow_tributaries(edit choices: List<List<Text>>, river: River, at: Size) {
  require at < river.pools.size
  proved require keep_solutions(river, choices)
  claim is_narrowed(river, old choices, choices, at)

  meeting = river.pools[at].meeting else return
  (lefts, rights) =
    (index_of(river, choices, meeting.left), index_of(river, choices, meeting.right))
  var used = Used {}
  for done, word in choices[at] {
    invariant uses_only(used, choices[at], meeting.sandbar, lefts, rights)
    invariant every earlier in choices[at][..done] {
      uses_all(used, earlier, meeting.sandbar, lefts, rights)
    }

    note_uses(edit used, word, meeting.sandbar, lefts, rights)
  }

  choices[meeting.left] = choices[meeting.left].filter(word => used.lefts.has(word))
  choices[meeting.right] = choices[meeting.right].filter(word => used.rights.has(word))
}

// Returns the words that a pool may still hold, filed for `likely_pairs`.
fn index_of(river: River, choices: [List<Text>], at: Size) -> WordIndex<Text> {
  require at < river.pools.size == choices.size
  proved require all_fit(river, choices)
  claim is_of_words(result) and every word: Text { result.holds(word) == choices[at].has(word) }

  var index = WordIndex<Text>.new(river.pools[at].size())
  for word in choices[at] { index.add(word, word) }
  index
}

// The words of each tributary that have been seen to make some word of their junction.
data Used { lefts: Set<Text> = Set(), rights: Set<Text> = Set() }

fn note_uses(
  edit used: Used,
  word: Str,
  sandbar: Str,
  lefts: WordIndex<Text>,
  rights: WordIndex<Text>,
) {
  proved require is_of_words(lefts) and is_of_words(rights)
  claim grows_by_sums(old used, used, word, sandbar, lefts, rights)
  claim uses_all(used, word, sandbar, lefts, rights)

  likely = likely_pairs(word, sandbar, lefts, rights)
  for done, (left, right) in likely {
    invariant grows_by_sums(old used, used, word, sandbar, lefts, rights)
    invariant every pair in likely[..done] {
      not adds_up(word, pair.0, pair.1, sandbar) or used.has(pair.0, pair.1)
    }

    // Most pairs have nothing to add.
    if used.has(left, right) or not balance(word, left, right, sandbar).is_exact() { continue }
    _ = used.lefts.add(left)
    _ = used.rights.add(right)
  }
}

fn Used.has(self, left: Str, right: Str) -> Bool { @lefts.has(left) and @rights.has(right) }
