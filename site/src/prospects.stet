// Which words can win in each pool. A junction rules out the words that are in none of its sums. A
// river is a tree, so once that's been done downstream and back up, all that's left can win.
import ./dictionary
import ./fingerprint { fingerprint, weight_of, weights_add_up }
import ./letters { adds_up, balance, is_within }
import ./river { Meeting, River, answers_are_a_solution, flows_into_one, is_solution, suits }
import ./search { all_fit, fits, is_among }

part proofs/prospects

// Some solution has this word in this pool. Any accepted words count, rare or offensive.
pub spec fn can_win(river: River, at: Int, word: Str) -> Bool {
  any words: List<Text> {
    is_solution(river, words) and 0 <= at < words.size and words[at] == word
  }
}

pub fn winning_words(river: River) -> List<List<Text>> {
  claim all_fit(river, result)
  claim every at, words in result {
    every word: Text { words.has(word) == can_win(river, at, word) }
  }

  var choices = List.filled_by(river.pools.size, at => fitting_words(river, at))
  for at in 0..river.pools.size {
    // Going down, every word that's left can be made from upstream.
    invariant every earlier in 0..at { are_made(river, choices, earlier) }

    narrow_junction(edit choices, river, at)
  }

  for at in reverse 0..river.pools.size {
    // Coming back up, every word that's left is also of use downstream.
    invariant every later in at + 1..river.pools.size { are_used(river, choices, later) }

    spec before = choices
    narrow_streams(edit choices, river, at)
    proof narrowing_is_harmless(river, before, choices, at)
  }

  prove every at, words in choices {
    every word in words { can_win(river, at, word) }
  } by {
    what_is_left_wins(river, choices, at, word)
  }

  choices
}

fn fitting_words(river: River, at: Size) -> List<Text> {
  require at < river.pools.size
  claim every word: Text { result.has(word) == fits(river, at, word) }

  pool = river.pools[at]
  if pool.is_fixed { [pool.answer] } else { dictionary.words_of_size(pool.size()) }
}

// Leaves a junction just the words that its tributaries' can make.
fn narrow_junction(edit choices: List<List<Text>>, river: River, at: Size) {
  require at < river.pools.size
  proved require keep_solutions(river, choices)
  claim keep_solutions(river, choices) and are_made(river, choices, at)
  claim every other, words in choices { other == at or words == (old choices)[other] }

  meeting = river.pools[at].meeting else return
  (lefts, rights) = streams_of(meeting, river, choices)
  choices[at] = choices[at].filter(word => can_make(word, meeting.sandbar, lefts, rights))
}

// Leaves a junction's tributaries just the words that help to make one of its own.
fn narrow_streams(edit choices: List<List<Text>>, river: River, at: Size) {
  require at < river.pools.size
  proved require keep_solutions(river, choices)
  claim is_narrowed(river, old choices, choices, at)

  meeting = river.pools[at].meeting else return
  (lefts, rights) = streams_of(meeting, river, choices)
  var used = Used {}
  for done, word in choices[at] {
    invariant uses_only(used, choices[at], meeting.sandbar, lefts, rights)
    invariant every earlier in choices[at][..done] {
      uses_all(used, earlier, meeting.sandbar, lefts, rights)
    }

    note_uses(edit used, word, meeting.sandbar, lefts, rights)
  }

  choices[meeting.left] = choices[meeting.left].filter(word => used.lefts.has(word))
  choices[meeting.right] = choices[meeting.right].filter(word => used.rights.has(word))
}

// The words that a tributary may hold, which all have `size` letters, filed under their
// fingerprints.
type Stream { filed: Map<Int, List<Text>>, size: Size }
  claim every print, words in @filed {
    every word in words { weight_of(word.bytes) == print and word.size == @size }
  }

fn Stream.new(words: [Text], size: Size) -> Stream {
  proved require every word in words { word.size == size }
  claim every word: Text { result.has(word) == words.has(word) }

  var filed = Map<Int, List<Text>>()
  for done, word in words {
    invariant every print, found in filed {
      every other in found { weight_of(other.bytes) == print and other.size == size }
    }

    invariant every other: Text { is_filed(filed, other) == words[..done].has(other) }

    filed.get_or_insert(fingerprint(word), []).push(word)
  }

  Stream { filed, size }
}

fn streams_of(meeting: Meeting, river: River, choices: [List<Text>]) -> (Stream, Stream) {
  require meeting.left < meeting.right < river.pools.size
  proved require all_fit(river, choices)
  claim every word: Text { result.0.has(word) == choices[meeting.left].has(word) }
  claim every word: Text { result.1.has(word) == choices[meeting.right].has(word) }

  (
    Stream(choices[meeting.left], river.pools[meeting.left].size()),
    Stream(choices[meeting.right], river.pools[meeting.right].size()),
  )
}

fn can_make(word: Str, sandbar: Str, lefts: Stream, rights: Stream) -> Bool {
  claim result == any left: Text {
    any right: Text { is_sum(word, left, right, sandbar, lefts, rights) }
  }

  letters = word.bytes + sandbar.bytes
  total = fingerprint(letters)
  parts = fingerprint.of_parts(letters, lefts.size)
  proof sums_are_among_parts(word, sandbar, lefts, rights, parts, total)
  for done, part in parts {
    invariant every left: Text {
      every right: Text {
        if is_sum(word, left, right, sandbar, lefts, rights) {
          not parts[..done].has(weight_of(left.bytes))
        }
      }
    }

    left_words = lefts.filed.get(part) else continue
    right_words = rights.filed.get(total - part) else continue
    if has_pair(word, sandbar, left_words, right_words) { return true }
  }

  false
}

fn has_pair(word: Str, sandbar: Str, lefts: [Text], rights: [Text]) -> Bool {
  claim result == any left in lefts {
    any right in rights { adds_up(word, left, right, sandbar) }
  }

  for left in lefts {
    if rights.any(right => balance(word, left, right, sandbar).is_exact()) { return true }
  }

  false
}

// The words of each tributary that have been seen to make some word of their junction.
data Used { lefts: Set<Text> = Set(), rights: Set<Text> = Set() }

fn note_uses(edit used: Used, word: Str, sandbar: Str, lefts: Stream, rights: Stream) {
  claim grows_by_sums(old used, used, word, sandbar, lefts, rights)
  claim uses_all(used, word, sandbar, lefts, rights)

  letters = word.bytes + sandbar.bytes
  total = fingerprint(letters)
  parts = fingerprint.of_parts(letters, lefts.size)
  proof sums_are_among_parts(word, sandbar, lefts, rights, parts, total)
  for done, part in parts {
    invariant grows_by_sums(old used, used, word, sandbar, lefts, rights)
    invariant every left: Text {
      every right: Text {
        if is_sum(word, left, right, sandbar, lefts, rights)
            and parts[..done].has(weight_of(left.bytes)) {
          used.has(left, right)
        }
      }
    }

    left_words = lefts.filed.get(part) else continue
    right_words = rights.filed.get(total - part) else continue
    note_pairs(edit used, word, sandbar, left_words, right_words)
  }
}

// Takes each pair of these that makes `word`. That their fingerprints match isn't enough.
fn note_pairs(edit used: Used, word: Str, sandbar: Str, lefts: [Text], rights: [Text]) {
  claim grows_by_pairs(old used, used, word, sandbar, lefts, rights)
  claim every left in lefts {
    every right in rights {
      not adds_up(word, left, right, sandbar) or used.has(left, right)
    }
  }

  for i, left in lefts {
    invariant every earlier in lefts[..i] {
      every other in rights {
        not adds_up(word, earlier, other, sandbar) or used.has(earlier, other)
      }
    }

    for j, right in rights {
      invariant grows_by_pairs(old used, used, word, sandbar, lefts, rights)
      invariant every earlier in lefts[..i] {
        every other in rights {
          not adds_up(word, earlier, other, sandbar) or used.has(earlier, other)
        }
      }

      invariant every other in rights[..j] {
        not adds_up(word, left, other, sandbar) or used.has(left, other)
      }

      // Most pairs have nothing to add, and comparing letters is the slow part.
      if used.has(left, right) or not balance(word, left, right, sandbar).is_exact() { continue }
      _ = used.lefts.add(left)
      _ = used.rights.add(right)
    }
  }
}

fn Used.has(self, left: Str, right: Str) -> Bool { @lefts.has(left) and @rights.has(right) }
