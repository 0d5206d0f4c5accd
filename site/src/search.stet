// Finds a river's best solution. It works downstream, and keeps only the best way to each word of
// each pool, since nothing below a pool depends on how its word was reached.
import ./attempt { Attempt, count_kept }
import ./dictionary { is_word }
import ./fingerprint { fingerprint, weight_of, weights_add_up }
import ./letters { adds_up, balance, is_within }
import ./merit { Judge, Merit }
import ./river {
  Meeting, River, all_drain_into_the_mouth, drains_into, flows_into_one, is_solution,
  only_a_junction_is_fed, streams_are_apart, suits,
}

part proofs/search

// Words for one pool and all those upstream of it. What it has for the other pools means nothing.
pub data Way { words: List<Text>, merit: Merit }

// The ways to one pool, filed under the fingerprint of their word there.
type Ways = Map<Int, List<Way>>

// Ways to a junction's two tributaries, and their merit together.
data Pair { left: Way, right: Way, merit: Merit }

// Picks one of its choices for each pool, so that the water reaches the sea with the most merit.
pub fn best_solution(judge: Judge, choices: [List<Text>]) -> Way? {
  spec attempt = judge.attempt
  proved require all_fit(attempt.river, choices)
  claim if result is some(best) {
    is_candidate(best.words, attempt, choices)
      and best.merit.kept == count_kept(best.words, attempt)
  }

  claim every words: List<Text> {
    if is_candidate(words, attempt, choices) {
      result is some(best) and best.merit.kept >= count_kept(words, attempt)
    }
  }

  ways = ways_to(judge, choices, judge.attempt.river.mouth())
  found = best_of(ways)
  proof all_drain_into_the_mouth(attempt.river)
  prove every words: List<Text> {
    if words.size == choices.size {
      kept_upstream(words, attempt, choices.size - 1) == count_kept(words, attempt)
    }
  }

  found
}

fn best_of(ways: Ways) -> Way? {
  claim if result is some(best) {
    any _, filed in ways { filed.has(best) }
  }

  claim every _, filed in ways {
    every way in filed { result is some(best) and best.merit.kept >= way.merit.kept }
  }

  ways.values().flat_map(filed => filed).max_by(way => way.merit)
}

fn ways_to(judge: Judge, choices: [List<Text>], at: Size) -> Ways {
  spec attempt = judge.attempt
  proved require all_fit(attempt.river, choices) and at < choices.size
  claim are_ways_to(result, attempt, choices, at) and miss_nothing(result, attempt, choices, at)

  meeting = judge.attempt.river.pools[at].meeting else return ways_to_spring(judge, choices, at)
  (lefts, rights) = (ways_to(judge, choices, meeting.left), ways_to(judge, choices, meeting.right))
  var ways = Ways()
  for done, word in choices[at] {
    invariant every words: List<Text> {
      if is_candidate(words, attempt, choices) and choices[at][..done].has(words[at]) {
        offers(ways, at, words[at], kept_upstream(words, attempt, at))
      }
    }

    way = best_way(judge, choices, at, meeting, word, lefts, rights) else continue
    file(edit ways, at, way)
  }

  ways
}

fn ways_to_spring(judge: Judge, choices: [List<Text>], at: Size) -> Ways {
  spec attempt = judge.attempt
  proved require all_fit(attempt.river, choices) and at < choices.size
  proved require attempt.river.pools[at].meeting is none
  claim are_ways_to(result, attempt, choices, at) and miss_nothing(result, attempt, choices, at)

  var ways = Ways()
  for done, word in choices[at] {
    invariant are_ways_to(ways, attempt, choices, at)
    invariant every earlier in choices[at][..done] {
      offers(ways, at, earlier, Int(earlier == attempt.words[at]))
    }

    way = Way { words: List.filled(choices.size, word), merit: judge.merit(at, word) }
    proof only_a_junction_is_fed(attempt.river, at)
    proof kept_at_spring(way.words, attempt, at, choices.size)
    prove is_way_to(way, attempt, choices, at)
    file(edit ways, at, way)
  }

  prove every words: List<Text> {
    if is_candidate(words, attempt, choices) {
      offers(ways, at, words[at], kept_upstream(words, attempt, at))
    }
  } by {
    kept_at_spring(words, attempt, at, words.size)
  }

  ways
}

fn file(edit ways: Ways, at: Size, take way: Way) {
  require at < way.words.size

  ways.get_or_insert(fingerprint(way.words[at]), []).push(way)
}

// Returns the best way to have `word` in a junction, given the ways to its two tributaries.
fn best_way(
  judge: Judge,
  choices: [List<Text>],
  at: Size,
  meeting: Meeting,
  word: Str,
  lefts: Ways,
  rights: Ways,
) -> Way? {
  spec attempt = judge.attempt
  proved require all_fit(attempt.river, choices) and at < choices.size and choices[at].has(word)
  proved require attempt.river.pools[at].meeting == meeting
  proved require are_ways_to(lefts, attempt, choices, meeting.left)
    and are_ways_to(rights, attempt, choices, meeting.right)
    and miss_nothing(lefts, attempt, choices, meeting.left)
    and miss_nothing(rights, attempt, choices, meeting.right)
  claim if result is some(way) {
    is_way_to(way, attempt, choices, at) and way.words[at] == word
  }

  claim every words: List<Text> {
    if is_candidate(words, attempt, choices) and words[at] == word {
      result is some(way) and way.merit.kept >= kept_upstream(words, attempt, at)
    }
  }

  river = judge.attempt.river
  letters = word.bytes + meeting.sandbar.bytes
  total = fingerprint(letters)
  parts = fingerprint.of_parts(letters, river.pools[meeting.left].size())
  var best: Pair? = none
  for done, part in parts {
    invariant if best is some(pair) {
      makes(pair, word, meeting)
        and is_way_to(pair.left, attempt, choices, meeting.left)
        and is_way_to(pair.right, attempt, choices, meeting.right)
    }

    invariant every words: List<Text> {
      if is_candidate(words, attempt, choices)
          and words[at] == word
          and parts[..done].has(weight_of(words[meeting.left].bytes)) {
        keeps(
          best,
          kept_upstream(words, attempt, meeting.left)
            + kept_upstream(words, attempt, meeting.right),
        )
      }
    }

    prove every words: List<Text> {
      if is_candidate(words, attempt, choices) and words[at] == word {
        weight_of(words[meeting.right].bytes) == total - weight_of(words[meeting.left].bytes)
      }
    } by {
      weights_add_up(word, words[meeting.left], words[meeting.right], meeting.sandbar)
    }

    left_ways = lefts.get(part) else continue
    right_ways = rights.get(total - part) else continue
    improve(edit best, word, meeting, left_ways, right_ways)
  }

  prove every words: List<Text> {
    if is_candidate(words, attempt, choices) and words[at] == word {
      keeps(best, kept_upstream(words, attempt, at) - Int(word == attempt.words[at]))
    }
  } by {
    kept_at_junction(words, attempt, at, meeting, words.size)
    prove is_within(words[meeting.left].bytes, letters)
    prove parts.has(weight_of(words[meeting.left].bytes))
  }

  pair = try best
  var words = pair.left.words
  copy_upstream(edit words, pair.right.words, river, meeting.right)
  words[at] = word
  proof joins(pair, words, attempt, choices, at, meeting)
  Way { words, merit: judge.merit(at, word).plus(pair.merit) }
}

// Takes any better pair of these that makes `word`. That their fingerprints match isn't enough.
fn improve(edit best: Pair?, word: Str, meeting: Meeting, lefts: [Way], rights: [Way]) {
  proved require every way in lefts { meeting.left < way.words.size }
  proved require every way in rights { meeting.right < way.words.size }
  claim is_improved(best, old best, word, meeting, lefts, rights)
  claim every left in lefts {
    every right in rights { is_no_better(left, right, best, word, meeting) }
  }

  for left in lefts {
    for right in rights {
      merit = left.merit.plus(right.merit)
      if best is some(rival) and merit <= rival.merit { continue }
      (left_word, right_word) = (left.words[meeting.left], right.words[meeting.right])
      if balance(word, left_word, right_word, meeting.sandbar).is_exact() {
        best = Pair { left, right, merit }
      }
    }
  }
}

fn copy_upstream(edit words: List<Text>, source: [Text], river: River, at: Size) {
  require at < words.size and words.size == source.size == river.pools.size
  claim words.size == old words.size and every other, word in words {
    word == if drains_into(river, other, at) { source[other] } else { (old words)[other] }
  }

  words[at] = source[at]
  proof only_a_junction_is_fed(river, at)
  meeting = river.pools[at].meeting else return
  proof streams_are_apart(river, at, meeting)
  copy_upstream(edit words, source, river, meeting.left)
  copy_upstream(edit words, source, river, meeting.right)
}
