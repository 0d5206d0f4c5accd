// Finds a river's best solution. It works downstream, and keeps only the best way to each word of
// each pool, since nothing below a pool depends on how its word was reached.
import ./attempt { Attempt, count_kept }
import ./dictionary { is_word }
import ./letters { adds_up, balance }
import ./merit { Judge, Merit }
import ./pairs { WordIndex, likely_pairs }
import ./river {
  Meeting, River, all_drain_into_the_mouth, drains_into, flows_into_one, is_solution,
  only_a_junction_is_fed, streams_are_apart, suits,
}

part proofs/search

// Words for one pool and all those upstream of it. What it has for the other pools means nothing.
pub data Way { words: List<Text>, merit: Merit }

// The ways to one pool, each filed under its word there.
type Ways = WordIndex<Way>

// Ways to a junction's two tributaries, and their merit together.
data Pair { left: Way, right: Way, merit: Merit }

// Picks one of its choices for each pool, so that the water reaches the sea with the most merit.
pub fn best_solution(judge: Judge, choices: [List<Text>]) -> Way? {
  spec attempt = judge.attempt
  proved require all_fit(attempt.river, choices)
  claim if result is some(best) {
    is_candidate(best.words, attempt, choices)
      and best.merit.kept == count_kept(best.words, attempt)
  }

  claim every words: List<Text> {
    if is_candidate(words, attempt, choices) {
      result is some(best) and best.merit.kept >= count_kept(words, attempt)
    }
  }

  ways = ways_to(judge, choices, judge.attempt.river.mouth())
  found = best_of(ways)
  proof all_drain_into_the_mouth(attempt.river)
  prove every words: List<Text> {
    if words.size == choices.size {
      kept_upstream(words, attempt, choices.size - 1) == count_kept(words, attempt)
    }
  }

  found
}

fn best_of(ways: Ways) -> Way? {
  claim if result is some(best) { ways.holds(best) }
  claim every way: Way {
    if ways.holds(way) { result is some(best) and best.merit.kept >= way.merit.kept }
  }

  ways.items().max_by(way => way.merit)
}

fn ways_to(judge: Judge, choices: [List<Text>], at: Size) -> Ways {
  spec attempt = judge.attempt
  proved require all_fit(attempt.river, choices) and at < choices.size
  claim are_ways_to(result, attempt, choices, at) and miss_nothing(result, attempt, choices, at)

  meeting = judge.attempt.river.pools[at].meeting else return ways_to_spring(judge, choices, at)
  (lefts, rights) = (ways_to(judge, choices, meeting.left), ways_to(judge, choices, meeting.right))
  var ways = Ways(judge.attempt.river.pools[at].size())
  for done, word in choices[at] {
    invariant every words: List<Text> {
      if is_candidate(words, attempt, choices) and choices[at][..done].has(words[at]) {
        offers(ways, at, words[at], kept_upstream(words, attempt, at))
      }
    }

    way = best_way(judge, choices, at, meeting, word, lefts, rights) else continue
    ways.add(word, way)
  }

  ways
}

fn ways_to_spring(judge: Judge, choices: [List<Text>], at: Size) -> Ways {
  spec attempt = judge.attempt
  proved require all_fit(attempt.river, choices) and at < choices.size
  proved require attempt.river.pools[at].meeting is none
  claim are_ways_to(result, attempt, choices, at) and miss_nothing(result, attempt, choices, at)

  var ways = Ways(judge.attempt.river.pools[at].size())
  for done, word in choices[at] {
    invariant are_ways_to(ways, attempt, choices, at)
    invariant every earlier in choices[at][..done] {
      offers(ways, at, earlier, Int(earlier == attempt.words[at]))
    }

    way = Way { words: List.filled(choices.size, word), merit: judge.merit(at, word) }
    proof only_a_junction_is_fed(attempt.river, at)
    proof kept_at_spring(way.words, attempt, at, choices.size)
    prove is_way_to(way, attempt, choices, at)
    ways.add(word, way)
  }

  prove every words: List<Text> {
    if is_candidate(words, attempt, choices) {
      offers(ways, at, words[at], kept_upstream(words, attempt, at))
    }
  } by {
    kept_at_spring(words, attempt, at, words.size)
  }

  ways
}

// Returns the best way to have `word` in a junction, given the ways to its two tributaries.
fn best_way(
  judge: Judge,
  choices: [List<Text>],
  at: Size,
  meeting: Meeting,
  word: Str,
  lefts: Ways,
  rights: Ways,
) -> Way? {
  spec attempt = judge.attempt
  proved require all_fit(attempt.river, choices) and at < choices.size and choices[at].has(word)
  proved require attempt.river.pools[at].meeting == meeting
  proved require are_ways_to(lefts, attempt, choices, meeting.left)
    and are_ways_to(rights, attempt, choices, meeting.right)
    and miss_nothing(lefts, attempt, choices, meeting.left)
    and miss_nothing(rights, attempt, choices, meeting.right)
  claim if result is some(way) {
    is_way_to(way, attempt, choices, at) and way.words[at] == word
  }

  claim every words: List<Text> {
    if is_candidate(words, attempt, choices) and words[at] == word {
      result is some(way) and way.merit.kept >= kept_upstream(words, attempt, at)
    }
  }

  river = judge.attempt.river
  best = best_pair(word, meeting, likely_pairs(word, meeting.sandbar, lefts, rights))
  prove every words: List<Text> {
    if is_candidate(words, attempt, choices) and words[at] == word {
      keeps(best, kept_upstream(words, attempt, at) - Int(word == attempt.words[at]))
    }
  } by {
    kept_at_junction(words, attempt, at, meeting, words.size)
  }

  pair = try best
  var words = pair.left.words
  copy_upstream(edit words, pair.right.words, river, meeting.right)
  words[at] = word
  proof joins(pair, words, attempt, choices, at, meeting)
  Way { words, merit: judge.merit(at, word).plus(pair.merit) }
}

// Returns the pair with the most merit, of those that really do make `word`.
fn best_pair(word: Str, meeting: Meeting, likely: [(read Way, read Way)]) -> Pair? {
  proved require every pair in likely {
    meeting.left < pair.0.words.size and meeting.right < pair.1.words.size
  }

  claim if result is some(pair) {
    makes(pair, word, meeting) and likely.has((pair.left, pair.right))
  }

  claim every pair in likely {
    if make_word(pair.0, pair.1, word, meeting) {
      keeps(result, pair.0.merit.kept + pair.1.merit.kept)
    }
  }

  var best: Pair? = none
  for (left, right) in likely {
    merit = left.merit.plus(right.merit)
    if best is some(rival) and merit <= rival.merit { continue }
    (left_word, right_word) = (left.words[meeting.left], right.words[meeting.right])
    if balance(word, left_word, right_word, meeting.sandbar).is_exact() {
      best = Pair { left, right, merit }
    }
  }

  best
}

fn copy_upstream(edit words: List<Text>, source: [Text], river: River, at: Size) {
  require at < words.size and words.size == source.size == river.pools.size
  claim words.size == old words.size and every other, word in words {
    word == if drains_into(river, other, at) { source[other] } else { (old words)[other] }
  }

  words[at] = source[at]
  proof only_a_junction_is_fed(river, at)
  meeting = river.pools[at].meeting else return
  proof streams_are_apart(river, at, meeting)
  copy_upstream(edit words, source, river, meeting.left)
  copy_upstream(edit words, source, river, meeting.right)
}
