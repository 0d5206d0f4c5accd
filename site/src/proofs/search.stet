part of search

// A word of the right size for its pool, and the fixed one if there is one.
pub spec fn fits(river: River, at: Int, word: Str) -> Bool {
  require 0 <= at < river.pools.size

  pool = river.pools[at]
  word.size == pool.size() and is_word(word) and (word == pool.answer or not pool.is_fixed)
}

pub spec fn all_fit(river: River, choices: [List<Text>]) -> Bool {
  choices.size == river.pools.size and every at, words in choices {
    every word in words { fits(river, at, word) }
  }
}

pub spec fn is_among(words: [Text], choices: [List<Text>]) -> Bool {
  words.size == choices.size and every at, word in words { choices[at].has(word) }
}

// This pool and all those upstream of it have one of their choices, and add up.
spec fn is_filled(river: River, choices: [List<Text>], words: [Text], at: Int) -> Bool {
  require words.size == choices.size == river.pools.size

  every other in 0..words.size {
    if drains_into(river, other, at) {
      suits(river, words, other) and choices[other].has(words[other])
    }
  }
}

proof fn stays_filled(river: River, choices: [List<Text>], before: [Text], after: [Text], at: Int) {
  require before.size == after.size == choices.size == river.pools.size
  require is_filled(river, choices, before, at)
  require every other in 0..before.size {
    if drains_into(river, other, at) { after[other] == before[other] }
  }

  claim is_filled(river, choices, after, at)

  prove every other in 0..after.size {
    if drains_into(river, other, at) { suits(river, after, other) }
  } by {
    if river.pools[other].meeting is some(meeting) {
      flows_into_one(river, meeting.left)
      flows_into_one(river, meeting.right)
    }
  }
}

// How many of the player's words are kept, in this pool and those upstream of it.
spec fn kept_upstream(words: [Text], attempt: Attempt, at: Int) -> Int {
  require words.size == attempt.words.size

  kept_before(words, attempt, at, words.size)
}

spec fn kept_before(words: [Text], attempt: Attempt, at: Int, end: Int) -> Int {
  require 0 <= end <= words.size == attempt.words.size
  decreases end

  if end == 0 { return 0 }
  is_counted = drains_into(attempt.river, end - 1, at) and words[end - 1] == attempt.words[end - 1]
  kept_before(words, attempt, at, end - 1) + Int(is_counted)
}

spec fn is_way_to(way: Way, attempt: Attempt, choices: [List<Text>], at: Int) -> Bool {
  way.words.size == choices.size == attempt.words.size
    and 0 <= at < choices.size
    and is_filled(attempt.river, choices, way.words, at)
    and way.merit.kept == kept_upstream(way.words, attempt, at)
}

spec fn are_ways_to(ways: Ways, attempt: Attempt, choices: [List<Text>], at: Int) -> Bool {
  0 <= at < attempt.words.size
    and ways.word_size == attempt.river.pools[at].size()
    and every way: Way {
      if ways.holds(way) { is_way_to(way, attempt, choices, at) }
    }
}

pub spec fn is_candidate(words: [Text], attempt: Attempt, choices: [List<Text>]) -> Bool {
  is_solution(attempt.river, words) and is_among(words, choices)
}

// One of the ways has this word in this pool, and keeps at least so many.
spec fn offers(ways: Ways, at: Int, word: Str, kept: Int) -> Bool {
  any way: Way {
    ways.finds(word, way)
      and 0 <= at < way.words.size
      and way.words[at] == word
      and way.merit.kept >= kept
  }
}

// Whatever a solution does at this pool and upstream of it, one of the ways does as well.
spec fn miss_nothing(ways: Ways, attempt: Attempt, choices: [List<Text>], at: Int) -> Bool {
  require 0 <= at < attempt.words.size

  every words: List<Text> {
    if is_candidate(words, attempt, choices) {
      offers(ways, at, words[at], kept_upstream(words, attempt, at))
    }
  }
}

proof fn kept_at_spring(words: [Text], attempt: Attempt, at: Int, end: Int) {
  require 0 <= end <= words.size == attempt.words.size and 0 <= at < words.size
  require attempt.river.pools[at].meeting is none
  claim kept_before(words, attempt, at, end) == Int(at < end and words[at] == attempt.words[at])
  decreases end

  only_a_junction_is_fed(attempt.river, at)
  if end > 0 { kept_at_spring(words, attempt, at, end - 1) }
}

proof fn kept_at_junction(words: [Text], attempt: Attempt, at: Int, meeting: Meeting, end: Int) {
  require 0 <= end <= words.size == attempt.words.size and 0 <= at < words.size
  require attempt.river.pools[at].meeting == meeting
  claim kept_before(words, attempt, at, end)
    == Int(at < end and words[at] == attempt.words[at])
      + kept_before(words, attempt, meeting.left, end)
      + kept_before(words, attempt, meeting.right, end)
  decreases end

  streams_are_apart(attempt.river, at, meeting)
  if end > 0 { kept_at_junction(words, attempt, at, meeting, end - 1) }
}

spec fn make_word(left: Way, right: Way, word: Str, meeting: Meeting) -> Bool {
  meeting.left < left.words.size
    and meeting.right < right.words.size
    and adds_up(word, left.words[meeting.left], right.words[meeting.right], meeting.sandbar)
}

spec fn makes(pair: Pair, word: Str, meeting: Meeting) -> Bool {
  make_word(pair.left, pair.right, word, meeting)
    and pair.merit.kept == pair.left.merit.kept + pair.right.merit.kept
}

spec fn keeps(best: Pair?, kept: Int) -> Bool { best is some(pair) and pair.merit.kept >= kept }

// A junction's word and the ways to its tributaries make a way to the junction.
proof fn joins(
  pair: Pair,
  words: [Text],
  attempt: Attempt,
  choices: [List<Text>],
  at: Int,
  meeting: Meeting,
) {
  require all_fit(attempt.river, choices) and 0 <= at < words.size == choices.size
  require attempt.river.pools[at].meeting == meeting
  require choices[at].has(words[at]) and makes(pair, words[at], meeting)
  require is_way_to(pair.left, attempt, choices, meeting.left)
  require is_way_to(pair.right, attempt, choices, meeting.right)
  require every other, word in words {
    other == at
      or word
        == if drains_into(attempt.river, other, meeting.right) {
          pair.right.words[other]
        } else {
          pair.left.words[other]
        }
  }

  claim is_filled(attempt.river, choices, words, at)
  claim kept_upstream(words, attempt, at) == Int(words[at] == attempt.words[at]) + pair.merit.kept

  streams_are_apart(attempt.river, at, meeting)
  stays_filled(attempt.river, choices, pair.left.words, words, meeting.left)
  stays_filled(attempt.river, choices, pair.right.words, words, meeting.right)
  kept_at_junction(words, attempt, at, meeting, words.size)
}
