part of hints

// A word of the right size for its pool, and the fixed one if there is one.
spec fn fits(river: River, at: Int, word: Str) -> Bool {
  require 0 <= at < river.pools.size

  pool = river.pools[at]
  word.size == pool.size() and is_word(word) and (word == pool.answer or not pool.is_fixed)
}

spec fn all_fit(river: River, choices: [List<Text>]) -> Bool {
  choices.size == river.pools.size and every at, words in choices {
    every word in words { fits(river, at, word) }
  }
}

spec fn are_choices_for(attempt: Attempt, at: Int, choices: [Text]) -> Bool {
  require 0 <= at < attempt.words.size

  every word: Text {
    choices.has(word)
      == (fits(attempt.river, at, word)
        and (is_familiar(word)
          or word == attempt.river.pools[at].answer
          or word == attempt.words[at]))
  }
}

spec fn is_among(words: [Text], choices: [List<Text>]) -> Bool {
  words.size == choices.size and every at, word in words { choices[at].has(word) }
}

spec fn is_narrower(choices: [List<Text>], wider: [List<Text>]) -> Bool {
  choices.size == wider.size and every at, words in choices {
    every word in words { wider[at].has(word) }
  }
}

// No solution that's made of these choices has this word in this pool.
spec fn is_ruled_out(river: River, choices: [List<Text>], at: Int, word: Str) -> Bool {
  require 0 <= at < choices.size

  every words: List<Text> {
    if is_solution(river, words) and is_among(words, choices) { words[at] != word }
  }
}

// This pool and all those upstream of it have one of their choices, and add up.
spec fn is_filled(river: River, choices: [List<Text>], words: [Text], at: Int) -> Bool {
  require words.size == choices.size == river.pools.size

  every other in 0..words.size {
    if drains_into(river, other, at) {
      suits(river, words, other) and choices[other].has(words[other])
    }
  }
}

// Two lists have the same words, except in this pool and those upstream of it.
spec fn is_same_elsewhere(river: River, words: [Text], others: [Text], at: Int) -> Bool {
  words.size == others.size and every other in 0..words.size {
    drains_into(river, other, at) or words[other] == others[other]
  }
}

proof fn stays_filled(river: River, choices: [List<Text>], before: [Text], after: [Text], at: Int) {
  require before.size == after.size == choices.size == river.pools.size
  require is_filled(river, choices, before, at)
  require every other in 0..before.size {
    if drains_into(river, other, at) { after[other] == before[other] }
  }

  claim is_filled(river, choices, after, at)

  prove every other in 0..after.size {
    if drains_into(river, other, at) { suits(river, after, other) }
  } by {
    if river.pools[other].meeting is some(meeting) {
      flows_into_one(river, meeting.left)
      flows_into_one(river, meeting.right)
    }
  }
}

// Words of the right sizes have no letters to spare, so it's enough that the streams' can be
// spelled.
proof fn what_fits_adds_up(
  river: River,
  at: Int,
  meeting: Meeting,
  word: Str,
  left: Str,
  right: Str,
) {
  require 0 <= at < river.pools.size and river.pools[at].meeting == meeting
  require fits(river, at, word)
    and fits(river, meeting.left, left)
    and fits(river, meeting.right, right)
  require is_within(left.bytes + right.bytes, word.bytes + meeting.sandbar.bytes)
  claim adds_up(word, left, right, meeting.sandbar)

  brought = river.pools[meeting.left].answer.bytes + river.pools[meeting.right].answer.bytes
  needed = river.pools[at].answer.bytes + meeting.sandbar.bytes

  // The river's own answers add up, so any words of the same sizes bring as many as are needed.
  sizes_follow_counts(brought, needed)
  sizes_follow_counts(needed, brought)
  sizes_follow_counts(left.bytes + right.bytes, word.bytes + meeting.sandbar.bytes)
}

// Each of the player's words before `next` is now its pool's only choice, or else it's ruled out.
spec fn has_tried_words(
  attempt: Attempt,
  widest: [List<Text>],
  choices: [List<Text>],
  next: Int,
) -> Bool {
  require widest.size == choices.size == attempt.words.size

  every at, word in attempt.words {
    if at < next and attempt.holds_word(at) {
      choices[at] == [word]
        or (choices[at] == widest[at] and is_ruled_out(attempt.river, choices, at, word))
    } else {
      choices[at] == widest[at]
    }
  }
}

proof fn is_nearest_if_ruled_out(
  attempt: Attempt,
  widest: [List<Text>],
  choices: [List<Text>],
  goal: List<Text>,
) {
  require widest.size == choices.size == attempt.words.size
  require every at, words in widest { are_choices_for(attempt, at, words) }
  require has_tried_words(attempt, widest, choices, choices.size)
  require is_solution(attempt.river, goal) and is_among(goal, choices)
  claim is_nearest(goal, attempt)

  prove every words: List<Text> {
    if is_in_reach(words, attempt) and keeps_as_much(words, goal, attempt) {
      keeps_as_much(goal, words, attempt)
    }
  } by {
    prove is_among(words, choices)
  }
}
