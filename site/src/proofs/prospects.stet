part of prospects

// The choices are words that fit their pools, and no solution has been ruled out.
spec fn keep_solutions(river: River, choices: [List<Text>]) -> Bool {
  all_fit(river, choices) and every words: List<Text> {
    if is_solution(river, words) { is_among(words, choices) }
  }
}

// If this is a junction, each of its choices can be made from those of its tributaries.
spec fn are_made(river: River, choices: [List<Text>], at: Int) -> Bool {
  require 0 <= at < choices.size == river.pools.size

  meeting = river.pools[at].meeting else return true
  every word in choices[at] {
    any left in choices[meeting.left] {
      any right in choices[meeting.right] { adds_up(word, left, right, meeting.sandbar) }
    }
  }
}

// If this is a junction, each choice of its tributaries helps to make one of its own.
spec fn are_used(river: River, choices: [List<Text>], at: Int) -> Bool {
  require 0 <= at < choices.size == river.pools.size

  meeting = river.pools[at].meeting else return true
  (words, lefts, rights) = (choices[at], choices[meeting.left], choices[meeting.right])
  (every left in lefts { has_right(words, left, rights, meeting.sandbar) })
    and every right in rights { has_left(words, lefts, right, meeting.sandbar) }
}

spec fn has_right(words: [Text], left: Str, rights: [Text], sandbar: Str) -> Bool {
  any word in words {
    any right in rights { adds_up(word, left, right, sandbar) }
  }
}

spec fn has_left(words: [Text], lefts: [Text], right: Str, sandbar: Str) -> Bool {
  any word in words {
    any left in lefts { adds_up(word, left, right, sandbar) }
  }
}

// This junction's tributaries have kept just the choices that help to make one of its own.
spec fn is_narrowed(river: River, before: [List<Text>], after: [List<Text>], at: Int) -> Bool {
  require 0 <= at < before.size == river.pools.size

  meeting = river.pools[at].meeting else return after == before
  (words, lefts, rights) = (before[at], before[meeting.left], before[meeting.right])
  after.size == before.size
    and (every other in 0..after.size {
      other == meeting.left or other == meeting.right or after[other] == before[other]
    })
    and (every left: Text {
      after[meeting.left].has(left)
        == (lefts.has(left) and has_right(words, left, rights, meeting.sandbar))
    })
    and every right: Text {
      after[meeting.right].has(right)
        == (rights.has(right) and has_left(words, lefts, right, meeting.sandbar))
    }
}

proof fn narrowing_is_harmless(river: River, before: [List<Text>], after: [List<Text>], at: Int) {
  require 0 <= at < before.size
    and keep_solutions(river, before)
    and is_narrowed(river, before, after, at)
  require every other in 0..before.size { are_made(river, before, other) }
  require every later in at + 1..before.size { are_used(river, before, later) }
  claim keep_solutions(river, after)
  claim every other in 0..after.size { are_made(river, after, other) }
  claim every later in at..after.size { are_used(river, after, later) }

  meeting = river.pools[at].meeting else return
  flows_into_one(river, meeting.left)
  flows_into_one(river, meeting.right)
  prove all_fit(river, after)
  prove every words: List<Text> {
    if is_solution(river, words) { is_among(words, after) }
  } by {
    prove is_among(words, before) and suits(river, words, at)
    prove has_right(before[at], words[meeting.left], before[meeting.right], meeting.sandbar)
    prove has_left(before[at], before[meeting.left], words[meeting.right], meeting.sandbar)
  }

  prove are_made(river, after, at)
  prove are_used(river, after, at)
}

// Works downstream to the mouth, where any choice will do, and then mends the rest going back up.
proof fn what_is_left_wins(river: River, choices: [List<Text>], at: Int, word: Text) {
  require keep_solutions(river, choices) and 0 <= at < choices.size and choices[at].has(word)
  require every other in 0..choices.size {
    are_made(river, choices, other) and are_used(river, choices, other)
  }

  claim can_win(river, at, word)
  decreases choices.size - at

  below = river.pools.find_where(pool => pool.is_fed_by(at)) else {
    answers = river.pools.map(pool => pool.answer)
    answers_are_a_solution(river)
    prove is_among(answers, choices)
    mends_upstream(river, choices, answers.with_item_at(at, word), choices.size, at)
    return
  }

  meeting = river.pools[below].meeting else return
  prove every made in choices[below] {
    every left in choices[meeting.left] {
      every right in choices[meeting.right] {
        if adds_up(made, left, right, meeting.sandbar) {
          can_win(river, meeting.left, left) and can_win(river, meeting.right, right)
        }
      }
    }
  } by {
    what_is_left_wins(river, choices, below, made)
    sum_wins(river, choices, below, meeting, made, left, right)
  }
}

// If a junction's word can win, so can any two choices that make it.
proof fn sum_wins(
  river: River,
  choices: [List<Text>],
  at: Int,
  meeting: Meeting,
  word: Text,
  left: Text,
  right: Text,
) {
  require keep_solutions(river, choices)
    and 0 <= at < choices.size
    and river.pools[at].meeting == meeting
  require every other in 0..choices.size { are_made(river, choices, other) }
  require can_win(river, at, word) and adds_up(word, left, right, meeting.sandbar)
  require choices[meeting.left].has(left) and choices[meeting.right].has(right)
  claim can_win(river, meeting.left, left) and can_win(river, meeting.right, right)

  flows_into_one(river, meeting.left)
  flows_into_one(river, meeting.right)
  prove every words: List<Text> {
    if is_solution(river, words) and words[at] == word {
      can_win(river, meeting.left, left) and can_win(river, meeting.right, right)
    }
  } by {
    mended = words.with_item_at(meeting.left, left).with_item_at(meeting.right, right)
    mends_upstream(river, choices, mended, at, meeting.left)
    mends_upstream(river, choices, mended, at, meeting.right)
  }
}

// The words are among the choices, and they add up in every pool from `start` on.
spec fn suit_from(river: River, choices: [List<Text>], words: [Text], start: Int) -> Bool {
  require choices.size == river.pools.size and start >= 0

  is_among(words, choices) and every at in start..words.size { suits(river, words, at) }
}

proof fn mends_junction(
  river: River,
  choices: [List<Text>],
  words: [Text],
  mended: [Text],
  at: Int,
  meeting: Meeting,
  left: Text,
  right: Text,
) {
  require all_fit(river, choices) and 0 <= at < choices.size and river.pools[at].meeting == meeting
  require suit_from(river, choices, words, at + 1)
    and adds_up(words[at], left, right, meeting.sandbar)
  require choices[meeting.left].has(left) and choices[meeting.right].has(right)
  require mended == words.with_item_at(meeting.left, left).with_item_at(meeting.right, right)
  claim suit_from(river, choices, mended, at)

  flows_into_one(river, meeting.left)
  flows_into_one(river, meeting.right)
}

// Picks new tributaries for each junction before `start`, which leaves the word in `kept` alone.
proof fn mends_upstream(river: River, choices: [List<Text>], words: [Text], start: Int, kept: Int) {
  require all_fit(river, choices) and 0 <= start <= choices.size and 0 <= kept < choices.size
  require every other in 0..choices.size { are_made(river, choices, other) }
  require suit_from(river, choices, words, start)
  require every earlier in 0..start { not river.pools[earlier].is_fed_by(kept) }
  claim can_win(river, kept, words[kept])
  decreases start

  if start == 0 { return }

  at = start - 1
  meeting = river.pools[at].meeting else {
    mends_upstream(river, choices, words, at, kept)
    return
  }

  prove every left in choices[meeting.left] {
    every right in choices[meeting.right] {
      if adds_up(words[at], left, right, meeting.sandbar) { can_win(river, kept, words[kept]) }
    }
  } by {
    mended = words.with_item_at(meeting.left, left).with_item_at(meeting.right, right)
    mends_junction(river, choices, words, mended, at, meeting, left, right)
    mends_upstream(river, choices, mended, at, kept)
  }
}

spec fn uses_all(
  used: Used,
  word: Str,
  sandbar: Str,
  lefts: WordIndex<Text>,
  rights: WordIndex<Text>,
) -> Bool {
  every left: Text {
    every right: Text {
      if is_sum(word, left, right, sandbar, lefts, rights) { used.has(left, right) }
    }
  }
}

spec fn uses_only(
  used: Used,
  words: [Text],
  sandbar: Str,
  lefts: WordIndex<Text>,
  rights: WordIndex<Text>,
) -> Bool {
  (every left: Text {
    not used.lefts.has(left) or any word in words {
      any right: Text { is_sum(word, left, right, sandbar, lefts, rights) }
    }
  })
    and every right: Text {
      not used.rights.has(right) or any word in words {
        any left: Text { is_sum(word, left, right, sandbar, lefts, rights) }
      }
    }
}

spec fn keeps_used(before: Used, after: Used) -> Bool {
  every word: Text {
    (after.lefts.has(word) or not before.lefts.has(word))
      and (after.rights.has(word) or not before.rights.has(word))
  }
}

// Nothing has gone, and all that's new helps to make `word`.
spec fn grows_by_sums(
  before: Used,
  after: Used,
  word: Str,
  sandbar: Str,
  lefts: WordIndex<Text>,
  rights: WordIndex<Text>,
) -> Bool {
  keeps_used(before, after)
    and (every left: Text {
      before.lefts.has(left)
        or not after.lefts.has(left)
        or any right: Text { is_sum(word, left, right, sandbar, lefts, rights) }
    })
    and every right: Text {
      before.rights.has(right)
        or not after.rights.has(right)
        or any left: Text { is_sum(word, left, right, sandbar, lefts, rights) }
    }
}
