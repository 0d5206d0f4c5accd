part of hints

// A word of the right size for its pool, and the fixed one if there is one.
spec fn fits(river: River, at: Int, word: Str) -> Bool {
  require 0 <= at < river.pools.size

  pool = river.pools[at]
  word.size == pool.size() and is_word(word) and (word == pool.answer or not pool.is_fixed)
}

spec fn are_choices_for(attempt: Attempt, at: Int, choices: [Text]) -> Bool {
  require 0 <= at < attempt.words.size

  every word: Text {
    choices.has(word)
      == (fits(attempt.river, at, word)
        and (is_familiar(word)
          or word == attempt.river.pools[at].answer
          or word == attempt.words[at]))
  }
}
