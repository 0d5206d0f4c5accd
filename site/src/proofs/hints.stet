part of hints

spec fn may_use(word: Str, attempt: Attempt, at: Int, vocabulary: [Text]) -> Bool {
  require 0 <= at < attempt.words.size

  not is_brought_in(word, attempt, at) or (vocabulary.has(word) and not is_offensive(word))
}

spec fn are_choices_for(attempt: Attempt, at: Int, vocabulary: [Text], choices: [Text]) -> Bool {
  require 0 <= at < attempt.words.size

  every word: Text {
    choices.has(word) == (fits(attempt.river, at, word) and may_use(word, attempt, at, vocabulary))
  }
}
