part of hints

spec fn may_use(word: Str, attempt: Attempt, at: Int, vocabulary: [Text]) -> Bool {
  require 0 <= at < attempt.words.size

  not is_brought_in(word, attempt, at) or (vocabulary.has(word) and not is_offensive(word))
}

spec fn is_made_from(words: [Text], attempt: Attempt, vocabulary: [Text]) -> Bool {
  is_solution(attempt.river, words)
    and every at, word in words { may_use(word, attempt, at, vocabulary) }
}

spec fn are_choices_for(attempt: Attempt, at: Int, vocabulary: [Text], choices: [Text]) -> Bool {
  require 0 <= at < attempt.words.size

  every word: Text {
    choices.has(word) == (fits(attempt.river, at, word) and may_use(word, attempt, at, vocabulary))
  }
}

// No solution keeps more than one that keeps every word, and one that keeps as many keeps them all.
proof fn keeping_all_is_most(full: [Text], words: [Text], attempt: Attempt) {
  require is_solution(attempt.river, full) and is_solution(attempt.river, words)
  require keeps_all(full, attempt)
  claim count_kept(words, attempt) <= count_kept(full, attempt)
  claim keeps_all(words, attempt) or count_kept(words, attempt) < count_kept(full, attempt)

  keeps_no_more_before(full, words, attempt, words.size)
}

proof fn keeps_no_more_before(full: [Text], words: [Text], attempt: Attempt, end: Int) {
  require is_solution(attempt.river, full) and is_solution(attempt.river, words)
  require keeps_all(full, attempt) and 0 <= end <= words.size

  spec fewer = range_list(0, end).count(at => words[at] == attempt.words[at])
  spec most = range_list(0, end).count(at => full[at] == attempt.words[at])
  claim fewer <= most
  claim fewer < most or every at in 0..end { is_kept(words, attempt, at) }

  decreases end

  if end > 0 { keeps_no_more_before(full, words, attempt, end - 1) }
}
