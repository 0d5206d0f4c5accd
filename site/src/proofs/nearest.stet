part of nearest

// A solution that keeps all that `goal` does keeps more in all, unless it keeps just the same.
pub proof fn keeping_more_counts(goal: [Text], words: [Text], attempt: Attempt, end: Int) {
  require goal.size == words.size == attempt.words.size and 0 <= end <= words.size
  require every at, word in attempt.words { goal[at] != word or words[at] == word }

  spec fewer = range_list(0, end).count(at => goal[at] == attempt.words[at])
  spec more = range_list(0, end).count(at => words[at] == attempt.words[at])
  claim fewer <= more
  claim fewer < more or every at in 0..end {
    words[at] != attempt.words[at] or goal[at] == attempt.words[at]
  }

  decreases end

  if end > 0 { keeping_more_counts(goal, words, attempt, end - 1) }
}

// No solution keeps more than one that keeps every word, and one that keeps as many keeps them all.
pub proof fn keeping_all_is_most(full: [Text], words: [Text], attempt: Attempt) {
  require is_solution(attempt.river, full) and is_solution(attempt.river, words)
  require keeps_all(full, attempt)
  claim count_kept(words, attempt) <= count_kept(full, attempt)
  claim keeps_all(words, attempt) or count_kept(words, attempt) < count_kept(full, attempt)

  keeping_more_counts(words, full, attempt, words.size)
}
