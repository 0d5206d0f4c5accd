part of checking

// A solution that keeps all that `goal` does keeps more in all, unless it keeps just the same.
proof fn keeping_more_counts(goal: [Text], words: [Text], attempt: Attempt, end: Int) {
  require goal.size == words.size == attempt.words.size and 0 <= end <= words.size
  require every at, word in attempt.words { goal[at] != word or words[at] == word }

  spec fewer = range_list(0, end).count(at => goal[at] == attempt.words[at])
  spec more = range_list(0, end).count(at => words[at] == attempt.words[at])
  claim fewer <= more
  claim fewer < more or every at in 0..end {
    words[at] != attempt.words[at] or goal[at] == attempt.words[at]
  }

  decreases end

  if end > 0 { keeping_more_counts(goal, words, attempt, end - 1) }
}
