part of advice

// A solution that has the player's words in all the pools that drain into this one.
spec fn fits_upstream(words: [Text], attempt: Attempt, at: Int) -> Bool {
  is_solution(attempt.river, words) and every other in 0..words.size {
    if other != at and drains_into(attempt.river, other, at) { is_kept(words, attempt, other) }
  }
}

// A solution that has the player's words in all the pools that don't.
spec fn fits_elsewhere(words: [Text], attempt: Attempt, at: Int) -> Bool {
  is_solution(attempt.river, words) and every other in 0..words.size {
    drains_into(attempt.river, other, at) or is_kept(words, attempt, other)
  }
}
