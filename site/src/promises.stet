// What a player can count on, given the rule for where the water flows. None of this code runs.
import ./attempt { Attempt, flows }
import ./dictionary { is_word }
import ./river { is_solution }

// Every river can be finished, by entering the words that it was made from.
pub proof fn answers_reach_the_sea(attempt: Attempt) {
  require every at, pool in attempt.river.pools { attempt.words[at] == pool.answer }
  claim every at in 0..attempt.words.size { flows(attempt, at) }
}

// Nobody wins with a dry pool, or with one that doesn't hold a real word.
pub proof fn no_pool_is_skipped(attempt: Attempt, at: Size) {
  require at < attempt.words.size and flows(attempt, attempt.words.size - 1)
  claim flows(attempt, at) and is_word(attempt.words[at])
  decreases attempt.words.size - at

  if attempt.river.below(at) is some(junction) { no_pool_is_skipped(attempt, junction) }
}

// The solutions that the advice and the hints are judged by are just the ways to win.
pub proof fn solutions_are_what_win(attempt: Attempt) {
  claim flows(attempt, attempt.words.size - 1) == is_solution(attempt.river, attempt.words)

  if flows(attempt, attempt.words.size - 1) {
    prove every at in 0..attempt.words.size { flows(attempt, at) } by {
      no_pool_is_skipped(attempt, at)
    }
  }

  if is_solution(attempt.river, attempt.words) {
    prove every at in 0..attempt.words.size { flows(attempt, at) }
  }
}

// The letters that rise from all the springs upstream of a pool.
spec fn sprung(attempt: Attempt, at: Int, letter: u8) -> Int {
  decreases at

  if not 0 <= at < attempt.words.size { return 0 }
  meeting = attempt.river.pools[at].meeting else return attempt.words[at].bytes.count_of(letter)
  sprung(attempt, meeting.left, letter) + sprung(attempt, meeting.right, letter)
}

// The letters that are shown on the sandbars at a pool and upstream of it.
spec fn stranded(attempt: Attempt, at: Int, letter: u8) -> Int {
  decreases at

  if not 0 <= at < attempt.words.size { return 0 }
  meeting = attempt.river.pools[at].meeting else return 0
  meeting.sandbar.bytes.count_of(letter)
    + stranded(attempt, meeting.left, letter)
    + stranded(attempt, meeting.right, letter)
}

// No letter appears or vanishes on the way down. Each one from a spring is either still in the
// water or lying on a sandbar.
pub proof fn letters_are_conserved(attempt: Attempt, at: Size, letter: u8) {
  require at < attempt.words.size and flows(attempt, at)
  claim sprung(attempt, at, letter)
    == attempt.words[at].bytes.count_of(letter) + stranded(attempt, at, letter)
}
