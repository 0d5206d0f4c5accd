// A slow, plain model of README.md's rules for hints and for Check, which sifts all that the plain
// solver finds. It shares no code with the game's own ranking, or one slip could change both.
import ./attempt { Attempt }
import ./checking { Mark }
import ./dictionary
import ./hints { Hint }

// Leaves the solutions that score highest.
fn keep_best(edit solutions: List<List<Text>>, score: fn([Text]) -> Int) {
  best = solutions.map(words => score(words)).max()
  solutions.retain(words => score(words) == best)
}

fn count_pools(attempt: Attempt, passes: fn(Size) -> Bool) -> Int {
  List.filled_by(attempt.words.size, at => at).count(at => passes(at))
}

pub fn count_kept(words: [Text], attempt: Attempt) -> Int {
  count_pools(attempt, at => words[at] == attempt.words[at])
}

// The words of a solution that are neither the player's nor the river's own.
fn brought_in(words: [Text], attempt: Attempt) -> List<Text> {
  var brought = List<Text>()
  for at, word in words {
    if word != attempt.words[at] and word != attempt.river.pools[at].answer { brought.push(word) }
  }

  brought
}

fn count_rare(words: [Text], attempt: Attempt, familiar: Set<Text>) -> Int {
  brought_in(words, attempt).count(word => not familiar.has(word))
}

fn shared_start(word: Str, entered: Str) -> Size {
  List.filled_by(entered.size, at => at).find_where(at => word[at] != entered[at]) else entered.size
}

// Returns the solutions that a hint may lead to, whichever pool is selected.
pub fn goals(
  attempt: Attempt,
  take solutions: List<List<Text>>,
  familiar: Set<Text>,
) -> List<List<Text>> {
  offensive = Set.of(dictionary.offensive_words())
  solutions.retain(words => not brought_in(words, attempt).any(word => offensive.has(word)))
  keep_best(edit solutions, words => count_kept(words, attempt))
  keep_best(edit solutions, words => Int(count_rare(words, attempt, familiar) == 0))
  for at, entered in attempt.words {
    keep_best(edit solutions, words => Int(words[at] == entered))
  }

  keep_best(edit solutions, words => -count_rare(words, attempt, familiar))
  for at, entered in attempt.words {
    keep_best(edit solutions, words => Int(words[at].starts_with(entered)))
  }

  solutions
}

pub fn fair_hints(attempt: Attempt, take goals: List<List<Text>>, selected: Size) -> List<Hint> {
  count = attempt.words.size
  order = List.filled_by(count, step => (selected + step) % count)
  at = order.first_where(it => goals[0][it] != attempt.words[it]) else return []
  entered = attempt.words[at]
  keep_best(edit goals, words => shared_start(words[at], entered))
  goals.map(words => Hint { at, start: words[at][..shared_start(words[at], entered) + 1] })
}

// The README's rule 10, by sifting all the solutions. It also says whether a rare word is needed.
pub fn fair_marks(attempt: Attempt, solutions: [List<Text>]) -> (List<Mark?>, Bool) {
  familiar = Set.of(dictionary.familiar_words())
  var best: List<List<Text>> = solutions
  keep_best(edit best, words => count_kept(words, attempt))
  keep_best(edit best, words => Int(count_rare(words, attempt, familiar) == 0))
  for at, entered in attempt.words { keep_best(edit best, words => Int(words[at] == entered)) }
  var marks = List<Mark?>()
  for at, word in attempt.words {
    pool = attempt.river.pools[at]
    if pool.is_fixed or word.size < pool.size() or not dictionary.is_word(word) {
      marks.push(none)
    } else if not solutions.any(words => words[at] == word) {
      marks.push(Mark.dead_end)
    } else {
      marks.push(if best[0][at] == word { Mark.on_course } else { Mark.clash })
    }
  }

  (marks, count_rare(best[0], attempt, familiar) > 0)
}
