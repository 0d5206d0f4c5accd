// Checks hints against the README's order of solutions, by sifting all that the plain solver finds.
import random { Rng }
import ./attempt { Attempt }
import ./dictionary
import ./helpers { river_of }
import ./hints { Hint, hint }
import ./river { River }
import ./solutions { all_solutions, sample_rivers }

// Leaves the solutions that score highest.
pub fn keep_best(edit solutions: List<List<Text>>, score: fn([Text]) -> Int) {
  best = solutions.map(words => score(words)).max()
  solutions.retain(words => score(words) == best)
}

fn count_pools(attempt: Attempt, passes: fn(Size) -> Bool) -> Int {
  List.filled_by(attempt.words.size, at => at).count(at => passes(at))
}

pub fn count_kept(words: [Text], attempt: Attempt) -> Int {
  count_pools(attempt, at => words[at] == attempt.words[at])
}

// The words of a solution that are neither the player's nor the river's own.
fn brought_in(words: [Text], attempt: Attempt) -> List<Text> {
  var brought = List<Text>()
  for at, word in words {
    if word != attempt.words[at] and word != attempt.river.pools[at].answer { brought.push(word) }
  }

  brought
}

pub fn count_rare(words: [Text], attempt: Attempt, familiar: Set<Text>) -> Int {
  brought_in(words, attempt).count(word => not familiar.has(word))
}

fn shared_start(word: Str, entered: Str) -> Size {
  List.filled_by(entered.size, at => at).find_where(at => word[at] != entered[at]) else entered.size
}

// Returns the solutions that a hint may lead to, whichever pool is selected.
fn goals(
  attempt: Attempt,
  take solutions: List<List<Text>>,
  familiar: Set<Text>,
) -> List<List<Text>> {
  offensive = Set.of(dictionary.offensive_words())
  solutions.retain(words => not brought_in(words, attempt).any(word => offensive.has(word)))
  keep_best(edit solutions, words => count_kept(words, attempt))
  keep_best(edit solutions, words => Int(count_rare(words, attempt, familiar) == 0))
  for at, entered in attempt.words {
    keep_best(edit solutions, words => Int(words[at] == entered))
  }

  keep_best(edit solutions, words => -count_rare(words, attempt, familiar))
  for at, entered in attempt.words {
    keep_best(edit solutions, words => Int(words[at].starts_with(entered)))
  }

  solutions
}

fn fair_hints(attempt: Attempt, take goals: List<List<Text>>, selected: Size) -> List<Hint> {
  count = attempt.words.size
  order = List.filled_by(count, step => (selected + step) % count)
  at = order.first_where(it => goals[0][it] != attempt.words[it]) else return []
  entered = attempt.words[at]
  keep_best(edit goals, words => shared_start(words[at], entered))
  goals.map(words => Hint { at, start: words[at][..shared_start(words[at], entered) + 1] })
}

// Fills a river from two of its solutions, with some words cut short or mistyped.
pub fn muddle(river: River, solutions: [List<Text>], edit rng: Rng) -> Attempt {
  sources = [solutions[rng.below(solutions.size)], solutions[rng.below(solutions.size)]]
  var attempt = Attempt(river)
  for at in 0..river.pools.size {
    word = sources[rng.below(2)][at]
    start = word[..rng.below(word.size)]
    attempt.enter(at, [Text(word), word, word, "", start, "{start}t"][rng.below(6)])
  }

  attempt
}

// Two rivers of the day, and some that have an offensive word among their solutions.
pub const more_rivers: List<Text> = [
  "HOSPITABLE(slope-e(peel SO) habit(hi TAB))",
  "PERSPIRATION(repair-o(RIPE oar) piston(sin TOP))",
  "ATTIRE(tie art)",
  "ASSERT-e(sea rest)",
  "ASSETS-e(sees sat)",
]

test "a hint leads to one of the best solutions, and hints alone lose no more words than it does" (
  seed: u16,
) {
  set_time_limit(180s)
  var rng = random.new(seed)
  familiar = Set.of(dictionary.familiar_words())
  rivers = sample_rivers() + more_rivers.map(text => river_of(text))
  river = rivers[rng.below(rivers.size)]
  solutions = all_solutions(river)
  for _ in 0..3 {
    begun = muddle(river, solutions, edit rng)
    var attempt = copy begun
    for _ in 0..river.pools.sum(pool => pool.size()) {
      selected = rng.below(river.pools.size)
      found = hint(attempt, selected) else break
      expect fair_hints(attempt, goals(attempt, solutions, familiar), selected).has(found)
      attempt.enter(found.at, found.start)
    }

    expect attempt.reaches_sea()
    expect count_kept(attempt.words, begun)
      == count_kept(goals(begun, solutions, familiar)[0], begun)
  }
}
