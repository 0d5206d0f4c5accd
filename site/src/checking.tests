import random
import ./helpers { attempt_of }
import ./plain_ranking { fair_marks }
import ./solutions { all_solutions, muddle, rivers_to_rank }

const meadow = "MEADOW(dam owe)"

// Returns each pool's mark, upstream first, with a dash for none.
fn labels(verdict: Verdict) -> Text { verdict.marks.map(mark => mark?.label else "-").join(", ") }

test "only whole, accepted words of the player's are marked" {
  river = "WATERMELON-i(towel-o(OWL toe) marine-l(elm RAIN))"
  expect labels(check(attempt_of(river, ["", "met", "tow", "elm", "", "rainme"])).verdict)
    == "-, dead end, -, on course, -, -, -"
}

test "of two words that clash, the one that needs no rare word is on course, or else the first" {
  expect labels(check(attempt_of(meadow, ["awe", "owe"])).verdict) == "clash, on course, -"
  expect labels(check(attempt_of(meadow, ["woe", "owe"])).verdict) == "on course, clash, -"
}

test "an offensive partner is a rare one, unless it's the river's own answer" {
  report = check(attempt_of("OTHERWISE(hose write)", ["site"]))
  expect labels(report.verdict) == "on course, -, -" and report.needs_rare_word
  expect not check(attempt_of("OTHERWISE(hose write)", ["", "whore"])).needs_rare_word
  expect not check(attempt_of("ASSETS(set ass)", ["set"])).needs_rare_word
}

test "a mark goes with its word, a clash goes with a word on course, and neither comes back" {
  checked = attempt_of(meadow, ["awe", "owe"])
  verdict = check(checked).verdict
  expect labels(verdict.after(checked)) == "clash, on course, -"
  expect labels(verdict.after(attempt_of(meadow, ["aw", "owe"]))) == "-, on course, -"
  expect labels(verdict.after(attempt_of(meadow, ["awe", "ow"])).after(checked)) == "-, -, -"
  expect labels(verdict.after(attempt_of("MEADOW(mad owe)", ["awe", "owe"]))) == "-, -, -"
}

test "the marks are those that the plain solver gives" (seed: u16) {
  set_time_limit(180s)
  var rng = random.new(seed)
  rivers = rivers_to_rank()
  river = rivers[rng.below(rivers.size)]
  solutions = all_solutions(river)
  familiar = dictionary.familiar_words()
  for _ in 0..2 {
    var attempt = muddle(river, solutions, edit rng)

    // A word that's picked at random is nearly always a dead end.
    at = rng.below(river.pools.size)
    strays = familiar.filter(word => word.size == river.pools[at].size())
    if rng.chance(0.5) { attempt.enter(at, strays[rng.below(strays.size)]) }
    report = check(attempt)
    expect (report.verdict.marks, report.needs_rare_word) == fair_marks(attempt, solutions)
  }
}
