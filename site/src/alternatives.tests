import ./helpers { attempt_of }
import ./solutions { all_solutions, sample_rivers, stages_of }

fn said(river: Str, words: [Str], at: Size) -> Text? {
  attempt = attempt_of(river, words: words)
  Alternatives(attempt.river).sentence(attempt, at)
}

test "familiar words come first, even before the river's own answer" {
  expect said("tamers-l(ELM STAR)", ["", "", "stream"], 2)
    == "Instead of STREAM: MASTER, MATERS, MATRES, TAMERS."
}

test "six words leave none to count" {
  expect said("stare-o(AT ROSE)", ["", "", "stare"], 2)
    == "Instead of STARE: ASTER, RATES, RESAT, TARES, TASER, TEARS."
}

test "an offensive word is neither shown nor counted, even if it's the river's own answer" {
  // There are 18 words for this pool, of which one is WRITE and one is crude.
  expect said("OTHERWISE(hose write)", ["hose", "write"], 1)
    == "Instead of WRITE: HOIST, OTHER, THOSE, TOWER, WHITE, WROTE and 10 more."
  expect said("tapirs(TAP SIR)", ["", "", "tapirs"], 2) == "No other words to show for TAPIRS."
  expect said("rapist(TAP SIR)", ["", "", "tapirs"], 2) == "No other words to show for TAPIRS."
}

test "a harmless word is listed though its only partner is offensive" {
  expect said("OTHERWISE(hose write)", ["hose", "write"], 0)
    == "Instead of HOSE: ROSE, SHOE, SHOW, SITE, SORE, TIER and 20 more."
}

test "each pool's other words are those of the plain solver's solutions" {
  set_time_limit(120s)
  (familiar, offensive) = (dictionary.familiar_words(), dictionary.offensive_words())
  for river in sample_rivers() {
    (solutions, alternatives) = (all_solutions(river), Alternatives(river))
    for solution in [solutions[0], solutions[solutions.size - 1]] {
      for attempt in stages_of(river, solution) {
        for at, own in solution {
          if attempt.words != solution {
            expect alternatives.sentence(attempt, at) is none
            continue
          }

          var expected = List<Text>()
          for word in solutions.map(other => copy other[at]).sorted() {
            if word != own and not offensive.has(word) and not expected.has(word) {
              expected.push(word)
            }
          }

          expect alternatives.others(attempt, at)
            == expected.filter(word => familiar.has(word))
              + expected.filter(word => not familiar.has(word))
        }
      }
    }
  }
}
