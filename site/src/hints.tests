import random
import ./helpers { attempt_of }
import ./making { Grade }
import ./plain_ranking { fair_hints, goals }
import ./solutions { all_solutions, muddle, rivers_to_rank, sample_rivers, stages_of }

test "a hint adds one letter to what's right so far" {
  expect hint(attempt_of("pirate(TEA RIP)"), 2) == Hint { at: 2, start: "p" }
  expect hint(attempt_of("pirate(TEA RIP)", ["", "", "pi"]), 2) == Hint { at: 2, start: "pir" }
  expect hint(attempt_of("pirate(TEA RIP)", ["", "", "pitrae"]), 2) == Hint { at: 2, start: "pir" }
}

test "a slip at the end of the player's own answer doesn't cost them its start" {
  expect hint(attempt_of("stream-l(ELM STAR)", ["", "", "mastre"]), 2)
    == Hint { at: 2, start: "maste" }
}

test "a hint follows the player's own word, and not the river's" {
  expect hint(attempt_of("pirate(TEA rip)", ["", "rot"]), 2) == Hint { at: 2, start: "r" }
  expect hint(attempt_of("PIRATE(tea rip)", ["art"]), 1) == Hint { at: 1, start: "p" }
}

test "two rare words are kept, though each needs the other" {
  attempt = attempt_of("coastline(SILT ocean-t(CAT one))", ["", "", "rev", "", "verticals"])
  expect hint(attempt, 3) == Hint { at: 3, start: "c" }
}

test "a crude word is hinted only as the river's own answer, and the player's own is kept" {
  expect hint(attempt_of("ASSETS(set ass)", ["set", "as"]), 1) == Hint { at: 1, start: "ass" }
  expect hint(attempt_of("OTHERWISE(hose write)", ["", "whore"]), 1)?.at == 0
}

// Takes hints until the end, and returns the words that are then in the pools.
fn follow_hints(take attempt: Attempt) -> List<Text> {
  for _ in 0..attempt.river.pools.sum(pool => pool.size()) {
    found = hint(attempt, 0) else break
    expect attempt.enter(found.at, found.start)
  }

  expect attempt.reaches_sea()
  attempt.words
}

test "hints keep the words of any solution, as long as the rest of it is familiar" {
  set_time_limit(180s)
  familiar = Set.of(dictionary.familiar_words())
  river = sample_rivers()[each(0..sample_rivers().size)]
  for solution in all_solutions(river) {
    for stage in stages_of(river, solution) {
      if solution.any(word => not stage.words.has(word) and not familiar.has(word)) { continue }
      finished = follow_hints(stage)
      for at, word in stage.words { expect word == "" or finished[at] == word }
    }
  }
}

test "no word that can win is wiped out, unless winning with it takes an offensive one" {
  set_time_limit(180s)
  offensive = Set.of(dictionary.offensive_words())
  river = sample_rivers()[each(0..sample_rivers().size)]
  var tried = Set<List<Text>>()
  for solution in all_solutions(river) {
    for stage in stages_of(river, solution) {
      if solution.any(word => not stage.words.has(word) and offensive.has(word)) { continue }
      if not tried.add(stage.words) { continue }

      // A hint starts at the selected pool, so each word has its turn at being selected.
      for at, pool in river.pools {
        if pool.is_fixed or stage.words[at] == "" { continue }
        if hint(stage, at) is some(found) { expect stage.words[found.at] == "" }
      }
    }
  }
}

test "hints keep every letter of a familiar solution that's partly typed" (seed: u16) {
  set_time_limit(180s)
  var rng = random.new(seed)
  river = rng.choice(sample_rivers()) else panic("there are some")
  familiar = Set.of(dictionary.familiar_words())
  solutions = all_solutions(river).filter(words => words.all(word => familiar.has(word)))
  solution = rng.choice(solutions) else panic("the river's own answers are familiar")
  var attempt = Attempt(river)
  for at, word in solution { attempt.enter(at, word[..rng.between(0, word.size)]) }
  finished = follow_hints(attempt)
  for at, start in attempt.words { expect finished[at].starts_with(start) }
}

test "whatever follows it, a hint keeps a start that a familiar solution has" (seed: u16) {
  set_time_limit(180s)
  var rng = random.new(seed)
  river = rng.choice(sample_rivers()) else panic("there are some")
  familiar = dictionary.familiar_words()
  solutions = all_solutions(river).filter(words => words.all(word => familiar.has(word)))
  solution = rng.choice(solutions) else panic("the river's own answers are familiar")
  for at, word in solution {
    var attempt = Attempt(river)
    for other, its_word in solution {
      attempt.enter(other, its_word[..rng.between(0, its_word.size)])
    }

    start = word[..rng.below(word.size)]
    slips = familiar.filter(it => it.size == word.size and it.starts_with(start))
    for slip in [rng.choice(slips) else panic("there are some"), "{start}q"] {
      attempt.enter(at, slip)
      if hint(attempt, at) is some(found) and found.at == at {
        expect found.start.starts_with(start) and found.start.size > start.size
      }
    }
  }
}

test "of two words that clash, the first is kept, and a whole word comes before a start" {
  expect follow_hints(attempt_of("MEADOW(dam owe)", ["mad", "mow"]))[0] == "mad"
  expect follow_hints(attempt_of("MEADOW(dam owe)", ["mo", "mad"]))[1] == "mad"
}

test "a rare word that saves one of the player's doesn't let in another for a mere start" {
  attempt = attempt_of("DOWNSTREAM-e(MEADOW(dam owe) stern)", ["awe", "", "", "ter"])
  expect dictionary.is_word("terns")
  expect follow_hints(attempt) == ["awe", "mod", "meadow", "stern", "downstream"]
  expect hint(attempt, 3) == Hint { at: 3, start: "s" }
}

test "a word that leads nowhere is replaced" {
  expect hint(attempt_of("PIRATE(tea RIP)", ["zoo"]), 0) == Hint { at: 0, start: "t" }
}

test "a hint passes over a pool that's fixed or done, and there's none at the end" {
  expect hint(attempt_of("pirate(TEA rip)", ["", "rip"]), 0) == Hint { at: 2, start: "p" }
  expect hint(attempt_of("pirate(TEA RIP)", ["", "", "pirate"]), 2) is none
}

test "from any muddle, hints alone reach the sea" (grade: Grade, seed: u8) {
  set_time_limit(180s)
  var attempt = Attempt(making.make(grade, seed)), rng = random.new(seed)
  pools = copy attempt.river.pools
  familiar = dictionary.familiar_words()
  for at, pool in pools {
    word = rng.choice(familiar.filter(it => it.size == pool.size())) else panic("there are some")
    attempt.enter(at, word[..rng.between(0, word.size)])
  }

  // Each hint settles a letter for good, so there's at most one for each tile.
  for _ in 0..pools.sum(pool => if pool.is_fixed { 0 } else { pool.size() }) {
    found = hint(attempt, rng.below(pools.size)) else break
    expect attempt.enter(found.at, found.start)
  }

  expect attempt.reaches_sea()
}

test "a hint leads to one of the best solutions, and hints alone lose no more words than it does" (
  seed: u16,
) {
  set_time_limit(180s)
  var rng = random.new(seed)
  familiar = Set.of(dictionary.familiar_words())
  rivers = rivers_to_rank()
  river = rivers[rng.below(rivers.size)]
  solutions = all_solutions(river)
  for _ in 0..3 {
    begun = muddle(river, solutions, edit rng)
    var attempt = copy begun
    for _ in 0..river.pools.sum(pool => pool.size()) {
      selected = rng.below(river.pools.size)
      found = hint(attempt, selected) else break
      expect fair_hints(attempt, goals(attempt, solutions, familiar), selected).has(found)
      attempt.enter(found.at, found.start)
    }

    expect attempt.reaches_sea()
    expect plain_ranking.count_kept(attempt.words, begun)
      == plain_ranking.count_kept(goals(begun, solutions, familiar)[0], begun)
  }
}
