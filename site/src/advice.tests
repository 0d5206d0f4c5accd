import ./dictionary
import ./helpers { attempt_of, operation }
import ./making { Grade }
import ./solutions { all_solutions, sample_rivers, stages_of }

fn offered(attempt: Attempt, at: Size) -> Text {
  match offer(attempt, at) {
    :letters(found) => found.utf8_lossy()
    :anything => "anything"
    :blocked => "blocked"
  }
}

test "going downstream, a junction is offered what its streams bring, less its sandbar" {
  expect offered(attempt_of("taper-i(TEA RIP)"), 2) == "aeprt"
  expect offered(attempt_of("taper-i(TEA rip)", ["", "rap"]), 2) == "blocked"
}

test "going upstream, a pool is offered what no other stream supplies" {
  expect offered(attempt_of(operation), 3) == "inooprs"
  expect offered(attempt_of(operation), 1) == "inooprs"
  expect offered(attempt_of(operation, ["", "", "", "soon"]), 2) == "aeiprt"
  expect offered(attempt_of(operation, ["", "", "", "soon"]), 1) == "ipr"
  expect offered(attempt_of(operation, ["", "", "", "moon"]), 1) == "blocked"
  expect offered(attempt_of("pirate(TEA rip)"), 1) == "anything"
}

test "a half-typed word or a non-word doesn't change what others are offered" {
  expect offered(attempt_of(operation, ["", "", "", "so"]), 1) == "inooprs"
  expect offered(attempt_of(operation, ["", "", "", "snoo"]), 1) == "inooprs"
}

test "an offer never rules out a word that reaches the sea" (grade: Grade, seed: u8, filled: u16) {
  set_time_limit(120s)
  var attempt = Attempt(making.make(grade, seed))
  pools = copy attempt.river.pools
  for at, pool in pools {
    if (Int(filled) >> at) % 2 == 1 { attempt.enter(at, pool.answer) }
  }

  for at, pool in pools {
    expect offer(attempt, at) is not :blocked
    if offer(attempt, at) is :letters(found) { expect can_spell(pool.answer, found) }
  }
}

test "on the way to any solution, its letters are offered and the advice never objects" {
  set_time_limit(120s)
  for river in sample_rivers() {
    for solution in all_solutions(river) {
      for stage in stages_of(river, solution) {
        for at, word in solution {
          expect offer(stage, at) is not :blocked
          if offer(stage, at) is :letters(found) { expect can_spell(word, found) }
          advice = sentence(stage, at)
          expect advice != nothing_fits and not advice.contains(", but")
        }
      }
    }
  }
}

test "the last pool to fill is offered just its own letters, whatever is in it now" {
  set_time_limit(120s)
  for river in sample_rivers() {
    for solution in all_solutions(river) {
      finished = stages_of(river, solution).last() else panic("there's always one")
      for at, word in solution {
        var attempt = copy finished
        for wrong in ["", "zoo", "jazz", "fuzzy"] {
          attempt.enter(at, wrong)
          expect offered(attempt, at) == word.bytes.sorted().utf8_lossy()
        }
      }
    }
  }
}

fn said(words: [Str], at: Size) -> Text { sentence(attempt_of(operation, words), at) }

test "each state of a pool has its own advice" {
  expect said([], 0) == "TEA is fixed. Pick another pool to fill."
  expect said([], 1) == "Choose 3 of these letters that make a word."
  expect said(["", "rip"], 2) == "Rearrange these 6 letters into a word."
  expect said(["", "zip"], 3) == "Nothing can fit here until one of your other words changes."
  expect said(["", "irp"], 1) == "IRP isn’t in the word list."
  expect said(["", "zip"], 1) == "ZIP is a word, but it can’t be made from these letters."
  expect said(["", "", "pirate"], 2) == "PIRATE is a word. Now it needs water from both streams."
  expect said(["", "rip", "pirate"], 2) == "PIRATE is flowing. On to the next pool!"
  expect said(["", "rot", "rotate"], 2) == "ROTATE is flowing, but it won’t fit further down."
  expect sentence(attempt_of("taper-i(TEA rip)", ["", "rap", "taper"]), 2)
    == "TAPER is a word, but it doesn’t match its streams."
}

test "a tray has to spell some word, though a rare or a crude one will do" {
  // These leave A M O, then D M O for MOD, and then E H O R W.
  expect sentence(attempt_of("MEADOW(dam owe)", ["dew"]), 1) == nothing_fits
  expect sentence(attempt_of("MEADOW(dam owe)", ["awe"]), 1) != nothing_fits
  expect sentence(attempt_of("OTHERWISE(hose write)", ["site"]), 1) != nothing_fits
}

test "the player is led to pools that still need a word" {
  expect first_pool(attempt_of("OPERATION-s(pirate(TEA rip) SOON)")) == 1
  expect first_pool(attempt_of("coastline(SILT ocean-t(CAT ONE))")) == 3
  expect next_pool(attempt_of(operation, ["", "", "pirate"]), 1) == 3
  expect next_pool(attempt_of(operation), 3) == 1
  expect next_pool(attempt_of(operation, ["", "zip", "pirate", "soon"]), 3) == 1
}

test "the tray keeps its letters, and never spells an offensive word, shuffled or not" {
  set_time_limit(120s)
  offensive = dictionary.offensive_words()
  for word in offensive.filter(it => it.size <= 6) {
    for shuffles in 0..20 {
      order = shuffled(word.bytes.sorted(), shuffles)
      expect order.sorted() == word.bytes.sorted() and not offensive.has(order.utf8_lossy())
    }
  }
}

test "whatever order its letters come in, the tray spells no removed slur, nor its plural" {
  set_time_limit(120s)
  slurs = dictionary.slur_forms().filter(form => not dictionary.is_word(form))
  for slur in slurs {
    for shuffles in 0..20 {
      expect not slurs.has(shuffled(slur.bytes, shuffles).utf8_lossy())
    }
  }
}
