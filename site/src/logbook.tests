import ./checking { check }
import ./helpers { river_of }

test "each river keeps its own words" {
  (pirate, other) = (river_of("pirate(TEA rip)"), river_of("pirate(tea RIP)"))
  var log = Logbook()
  log.enter(pirate, 1, "R i p e")
  expect log.attempt(pirate).words == ["tea", "rip", ""]
  expect log.attempt(other).words == ["", "rip", ""] and log.progress(other) == Progress {}
}

test "a river that has reached the sea stays finished" {
  pirate = atlas.entries[0].river
  var log = Logbook()
  log.enter(pirate, 2, "parrot")
  expect log.next_unfinished() == 0
  log.enter(pirate, 2, "pirate")
  log.enter(pirate, 2, "")
  expect log.next_unfinished() == 1 and log.next_unfinished(start: 16) == 1
  expect log.next_unfinished(start: 5) == 5
}

test "the next unfinished river is found from anywhere, until there's none left" {
  var log = Logbook()
  for index, entry in atlas.entries {
    for start in 0..=atlas.entries.size {
      expect log.next_unfinished(start: start)
        == if index <= start < atlas.entries.size { start } else { index }
    }

    for at, pool in entry.river.pools { log.enter(entry.river, at, pool.answer) }
  }

  expect log.next_unfinished() is none
}

test "saved words that were tampered with can't break the rules" {
  words: List<Text> = ["eat", "ripe", "Pi-é", "extra"]
  var log = Logbook()
  log.rivers["pirate(TEA rip)"] = Progress { words }
  expect log.attempt(river_of("pirate(TEA rip)")).words == ["tea", "", "pi"]
}

test "drained words come back around newer ones, and can finish the river with them" {
  meadow = river_of("MEADOW(dam owe)")
  var log = Logbook()
  log.enter(meadow, 0, "mad")
  log.enter(meadow, 1, "zoo")
  drained = log.drain(meadow)
  log.enter(meadow, 0, "m")
  log.enter(meadow, 1, "woe")
  log.restore(meadow, drained)
  expect log.progress(meadow) == Progress { words: ["mad", "woe", "meadow"], has_reached_sea: true }
}

const picnic = "WATERMELON-i(towel-o(OWL toe) marine-l(elm RAIN))"

fn enter_and_check(edit log: Logbook, at: Size, word: Str) {
  log.enter(river_of(picnic), at, word)
  log.record_check(check(log.attempt(river_of(picnic))).verdict)
}

fn listed(log: Logbook, river: Str) -> List<Text> {
  log.progress(river_of(river)).dead_ends.map(entry => "{entry.at} {entry.word}")
}

test "checks are counted, and list each dead end once, newest first" {
  var log = Logbook()
  for word in ["met", "tee", "toe", "met"] { enter_and_check(edit log, 1, word) }
  expect listed(log, picnic) == ["1 tee", "1 met"]
  enter_and_check(edit log, 3, "met")
  expect listed(log, picnic) == ["3 met", "1 tee", "1 met"]
  expect log.progress(river_of(picnic)).checks == 5
}

test "drained dead ends come back after newer ones, without repeats, and so does the count" {
  var log = Logbook()
  for word in ["met", "zoo", "tee"] { enter_and_check(edit log, 1, word) }
  drained = log.drain(river_of(picnic))
  expect log.progress(river_of(picnic)) == Progress {}
  enter_and_check(edit log, 1, "zoo")
  log.restore(river_of(picnic), drained)
  expect listed(log, picnic) == ["1 zoo", "1 tee", "1 met"]
  expect log.progress(river_of(picnic)).checks == 4
}

test "a hint lists what it replaces only if that's a whole word that can't win" {
  (word, is_listed) = each(("zoo", true), ("zo", false), ("zzo", false), ("awe", false))
  meadow = river_of("MEADOW(dam owe)")
  var log = Logbook()
  log.enter(meadow, 0, word)
  log.take_hint(meadow, Hint { at: 0, start: "d" })
  expect listed(log, "MEADOW(dam owe)") == if is_listed { ["0 zoo"] } else { [] }
  expect log.progress(meadow).checks == 0
}
