import ./helpers { attempt_of, operation }

fn wet_pools(attempt: Attempt) -> List<Bool> {
  List.filled_by(attempt.words.size, at => attempt.is_wet(at))
}

test "at first, only the fixed springs run" {
  expect wet_pools(attempt_of(operation)) == [true, false, false, false, false]
}

test "the river's own words reach the sea" {
  expect attempt_of(operation, ["", "rip", "pirate", "soon"]).reaches_sea()
}

test "so do any others that add up" {
  expect attempt_of("pirate(TEA rip)", ["", "rot", "rotate"]).reaches_sea()
  expect attempt_of("PIRATE(tea rip)", ["pie", "rat"]).reaches_sea()
}

test "a junction stays dry until both of its streams run" {
  expect wet_pools(attempt_of(operation, ["", "irp", "pirate", "soon"]))
    == [true, false, false, true, false]
}

test "the right letters aren't enough, and nor is a real word" {
  expect not attempt_of("pirate(TEA RIP)", ["", "", "tearip"]).reaches_sea()
  expect not attempt_of("pirate(TEA RIP)", ["", "", "parrot"]).reaches_sea()
}

test "a word has to fill its pool" {
  expect wet_pools(attempt_of("pirate(TEA rip)", ["", "ms", "teams"])) == [true, false, false]
  expect wet_pools(attempt_of("pirate(TEA rip)", ["", "am"])) == [true, false, false]
}

test "a fixed word stays, and a word that's too long is refused" {
  var attempt = attempt_of(operation)
  expect not attempt.enter(0, "eat") and not attempt.enter(1, "ripe")
  expect attempt == attempt_of(operation)
}

test "an empty junction has all of its streams' letters left over, less its sandbar's" {
  found = attempt_of("taper-i(TEA RIP)").balance_at(2) else panic("it's a junction")
  expect found.left_over.utf8_lossy() == "aeprt" and found.missing.is_empty()
}
