import ./helpers { attempt_of, operation }

fn run(edit flow: Flow, attempt: Attempt, tenths: Int) {
  for _ in 0..tenths { flow.advance(attempt, 0.1) }
}

test "the water stops at a dry junction, and the duck waits above it" {
  attempt = attempt_of(operation)
  var flow = Flow(attempt.river, 0)
  expect flow.route == [0, 2, 4] and not flow.is_still(attempt)
  run(edit flow, attempt, 40)
  expect flow.levels == [1.0, 0.0, 0.0, 0.0, 0.0] and flow.duck == 1.52
  expect flow.is_still(attempt)
}

test "streams fill from the top down, and the duck gets out to sea" {
  attempt = attempt_of(operation, ["", "rip", "pirate", "soon"])
  var flow = Flow(attempt.river, 0)
  run(edit flow, attempt, 8)
  expect flow.levels[0] == 1.0 and 0.0 < flow.levels[2] < 1.0 and flow.levels[4] == 0.0
  run(edit flow, attempt, 80)
  expect flow.levels.all(level => level == 1.0) and flow.duck == 5.0 and flow.is_still(attempt)
}

test "when a spring dries up, so does all below it, and the duck goes back to its bath" {
  var attempt = attempt_of(operation, ["", "rip", "pirate", "soon"])
  var flow = Flow(attempt.river, 1)
  run(edit flow, attempt, 90)
  attempt.enter(1, "ri")
  run(edit flow, attempt, 20)
  expect flow.levels == [1.0, 0.0, 0.0, 1.0, 0.0] and flow.duck == 0.0
}
