import ./plan as plans

// Runs a plan whose lines are separated by semicolons.
fn move(lines: Str) -> Outcome { run(plans.parse(lines.replace(";", "\n"))) }

const one_each = "packers 1; carriers 1; loaders 1; pack 10s; carry 10s; load 10s"

test "the three roles work at once" {
  outcome = move("{one_each}; hallway 1; room den a b c d")
  expect outcome.ending == :finished
  expect outcome.ledger.boxes.count(:loaded) == 4
  expect outcome.time == 60s  // One box after another would take 120s.
}

test "workers in the same role work at once" {
  crew = "packers 2; carriers 2; loaders 2; pack 10s; carry 10s; load 10s"
  expect move("{crew}; hallway 1; room den a b c d").time == 40s
}

test "packers wait for as long as the hallway is full" {
  crew = "packers 3; carriers 1; loaders 1; pack 1s; carry 1h; load 1s"
  outcome = move("{crew}; hallway 1; room den a b c d e")
  expect outcome.ledger.boxes.count(:loaded) == 5
  expect outcome.time == 5h + 2s
}

test "a move with no boxes is over at once" {
  outcome = move("{one_each}; hallway 1; room den")
  expect outcome.ending == :finished and outcome.time == 0s
}

test "a crew can be far larger than the move" {
  outcome = move("packers 9000000000; carriers 9000000000; loaders 1; hallway 1; room den a b")
  expect outcome.time == 4m
}

test "a move that outlasts the clock is refused" {
  crew = "packers 1; carriers 1; loaders 1; hallway 1"
  expect move("{crew}; pack 20000y; room den a b") fails TooLong {}
}
