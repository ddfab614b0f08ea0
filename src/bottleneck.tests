import ./plan as plans
import ./simulation

// Runs a plan whose lines are separated by semicolons.
fn analysis_of(lines: Str) -> Text {
  plan = plans.parse(lines.replace(";", "\n"))
  text(plan, simulation.run_at_once(plan, _ => {}).tally)
}

// Runs ten boxes past one worker in each role, with these further lines in the plan.
fn analysis(lines: Str) -> Text {
  analysis_of("packers 1; carriers 1; loaders 1; hallway 2; room den a b c d e f g h i j; {lines}")
}

test "a slow carrier fills the hallway and holds up the packer" {
  // The move takes 102s. The hallway is full from 3s to 81s, and the packer waits from 4s to 11s,
  // and for 9s with each of the last six boxes.
  expect analysis("pack 1s; carry 10s; load 1s") == """
    crew       working  hallway full  stalled  idle
    1 packer       10%           60%       0%   30%
    1 carrier      98%            0%       0%    2%
    1 loader       10%            0%       0%   90%

    The hallway was full 76% of the time, and held at most 2 of 2.
    No boxes waited at the curb.
    Bottleneck: the carriers.

    """
}

test "a slow loader leaves a pile at the curb" {
  expect analysis("pack 1s; carry 1s; load 1m")
    .ends_with("At most 9 boxes waited at the curb.\nBottleneck: the loaders.\n")
}

test "a slow packer leaves the hallway empty" {
  result = analysis("pack 1m; carry 1s; load 1s")
  expect result.contains("No boxes waited in the hallway")
    and result.ends_with("Bottleneck: the packers.\n")
}

test "stalls are blamed when they cost more than the work" {
  expect analysis("pack 2s; carry 1s; load 1s; at 0s stall load 1m")
    .ends_with("Bottleneck: stalled handoffs among the loaders.\n")
}

test "a tie goes to the earliest role" {
  // Each role is busy for 0.7s per worker. Added up in floating point, the carriers came out ahead.
  crew = "packers 1; carriers 3; loaders 1; hallway 1; pack 0.1s; carry 0.3s; load 0.1s"
  expect analysis_of("{crew}; room den a b c d e f g").ends_with("Bottleneck: the packers.\n")
}

test "half a percent is rounded up" {
  // The packer works for 29s of 200s, which is 14.5%.
  crew = "packers 1; carriers 1; loaders 1; hallway 1; pack 29s; carry 171s; load 0s"
  expect analysis_of("{crew}; room den a").lines()[1].words().list()
    == ["1", "packer", "15%", "0%", "0%", "86%"]
}

test "the largest crew and the longest move don't overflow" {
  crew = "packers {Int.max_value()}; carriers 1; loaders {Int.max_value()}; hallway 1"
  result = analysis_of("{crew}; pack 35000y; carry 1s; room den a b c")
  expect result.lines()[1].ends_with(" 100%") and result.ends_with("Bottleneck: the carriers.\n")
}

test "boxes that are waiting to go back count toward the pile at the curb" {
  // Nobody waits for a loader, but the hallway only takes one of the three back at a time.
  crew = "packers 3; carriers 3; loaders 3; hallway 1; pack 1s; carry 1s; load 1m"
  expect analysis_of("{crew}; room den a b c; at 30s cancel den")
    .contains("At most 2 boxes waited at the curb.")
}
