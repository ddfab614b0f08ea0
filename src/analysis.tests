import ./helpers { one_each, plan_of }
import ./trials { Effect }

fn analysis_of(lines: Str) -> Text {
  plan = plan_of(lines)
  outcome = simulation.run_at_once(plan, _ => {})
  text(plan, outcome, trials.run(plan, outcome))
}

// Returns what a halt would say of the busiest role, if it came at the very end of the move.
fn busiest_in(lines: Str) -> Text {
  plan = plan_of(lines)
  busiest_line(plan, simulation.run_at_once(plan, _ => {}).tally)
}

const ten_boxes = "packers 1; carriers 1; loaders 1; hallway 2; room den a b c d e f g h i j"

// Runs ten boxes past one worker in each role, with these further lines in the plan.
fn analysis(lines: Str) -> Text { analysis_of("{ten_boxes}; {lines}") }

test "a slow carrier fills the hallway and holds up the packer" {
  // The move takes 102s. The hallway is full from 3s to 81s, and the packer waits from 4s to 11s,
  // and for 9s with each of the last six boxes.
  expect analysis("pack 1s; carry 10s; load 1s") == """
    crew       working  hallway full  stalled  idle
    1 packer       10%           60%       0%   30%
    1 carrier      98%            0%       0%    2%
    1 loader       10%            0%       0%   90%

    The hallway was full 76% of the time, and held at most 2 of 2.
    No boxes waited at the curb.
    One more packer: same time.
    One more carrier: 0:00:49 sooner.
    One more loader: same time.
    One more hallway space: same time.
    Bottleneck: the carriers.

    """
}

test "a slow loader leaves a pile at the curb" {
  result = analysis("pack 1s; carry 1s; load 1m")
  expect result.contains("At most 9 boxes waited at the curb.\n")
    and result.ends_with("Bottleneck: the loaders.\n")
}

test "a slow packer leaves the hallway empty" {
  result = analysis("pack 1m; carry 1s; load 1s")
  expect result.contains("No boxes waited in the hallway")
    and result.ends_with("Bottleneck: the packers.\n")
}

test "stalls are blamed when they cost more than the work" {
  lines = "pack 2s; carry 1s; load 1s; at 0s stall load 1m"
  expect analysis(lines).ends_with("Bottleneck: stalled handoffs.\n")
  expect busiest_in("{ten_boxes}; {lines}") == "Busiest so far: the loaders, mostly stalled."
}

test "a tie for the busiest goes to the earliest role" {
  // Each role is busy for 0.7s per worker. Added up in floating point, the carriers came out ahead.
  crew = "packers 1; carriers 3; loaders 1; hallway 1; pack 0.1s; carry 0.3s; load 0.1s"
  expect busiest_in("{crew}; room den a b c d e f g") == "Busiest so far: the packers."
}

test "half a percent is rounded up" {
  // The packer works for 29s of 200s, which is 14.5%.
  crew = "{one_each}; pack 29s; carry 171s; load 0s"
  expect analysis_of("{crew}; room den a").lines()[1].words().list()
    == ["1", "packer", "15%", "0%", "0%", "86%"]
}

test "the largest crew and the longest move don't overflow" {
  crew = "packers {Int.max_value()}; carriers 1; loaders {Int.max_value()}; hallway 1"
  lines = "{crew}; pack 35000y; carry 1s; room den a b c"
  expect analysis_of(lines).lines()[1].ends_with(" 100%")
  expect busiest_in(lines) == "Busiest so far: the carriers."
}

test "boxes that are waiting to go back count toward the pile at the curb" {
  // Nobody waits for a loader, but the hallway only takes one of the three back at a time.
  crew = "packers 3; carriers 3; loaders 3; hallway 1; pack 1s; carry 1s; load 1m"
  expect analysis_of("{crew}; room den a b c; at 30s cancel den")
    .contains("At most 2 boxes waited at the curb.")
}

test "a saving of less than a second counts, though the clock doesn't show it" {
  expect analysis_of("{one_each}; pack 0s; carry 0s; load 1us; room den a b").ends_with("""
    One more loader: 0:00:00 sooner.
    One more hallway space: same time.
    Bottleneck: the loaders.

    """)
}

test "a change that frees boxes but saves no time isn't the bottleneck" {
  result = analysis_of("{one_each}; timeout 0s; room den a; at 0s stall load forever")
  expect result.ends_with(
    "same time, 1 fewer stuck.\nBottleneck: none that one change would ease.\n"
  )
}

test "a trial gets the commands that came too late for the real move" {
  // With a second packer, the return ends at 0:02:00 and not at 0:01:10.
  times = "pack 1m; carry 10s; load 0s; timeout 1h"
  events = "at 65s cancel attic; at 71s stall return 49s"
  result = analysis_of("{one_each}; {times}; room den a; room attic b; {events}")
  expect result.contains("One more packer: 0:00:50 later.\n")
    and result.contains("No stalls: same time.\n")
}

test "a number that can't go any higher can't be simulated" {
  most = Int.max_value()
  crew = "packers {most}; carriers {most}; loaders {most}; hallway {most}"
  expect analysis_of("{crew}; room den a b").ends_with("""
    One more packer: can't be simulated.
    One more carrier: can't be simulated.
    One more loader: can't be simulated.
    One more hallway space: can't be simulated.
    Bottleneck: none that one change would ease.

    """)
}

test "a trial that would outlast the clock can't be simulated, and the others still run" {
  // Only a second packer gets the attic's box out in time for it to have to come back.
  times = "pack 1m; carry 10s; load 10s; timeout 20000y"
  events = "at 0s stall return forever; at 65s cancel attic"
  expect analysis_of("{one_each}; {times}; room den a; room attic b; {events}")
    .contains("One more packer: can't be simulated.\nOne more carrier: same time.\n")
}

test "the team that's tried is the largest that any box needs, canceled or not" {
  crew = "packers 1; carriers 4; loaders 1; hallway 1; room den a b; room attic c; room cellar"
  teams = "for den carriers 4; for den/a carriers 2; for den/b carriers 1; for attic carriers 3"
  expect analysis_of("{crew}; {teams}; for cellar carriers 4; at 0s cancel attic")
    .contains("One more carrier: same time.\n3 more carriers: same time.\nOne more loader: ")
}

test "a team can't be simulated if just one more carrier would fit in a number" {
  crew = "packers 1; carriers {Int.max_value() - 1}; loaders 1; hallway 1"
  expect analysis_of("{crew}; room den a; for den carriers 2")
    .contains("One more carrier: same time.\n2 more carriers: can't be simulated.\n")
}

test trial_line {
  Trial { change: :loader, effect: Effect { time_saved: -100h, more_stuck: 1234 } }     =>
    "One more loader: 100:00:00 later, 1,234 more stuck."
  Trial { change: :no_stalls, effect: Effect { time_saved: -1.9s, more_stuck: -1000 } } =>
    "No stalls: 0:00:01 later, 1,000 fewer stuck."
}

const quick_pairs = "packers 2; carriers 2; loaders 2; hallway 1; pack 10s; carry 10s; load 10s"

// Returns who has left, in a move that has its one box loaded at 30s unless these events stop it.
fn who_left(events: Str) -> Text {
  lines = analysis_of("{quick_pairs}; room den a; {events}").lines()
  lines.filter(line => line.contains(" left at ")).join(" ")
}

test who_left {
  "at 25s leave loader 1"                      => "Loader 1 left at 0:00:30."
  "at 20s leave loader 1"                      => "Loader 1 left at 0:00:20."
  "at 25s leave loader 1; at 26s halt"         => ""
  "at 31s leave loader 1"                      => ""
  "at 1s leave loader 2; at 2s leave loader 2" => "Loader 2 left at 0:00:01."
  "at 1s leave packer 1; at 2s cancel den"     => "Packer 1 left at 0:00:02."
  "at 21s leave loader 1; at 22s cancel den"   => "Loader 1 left at 0:00:22."
  "at 11s leave carrier 1; at 12s cancel den"  => "Carrier 1 left at 0:00:22."
}

test "those who left are listed in the table's order, and then by number" {
  expect who_left("at 1s leave loader 2; at 2s leave packer 2; at 3s leave packer 1")
    == "Packer 1 left at 0:00:10. Packer 2 left at 0:00:02. Loader 2 left at 0:00:01."
}

test "the busiest role goes by the time that its workers were there" {
  lines = "{quick_pairs}; room den a; for den carry 15s; at 26s halt"
  expect busiest_in(lines) == "Busiest so far: the carriers."
  expect busiest_in("{lines}; at 0s leave packer 2") == "Busiest so far: the packers."
}

test "a role that was never there has no share of anything" {
  result = analysis_of("{one_each}; room den a; at 0s leave loader 1; at 1m cancel den")
  expect result.lines()[3].words().list() == ["1", "loader", "0%", "0%", "0%", "0%"]
}

test "a trial that's left with too few workers can't be simulated" {
  // Only a second packer gets the attic's box out in time for it to have to come back.
  times = "pack 1m; carry 1s; load 1h"
  events = "at 63s leave carrier 1; at 65s cancel attic"
  expect analysis_of("{one_each}; {times}; room den a; room attic b; {events}")
    .contains("One more packer: can't be simulated.\nOne more carrier: same time.\n")
}

// Undelayed, a and b are staged at 10s and 20s, and the sofa at 30s. Loading a takes from 20s on.
const sofa_last = """
  packers 1; carriers 2; loaders 1; hallway 3; pack 10s; carry 10s; load 1h
  room den a b; room attic sofa c; for attic/sofa carriers 2
  """

// Returns the roles that are called short, if the move is halted at 35s.
fn short_roles(events: Str) -> Text {
  lines = analysis_of("{sofa_last}; {events}; at 35s halt").lines()
  lines.filter(line => line.starts_with("Too few ")).map(line => line.words().list()[2]).join(" ")
}

test short_roles {
  "at 0s leave loader 1; at 0s leave carrier 1; at 21s leave packer 1" => "packers carriers loaders"
  // The sofa hasn't reached the carriers, and the loader still has a box.
  "at 0s leave carrier 1; at 11s leave packer 1" => "packers"
  "at 21s leave loader 1"                        => ""
  // A box that's going back waits for carriers, wherever it is.
  "at 0s leave carrier 1; at 31s cancel attic"   => "carriers"
  "at 0s leave loader 1; at 34s cancel den"      => ""
  // The sofa is behind a box that one carrier can take back.
  "at 0s leave carrier 1; at 34s cancel den"     => "carriers"
}
