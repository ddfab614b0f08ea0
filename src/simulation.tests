import ./helpers { one_each, plan_of }
import ./report
import ./samples
import ./whereabouts { Place }

fn move(lines: Str) -> Outcome {
  run_at_once(plan_of(lines), _ => {})
}

const quick_trio = "packers 1; carriers 1; loaders 1; pack 10s; carry 10s; load 10s"

test "the three roles work at once" {
  outcome = move("{quick_trio}; hallway 1; room den a b c d")
  expect outcome.ending == :finished
  expect outcome.ledger.boxes.count(:loaded) == 4
  expect outcome.time == 60s  // One box after another would take 120s.
}

test "workers in the same role work at once" {
  crew = "packers 2; carriers 2; loaders 2; pack 10s; carry 10s; load 10s"
  expect move("{crew}; hallway 1; room den a b c d").time == 40s
}

test "packers wait for as long as the hallway is full" {
  crew = "packers 3; carriers 1; loaders 1; pack 1s; carry 1h; load 1s"
  outcome = move("{crew}; hallway 1; room den a b c d e")
  expect outcome.ledger.boxes.count(:loaded) == 5
  expect outcome.time == 5h + 2s
}

test "a move with no boxes is over at once" {
  outcome = move("{quick_trio}; hallway 1; room den")
  expect outcome.ending == :finished and outcome.time == 0s
}

test "a crew can be far larger than the move" {
  outcome = move("packers 9000000000; carriers 9000000000; loaders 1; hallway 1; room den a b")
  expect outcome.time == 4m
}

test "a move that outlasts the clock is refused" {
  expect move("{one_each}; pack 20000y; room den a b") fails TooLong {}
}

test "the clock runs for 36,000 years, and a stall forever outlasts it" {
  outcome = move("{one_each}; pack 18000y; room den a b; at 0s stall load den/b forever")
  expect outcome.ledger.boxes.places == [:loaded, :stuck_loading]
  expect outcome.time == 24h * 365 * 36_000 + 3m
}

test "a move that would outlast the clock can still be halted" {
  outcome = move("{one_each}; pack 20000y; room den a b; at 30000y halt")
  expect outcome.ledger.boxes.places == [:loaded, :packing]
}

fn Outcome.places(self) -> List<Place> { @ledger.boxes.places }

// At 45s, this has a box in every place on the way to the truck.
const pipeline = """
  packers 1; carriers 1; loaders 1; hallway 1; pack 3s; carry 8s; load 19s
  room den a b c d e f g h i
  """

test "a halt leaves every box where it is" {
  outcome = move("{pipeline}; at 45s halt")
  expect outcome.ending == :halted and outcome.time == 45s
  expect outcome.places()
    == [:loaded, :loading, :at_curb, :at_curb, :at_curb, :carried, :staged, :packing, :unpacked]
}

test "a cancel sends back everything that has left the room and isn't loaded" {
  outcome = move("{pipeline}; at 45s cancel den")
  expect outcome.ending == :finished
  expect outcome.places() == [Place.loaded] + List.filled(6, Place.returned) + [:kept, :kept]
}

test "a cancel leaves the other rooms alone, and a second one changes nothing" {
  outcome =
    move("{quick_trio}; hallway 1; room a x; room b x; room c x; at 25s cancel b; at 26s cancel b")
  expect outcome.places() == [:loaded, :returned, :loaded]
}

test "a cancel wins a tie with a handoff" {
  expect move("{quick_trio}; hallway 1; room den a; at 30s cancel den").places() == [:returned]
  expect move("{quick_trio}; hallway 1; room den a; at 31s cancel den").places() == [:loaded]
  expect move("{quick_trio}; hallway 1; room den a; at 0s cancel den").places() == [:kept]
}

test "a carrier turns back at once if the hallway has space" {
  outcome = move("{quick_trio}; hallway 1; room den a; at 12s cancel den")
  expect outcome.places() == [:returned] and outcome.time == 22s
}

test "the only carrier isn't jammed by a full hallway" {
  lines = """
    packers 2; carriers 1; loaders 1; hallway 1; pack 1s; carry 10s; load 1s
    room den a; room attic b c d; at 5s cancel den
    """

  // The carrier has left a at the curb, and is making space by taking b out.
  expect move("{lines}; at 12s halt").places() == [:recalled_at_curb, :carried, :packing, :packing]
  expect move("{lines}; at 22s halt").places() == [:returning, :loading, :packing, :packing]
  expect move(lines).places() == [:returned, :loaded, :loaded, :loaded]
}

// Undelayed, the box is staged at 10s, reaches the curb at 20s and is loaded at 30s.
const one_box = "{quick_trio}; hallway 1; timeout 5s; tries 3; room den a"

// Returns where the box ends up, and when.
fn fate(events: Str) -> (Place, Duration) {
  outcome = move("{one_box}; {events}")
  (outcome.ledger.place(0), outcome.time)
}

test fate {
  // A stall only matters while the handoff is being tried.
  "at 0s stall load 30s"                          => (:loaded, 30s)
  "at 0s stall load 32s"                          => (:loaded, 32s)
  "at 0s stall return forever"                    => (:loaded, 30s)
  // The last try ends at 45s.
  "at 30s stall load 15s"                         => (:loaded, 45s)
  "at 30s stall load 16s"                         => (:stuck_loading, 45s)
  "at 30s stall load 14s; at 43s stall load 1h"   => (:stuck_loading, 45s)
  "at 0s stall stage forever"                     => (:stuck_staging, 25s)
  "at 0s stall carry den/a forever"               => (:stuck_carrying, 35s)
  "at 0s stall return forever; at 12s cancel den" => (:stuck_returning, 37s)
  // Each handoff has tries of its own.
  "at 0s stall stage 24s; at 0s stall carry 48s"  => (:loaded, 58s)
  // A cancel ends the retries.
  "at 0s stall stage forever; at 12s cancel den"  => (:kept, 12s)
  "at 0s stall carry forever; at 22s cancel den"  => (:returned, 32s)
  "at 0s stall load forever; at 45s cancel den"   => (:returned, 55s)
}

test "a stuck box doesn't hold up the others, and stays stuck if its room is canceled" {
  events = "at 0s stall load den/a forever; at 50s cancel den"
  expect move("{one_box}; room attic b c; {events}").places() == [:stuck_loading, :loaded, :loaded]
}

test "a box that's stuck on its way back frees the hallway" {
  events = "at 0s stall return forever; at 12s cancel den"
  expect move("{one_box}; room attic b c; {events}").places()
    == [:stuck_returning, :loaded, :loaded]
}

test "a box takes its own times, and its own carry time to go back" {
  lines = "{quick_trio}; hallway 1; room den a; for den/a pack 1s carry 1m load 1h"
  expect move(lines).time == 1h + 1m + 1s
  expect move("{lines}; at 30m cancel den").time == 31m
}

test "the largest spaces don't overflow" {
  most = Int.max_value()
  lines = "{quick_trio}; hallway {most}; room den a; room attic b c; at 25s cancel den"
  outcome = move("{lines}; for den space {most}; for attic space {most - 1}")
  expect outcome.places() == [:returned, :loaded, :loaded] and outcome.tally.hallway_peak == most
}

// From 2s, b is in the hallway until 101s. The desk waits from 3s, and the lamp is packed at 4s.
const desk_and_lamp = """
  packers 4; carriers 1; loaders 1; hallway 2; pack 1s; carry 100s; timeout 1h
  room hall a b; room den desk; room attic lamp
  for hall/b pack 2s; for den space 2 pack 3s; for attic pack 4s
  """

// Returns where the desk and the lamp are just after this many seconds.
fn desk_and_lamp_at(seconds: Int, events: Str) -> List<Place> {
  move("{desk_and_lamp}; {events}; at {seconds}.5s halt").places()[2..]
}

test desk_and_lamp_at {
  4, ""                                     => [:packing, :packing]
  101, ""                                   => [:staged, :packing]
  // The lamp goes as soon as the desk is no longer waiting for space.
  50, "at 50s cancel den"                   => [:kept, :staged]
  101, "at 0s stall stage den/desk forever" => [:packing, :staged]
}

// Returns the carriers' steps at this time.
fn carrying_at(at: Duration, lines: Str) -> List<Text> {
  plan = plan_of(lines)
  steps = samples.run(plan).1.filter(entry => entry.at == at)
  steps.map(entry => report.log_line(plan.house, entry)).filter(line => line.contains("(carrier"))
}

const three_carriers = "packers 3; carriers 3; loaders 1; hallway 3; pack 0s; carry 1m"

test "a team ranks as its lowest number, even if a higher one was free first" {
  // Carriers 1+3 and carrier 2 both set out at 1m.
  lines = "{three_carriers}; room den a b sofa c; for den/sofa carriers 2"
  expect carrying_at(2m, lines)
    == ["0:02:00  den/sofa: at the curb (carriers 1+3)", "0:02:00  den/c: at the curb (carrier 2)"]
}

test "a team's job begins on the turn of whoever has been free longest" {
  lines = "{three_carriers}; room den a b sofa; for den/sofa carriers 2"
  expect carrying_at(1m, lines) == [
    "0:01:00  den/a: at the curb (carrier 1)",
    "0:01:00  den/b: at the curb (carrier 2)",
    "0:01:00  den/sofa: on the way to the curb (carriers 1+3)",
  ]
}

test "a team turns back together, though another carrier has been free longer" {
  lines = "{three_carriers}; room den sofa; for den carriers 2; at 10s cancel den"
  expect carrying_at(10s, lines) == ["0:00:10  den/sofa: in the hallway, going back (carriers 1+2)"]
}

test "a cancel changes the job that the carriers are waiting for" {
  // The piano would need all three, but the lamp that's now going back needs only one.
  rooms = "room den a piano; room attic lamp; for den/piano carriers 3"
  expect carrying_at(10s, "{three_carriers}; {rooms}; at 10s cancel attic")
    == ["0:00:10  attic/lamp: in the hallway, going back (carrier 2)"]
}

test "the only box of a huge crew goes out and back with two fresh teams" {
  crew = "packers 1; carriers 9000000000; loaders 1; hallway 1; pack 0s; load 1h"
  expect carrying_at(3m, "{crew}; room den piano; for den carriers 9; at 2m cancel den")
    == ["0:03:00  den/piano: back in its room (carriers 10+11+12+13+14+15+16+17+18)"]
}

test "an idle worker goes at once, and the others keep their numbers" {
  expect carrying_at(0s, "{three_carriers}; room den a b c; at 0s leave carrier 2") == [
    "0:00:00  den/a: on the way to the curb (carrier 1)",
    "0:00:00  den/b: on the way to the curb (carrier 3)",
  ]
}

test "a worker who's leaving finishes with their team's box, whoever leads it" {
  (leaver, next_team) = each((1, "2+3"), (2, "1+3"))
  lines = "{three_carriers}; room den sofa bed; for den carriers 2; at 10s leave carrier {leaver}"
  expect carrying_at(1m, lines) == [
    "0:01:00  den/sofa: at the curb (carriers 1+2)",
    "0:01:00  den/bed: on the way to the curb (carriers {next_team})",
  ]
}

test "a packer who's leaving takes no other box once a cancel has taken theirs" {
  crew = "packers 2; carriers 1; loaders 1; hallway 1; pack 10s; room den a; room attic b c"
  events = each("at 1s leave packer 1; at 2s cancel den", "at 2s cancel den; at 2s leave packer 1")
  expect move("{crew}; {events}; at 3s halt").places() == [:kept, :packing, :unpacked]
}

test "a huge crew has others to step in, whoever leaves" {
  crew = "packers 1; carriers {Int.max_value()}; loaders 1; hallway 1; pack 0s"
  leaves = [5, 2, Int.max_value(), 1, 3, 7].map(number => "at 0s leave carrier {number}").join("; ")
  expect carrying_at(0s, "{crew}; room den sofa; for den carriers 2; {leaves}")
    == ["0:00:00  den/sofa: on the way to the curb (carriers 4+6)"]
}

// Returns how a move of two boxes ends, and when. Undelayed, they're picked up by the packer at 0s
// and 10s, by the carrier at 10s and 20s, and by the loader at 20s and 30s.
fn ending_with(events: Str) -> (Ending, Duration) {
  outcome = move("{quick_trio}; hallway 1; room den a; room attic b; {events}")
  (outcome.ending, outcome.time)
}

test ending_with {
  // A whole role may leave once it isn't needed again.
  "at 11s leave packer 1; at 21s leave carrier 1; at 31s leave loader 1" => (:finished, 40s)
  "at 1s leave packer 1; at 1h cancel attic"    => (:finished, 1h)
  "at 1s leave packer 1; at 1h halt"            => (:halted, 1h)
  "at 10s leave packer 1"                       => (:short_of(:packer), 30s)
  "at 0s leave carrier 1"                       => (:short_of(:carrier), 20s)
  "at 30s leave loader 1"                       => (:short_of(:loader), 30s)
  "at 21s leave carrier 1; at 35s cancel attic" => (:short_of(:carrier), 35s)
}

test "carriers who are too few for a team don't wait for it for good" {
  outcome = move("{three_carriers}; room den piano; for den carriers 3; at 0s leave carrier 2")
  expect outcome.ending == :short_of(:carrier) and outcome.places() == [:staged]
}
