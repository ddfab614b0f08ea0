// Generated plans, in which the tests play the outside world.
import ./jobs { Role }
import ./journal { Entry }
import ./plan as plans { Plan }
import ./report
import ./simulation { Outcome }
import ./stalls { Handoff }
import ./trials

// Everything is small, so that events often tie and the hallway is often full.
pub type Few = Int where 1 <= it <= 3
pub type Ticks = Int where 0 <= it <= 6
pub type Instant = Int where 0 <= it <= 30
pub type RoomSize = Int where 0 <= it <= 5

// Every time in a sample is a whole number of these.
pub table Tick | length: Duration {
  second       | 1s
  tenth        | 100ms
}

// An upset that names a box that isn't there is left out of the plan.
pub type Upset =
  | cancel(room: Few)
  | stall_all(Handoff, Instant)
  | stall_box(Handoff, room: Few, box: Few)
  | delay_box(Handoff, room: Few, box: Few, Instant)

pub type Upsets = List<(Instant, Upset)> where it.size <= 8

// A `for` line. It's left out of the plan if its box isn't there, or if an earlier one is for the
// same room or box. It asks for no more than there is.
pub data Furniture { room: Few, box: Few?, space: Few, carriers: Few, times: (Ticks, Ticks, Ticks) }

pub type Furnishings = List<Furniture> where it.size <= 8

pub data Sample {
  crew: (Few, Few, Few),
  hallway: Few,
  times: (Ticks, Ticks, Ticks),
  timeout: Ticks,
  tries: Few,
  upsets: Upsets,
  rooms: [RoomSize; 3]? = none,  // three boxes each, unless this is given
  tick: Tick = :second,
  furniture: Furnishings = [],
}

pub fn Sample.time(self, ticks: Int) -> Duration { @tick.length * ticks }

// The rooms are called 1, 2 and 3, and each numbers its boxes from 1.
pub fn Sample.room_sizes(self) -> [RoomSize; 3] { @rooms else [3, 3, 3] }

pub fn Sample.text(self, halt_at: Int? = none) -> Text {
  var text = """
    packers {@crew.0}\ncarriers {@crew.1}\nloaders {@crew.2}\nhallway {@hallway}
    pack {@time(@times.0)}\ncarry {@time(@times.1)}\nload {@time(@times.2)}
    timeout {@time(@timeout)}\ntries {@tries}

    """

  sizes = @room_sizes()
  for room, size in sizes {
    text.add("room {room + 1} {List.filled_by(size, box => "{box + 1}").join(" ")}\n")
  }

  var surveyed = Set<Text>()
  for piece in @furniture {
    if piece.box is some(box) and box > sizes[piece.room - 1] { continue }
    target = if piece.box is some(box) { "{piece.room}/{box}" } else { "{piece.room}" }
    if surveyed.add(target) { text.add("for {target} {@settings(piece)}\n") }
  }

  for (at, upset) in @upsets {
    command = match upset {
      :cancel(room) => "cancel {room}"
      :stall_all(handoff, length) => "stall {handoff.word} {@time(length)}"
      :stall_box(_, room, box) | :delay_box(_, room, box, _) if box > sizes[room - 1] => continue
      :stall_box(handoff, room, box) => "stall {handoff.word} {room}/{box} forever"
      :delay_box(handoff, room, box, length) => "stall {handoff.word} {room}/{box} {@time(length)}"
    }

    text.add("at {@time(at)} {command}\n")
  }

  if halt_at is some(at) { text.add("at {@time(at)} halt\n") }
  text
}

fn Sample.settings(self, piece: Furniture) -> Text {
  (pack, carry, load) = piece.times
  (space, carriers) = (min(piece.space, @hallway), min(piece.carriers, @crew.1))
  "space {space} carriers {carriers} pack {@time(pack)} carry {@time(carry)} load {@time(load)}"
}

pub fn Sample.plan(self, halt_at: Int? = none) -> Plan { plans.parse(@text(halt_at)) }

// A leave that names a worker who isn't there is left out of the plan.
pub type Leaves = List<(Instant, Role, Few)> where it.size <= 6

pub fn Sample.plan_with(self, leaves: Leaves, halt_at: Int? = none) -> Plan {
  var text = @text(halt_at)
  for (at, role, number) in leaves {
    if number <= [@crew.0, @crew.1, @crew.2][Int(role)] {
      text.add("at {@time(at)} leave {role.name} {number}\n")
    }
  }

  plans.parse(text)
}

pub fn run(plan: Plan) -> (Outcome, List<Entry>) {
  var entries = List<Entry>()
  outcome = simulation.run_at_once(plan, entry => entries.push(entry))
  (outcome, entries)
}

pub fn report_on(plan: Plan, outcome: Outcome) -> Text {
  report.text(plan, outcome, trials.run(plan, outcome))
}

// A sample in which every box has a `for` line of its own, and a room is canceled. Few plain
// samples have enough furniture for its sizes and teams to get in each other's way.
pub data Furnished { sample: Sample, pieces: [Furniture; 8], cancel: (Instant, Few) }

pub fn Furnished.build(self) -> Sample {
  furniture =
    List.filled_by(8, at => Furniture { ..@pieces[at], room: at / 3 + 1, box: at % 3 + 1 })
  upsets = copy @sample.upsets.first_items(7) + [(@cancel.0, Upset.cancel(@cancel.1))]
  crew = (3, max(@sample.crew.1, 2), @sample.crew.2)
  Sample { ..@sample, crew, hallway: 3, rooms: none, upsets, furniture }
}

// Between them, these keep a box waiting in every place, which generated samples may not.
pub fn eventful() -> List<Sample> {
  [
    Sample {
      crew: (2, 1, 1),
      hallway: 1,
      times: (1, 2, 3),
      timeout: 1,
      tries: 2,
      upsets: [
        (0, :stall_box(:stage, 1, 1)),
        (0, :stall_box(:carry, 1, 2)),
        (0, :stall_box(:load, 1, 3)),
      ],
    },
    Sample {
      crew: (2, 1, 1),
      hallway: 2,
      times: (1, 3, 6),
      timeout: 1,
      tries: 2,
      upsets: [(0, :stall_box(:put_back, 2, 1)), (14, :cancel(2)), (14, :cancel(3))],
    },
  ]
}
