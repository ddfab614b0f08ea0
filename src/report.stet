// Words the outcome of a move for the crew chief.
import time
import ./analysis
import ./commands { Command }
import ./house { House, Room }
import ./journal { Entry }
import ./plan { Plan }
import ./roster { Team }
import ./route { is_in_hand, is_settled, is_stuck }
import ./simulation { Outcome }
import ./stalls { is_given_up }
import ./timeline { clock_time, end_of_time }
import ./trials { Trial }
import ./whereabouts { BoxId, Place }

pub table describe(place: Place) -> Str {
  :unpacked            => "in its room, not packed yet"
  :packing             => "being packed"
  :staged              => "in the hallway"
  :carried             => "on the way to the curb"
  :at_curb             => "at the curb"
  :loading             => "being loaded"
  :loaded              => "on the truck"
  :kept                => "never left its room"
  :recalled_in_hallway => "in the hallway, waiting to go back"
  :recalled_in_transit => "on the way to the curb, waiting to turn back"
  :recalled_at_curb    => "at the curb, waiting to go back"
  :returning           => "in the hallway, going back"
  :returned            => "back in its room"
  :stuck_staging       => "stuck in its room, couldn't be staged"
  :stuck_carrying      => "stuck at the curb, couldn't be handed over"
  :stuck_loading       => "stuck at the curb, couldn't be loaded"
  :stuck_returning     => "stuck at the curb, couldn't be returned"
}

pub fn log_line(house: House, entry: Entry) -> Text {
  names = house.box_names
  what = match entry.happening {
    :received(command) => command_text(house, command)
    :moved(team, box, place) => "{names[box]}: {describe(place)} ({team_name(team)})"
    :recalled(box, place) => "{names[box]}: {describe(place)}"
    :timed_out(team, box, handoff, try_number) =>
      "{names[box]}: {handoff.word} timed out on try {try_number} ({team_name(team)})"
  }

  "{clock_time(entry.at)}  {what}"
}

fn command_text(house: House, command: Command) -> Text {
  match command {
    :cancel(room) => "cancel {room.name}"
    :stall(stall) => {
      target = if stall.box is some(box) { " {house.box_names[box]}" } else { "" }
      length = if stall.length == end_of_time {
        "forever"
      } else {
        time.format_duration(stall.length)
      }

      "stall {stall.handoff.word}{target} {length}"
    }
    :leave(worker) => "leave {worker.name()}"
    :halt => "halt"
  }
}

fn team_name(team: Team) -> Text {
  if team.others.is_empty() { return team.first.name() }
  "{team.first.role.plural} {team.members().map(worker => "{worker.number}").join("+")}"
}

pub fn text(plan: Plan, outcome: Outcome, tried: [Trial]) -> Text {
  var report = "{headline(outcome)}\n"
  if not outcome.tally.is_empty() { report.add("\n{analysis.text(plan, outcome, tried)}") }
  for _, room in plan.house.rooms { report.add("\n{room_section(plan.house, room, outcome)}") }
  report
}

data Totals { loaded: Int, at_home: Int, stuck: Int, unfinished: Int }

fn totals(places: [Place]) -> Totals {
  // No box is counted twice, or left out.
  claim result.loaded + result.at_home + result.stuck + result.unfinished == places.size
  claim result.loaded == places.count(place => place == :loaded)
  claim result.at_home == places.count(place => place is :kept | :returned)
  claim result.stuck == places.count(is_given_up)

  Totals {
    loaded: places.count(place => place == :loaded),
    at_home: places.count(place => place is :kept | :returned),
    stuck: places.count(is_stuck),
    unfinished: places.count(place => not is_settled(place)),
  }
}

fn headline(outcome: Outcome) -> Text {
  places = outcome.ledger.boxes.places
  total = totals(places)
  counts = [
    (total.loaded, loaded_label(outcome)),
    (total.at_home, "left at home"),
    (total.stuck, "stuck"),
    (total.unfinished, "unfinished"),
  ]

  ending = if outcome.ending == :finished { "Finished" } else { "Halted" }
  var line = "{ending} at {clock_time(outcome.time)} with {places.size.with_noun("box", "boxes")}"
  parts = counts
    .filter(((count, _)) => count > 0)
    .map(((count, label)) => "{count.with_commas()} {label}")
  if not parts.is_empty() { line.add(": {parts.join(", ")}") }
  "{line}."
}

// The truck leaves for the destination when the move is finished.
fn loaded_label(outcome: Outcome) -> Text {
  if outcome.ending == :finished { "delivered" } else { describe(:loaded) }
}

// Lists each of the room's boxes once, under where it is.
fn room_section(house: House, room: Room, outcome: Outcome) -> Text {
  var groups = Map<Text, List<Text>>()
  for box in room.first..room.end {
    short_name = house.box_names[box][room.name.size + 1..]
    groups.get_or_insert(location(outcome, box), []).push(short_name)
  }

  var section = "{room.name}\n"
  for label, names in groups { section.add("  {label}: {names.join(" ")}\n") }
  section
}

fn location(outcome: Outcome, box: BoxId) -> Text {
  place = outcome.ledger.place(box)
  if place == :loaded { return loaded_label(outcome) }
  if not is_in_hand(place) { return describe(place) }

  holder = outcome.holders.get(box) else panic("somebody picked the box up")
  "{describe(place)} ({team_name(holder)})"
}
