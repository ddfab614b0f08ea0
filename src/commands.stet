// What the outside world can do to a move.
import ./house { House, Room }
import ./jobs { Role, Worker }
import ./stalls { Handoff, Stall }
import ./timeline { end_of_time }
import ./whereabouts { BoxId }
import ./words { Mistake }

pub type Command = cancel(Room) | stall(Stall) | leave(Worker) | halt

// A command, and the simulated time at which it arrives. It takes effect before anything that the
// crew does at that time, unless it was typed after they had taken their turns.
pub data Event {
  at: Duration,
  command: Command,
  is_after_crew: Bool = false,
  line: Int? = none,  // in the plan, unless it was typed
}

pub fn parse(house: House, line: [Text]) -> Command {
  match line {
    ["cancel", room] => :cancel(house.room(room))
    ["stall", handoff, length] => :stall(parse_stall(handoff, none, length))
    ["stall", handoff, box, length] => :stall(parse_stall(handoff, house.box(box), length))
    ["leave", role, number] => :leave(parse_worker(role, number))
    ["halt"] => :halt
    else => fail Mistake {
      message: "expected 'cancel ROOM', 'stall HANDOFF [ROOM/BOX] TIME', 'leave ROLE N' or 'halt'",
    }
  }
}

fn parse_stall(word: Str, box: BoxId?, length: Str) -> Stall {
  handoff = Handoff.all.first_where(handoff => handoff.word == word)
    else fail Mistake { message: "expected stage, carry, load or return, but got '{word}'" }

  Stall { handoff, box, length: if length == "forever" { end_of_time } else { words.span(length) } }
}

// `Plan.check_worker_exists` says whether the crew has this number.
fn parse_worker(word: Str, number: Str) -> Worker {
  role = Role.from_name(word)
    else fail Mistake { message: "expected packer, carrier or loader, but got '{word}'" }

  Worker { role, number: words.count(number) }
}
