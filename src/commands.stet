// What the outside world can do to a move.
import ./house { House, Room }
import ./stalls { Handoff, Stall }
import ./timeline { end_of_time }
import ./whereabouts { BoxId }
import ./words { Mistake }

pub type Command = cancel(Room) | stall(Stall) | halt

// A command, and the simulated time at which it arrives. It takes effect before anything that the
// crew does at that time, unless it was typed after they had taken their turns.
pub data Event { at: Duration, command: Command, is_after_crew: Bool = false }

pub fn parse(house: House, line: [Text]) -> Command {
  match line {
    ["cancel", room] => :cancel(house.room(room))
    ["stall", handoff, length] => :stall(parse_stall(handoff, none, length))
    ["stall", handoff, box, length] => :stall(parse_stall(handoff, house.box(box), length))
    ["halt"] => :halt
    else => fail Mistake {
      message: "expected 'cancel ROOM', 'stall HANDOFF [ROOM/BOX] TIME' or 'halt'",
    }
  }
}

fn parse_stall(word: Str, box: BoxId?, length: Str) -> Stall {
  handoff = Handoff.all.first_where(handoff => handoff.word == word)
    else fail Mistake { message: "expected stage, carry, load or return, but got '{word}'" }

  Stall { handoff, box, length: if length == "forever" { end_of_time } else { words.span(length) } }
}
