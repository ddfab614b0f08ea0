// What the outside world can do to a move.
import ./house { House, Room }
import ./words { Mistake }

pub type Command = cancel(Room) | halt

// A command, and the simulated time at which it arrives.
pub data Event { at: Duration, command: Command }

pub fn parse(house: House, line: [Text]) -> Command {
  match line {
    ["cancel", room] => :cancel(house.room(room))
    ["halt"] => :halt
    else => fail Mistake { message: "expected 'cancel ROOM' or 'halt'" }
  }
}
