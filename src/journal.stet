// The record of what happens during a move, in order.
import ./commands { Command }
import ./roster { Team }
import ./stalls { Handoff }
import ./whereabouts { BoxId, Place }

pub type Happening =
  | received(Command)
  | moved(Team, BoxId, Place)
  | recalled(BoxId, Place)  // A cancel changed the box's place.
  | timed_out(Team, BoxId, Handoff, try_number: Int)

pub data Entry { at: Duration, happening: Happening }
