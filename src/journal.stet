// The record of what happens during a move, in order.
import ./commands { Command }
import ./jobs { Worker }
import ./stalls { Handoff }
import ./whereabouts { BoxId, Place }

pub type Happening =
  | received(Command)
  | moved(Worker, BoxId, Place)
  | recalled(BoxId, Place)  // A cancel changed the box's place.
  | timed_out(Worker, BoxId, Handoff, try_number: Int)

pub data Entry { at: Duration, happening: Happening }
