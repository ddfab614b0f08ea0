// The record of what happens during a move, in order.
import ./commands { Command }
import ./roster { Team }
import ./stalls { Handoff }
import ./whereabouts { BoxId, Place }

pub type Happening =
  | received(Command)
  | moved(Team, BoxId, Place)
  | recalled(BoxId, Place)  // A cancel changed the box's place.
  | timed_out(Team, BoxId, Handoff, try_number: Int)

pub data Entry { at: Duration, happening: Happening }

pub type Journal { unread: List<Entry> = [], pub readonly timeout_count: Int = 0 }

pub fn Journal.new() -> Journal { Journal {} }

pub fn Journal.record(edit self, at: Duration, take happening: Happening) {
  if happening is :timed_out(_, _, _, _) { @timeout_count += 1 }
  @unread.push(Entry { at, happening })
}

// Returns the entries that have been recorded since the last call.
pub fn Journal.take_entries(edit self) -> List<Entry> { replace(edit @unread, []) }
