// Handoffs, and the delays that hold them up.
import ./whereabouts { BoxId, Place }

// A handoff ends each job. It takes a box `from` the worker's hands `to` its next place.
pub table Handoff | word: Str | from: Place | to: Place | stuck: Place {
  stage           | "stage"   | :packing    | :staged   | :stuck_staging
  carry           | "carry"   | :carried    | :at_curb  | :stuck_carrying
  load            | "load"    | :loading    | :loaded   | :stuck_loading
  put_back        | "return"  | :returning  | :returned | :stuck_returning
}

// Whether a box that's here was set aside at one of the handoffs.
pub spec fn is_given_up(place: Place) -> Bool {
  any handoff: Handoff { handoff.stuck == place }
}

// A stall with no box holds up that handoff for every box.
pub data Stall { handoff: Handoff, box: BoxId?, length: Duration }

pub type Stalls { ends: Map<(Handoff, BoxId?), Duration> }

pub fn Stalls.new() -> Stalls { Stalls { ends: Map() } }

// A short stall doesn't cut a longer one short.
pub fn Stalls.begin(edit self, stall: Stall, now: Duration) {
  require now >= 0s and stall.length >= 0s

  // It holds up the handoffs that it names for its whole length, and no others.
  claim every handoff: Handoff, box: BoxId {
    was = (old self).end(handoff, box)
    is_named = handoff == stall.handoff and (stall.box is none or stall.box == box)
    @end(handoff, box) == if is_named { max(was, now + stall.length) } else { was }
  }

  edit end = @ends.get_or_insert((stall.handoff, stall.box), now)
  end = max(end, now + stall.length)
}

// Returns the time from which the stalls so far let this box's handoff through.
pub fn Stalls.end(self, handoff: Handoff, box: BoxId) -> Duration {
  max(@ends.get((handoff, none)) else 0s, @ends.get((handoff, box)) else 0s)
}

test "a handoff is held up until the last stall on it ends" {
  var stalls = Stalls.new()
  stalls.begin(Stall { handoff: :load, box: none, length: 30s }, 0s)
  stalls.begin(Stall { handoff: :load, box: none, length: 1s }, 5s)
  stalls.begin(Stall { handoff: :load, box: 1, length: 40s }, 5s)
  expect [stalls.end(:load, 0), stalls.end(:load, 1), stalls.end(:stage, 1)] == [30s, 45s, 0s]
}
