// The rules for moving boxes. Every change to a box's place goes through a Ledger.
import ./route { after_cancel, is_in_hallway, is_outbound, is_settled, is_step }
import ./whereabouts { BoxId, Place, Whereabouts }

pub type Capacity = Int where it >= 1

pub type Ledger { pub readonly capacity: Capacity, pub readonly boxes: Whereabouts }
  // The hallway never holds more than fits.
  claim @boxes.places.count(is_in_hallway) <= @capacity
  claim every method { @capacity == (old self).capacity }
  // No box appears or vanishes.
  claim every method { @boxes.places.size == (old self).boxes.places.size }
  claim every method {
    every box, was in (old self).boxes.places { respects_fate(was, @boxes.places[box]) }
  }

// A loaded box stays loaded, and one that was stopped never heads for the truck again.
pub spec fn respects_fate(was: Place, now: Place) -> Bool {
  if was == :loaded or is_settled(was) {
    now == was
  } else {
    is_outbound(was) or not (is_outbound(now) or now == :loaded)
  }
}

pub fn Ledger.new(box_count: Size, capacity: Capacity) -> Ledger {
  claim result.capacity == capacity and result.boxes.places.size == box_count
  claim every place in result.boxes.places { place == :unpacked }

  Ledger { capacity, boxes: Whereabouts.new(box_count) }
}

pub fn Ledger.place(self, box: BoxId) -> Place { @boxes.places[box] }

pub fn Ledger.hallway_load(self) -> Int {
  claim result == @boxes.places.count(is_in_hallway)

  @boxes.count(:staged) + @boxes.count(:recalled_in_hallway) + @boxes.count(:returning)
}

pub fn Ledger.is_finished(self) -> Bool {
  claim result == @boxes.places.all(is_settled)

  Place.all.all(place => is_settled(place) or @boxes.count(place) == 0)
}

// Whether the hallway has space for a box to take this step. Packers leave the last space to any
// box that's waiting to come back in, or they could keep it out until all the packing was done.
pub fn Ledger.has_space(self, from: Place, to: Place) -> Bool {
  spec free = @capacity - @boxes.places.count(is_in_hallway)
  spec is_owed = @boxes.places.has(:recalled_in_transit) or @boxes.places.has(:recalled_at_curb)
  claim if from == :packing and to == :staged {
    result == (free > 1 or (free == 1 and not is_owed))
  }

  claim if to == :returning { result == (is_in_hallway(from) or free > 0) }

  if is_in_hallway(from) or not is_in_hallway(to) { return true }

  is_return_waiting = @boxes.count(:recalled_in_transit) + @boxes.count(:recalled_at_curb) > 0
  reserved = if to == :staged and is_return_waiting { 1 } else { 0 }
  @hallway_load() + reserved < @capacity
}

pub fn Ledger.can_move(self, box: BoxId, to: Place) -> Bool {
  is_step(@place(box), to) and @has_space(@place(box), to)
}

// Returns false, and changes nothing, if the box can't go there from where it is now.
pub fn Ledger.move(edit self, box: BoxId, to: Place) -> Bool {
  require box < @boxes.places.size
  claim result == (old self).can_move(box, to)
  claim if result {
    @boxes.places == (old @boxes).places.with_item_at(box, to)
  } else {
    self == old self
  }

  if not @can_move(box, to) { return false }
  @boxes.put(box, to)
  true
}

// Cancels a room, whose boxes are `first..end`.
pub fn Ledger.cancel(edit self, first: BoxId, end: BoxId) {
  require first <= end <= @boxes.places.size
  claim every box, was in (old @boxes).places {
    @boxes.places[box] == if first <= box < end { after_cancel(was) } else { was }
  }

  for box in first..end { @boxes.put(box, after_cancel(@boxes.places[box])) }
}
