// The rules for moving boxes. Every change to a box's place goes through a Ledger.
import ./lineup { Lineup }
import ./route { after_cancel, is_in_hallway, is_outbound, is_owed_space, is_settled, is_step }
import ./whereabouts { BoxId, Place, Whereabouts }
import ./words { Count }

pub type Capacity = Int where it >= 1

pub type Ledger {
  pub readonly capacity: Capacity,
  pub readonly spaces: List<Count>,  // how many each box takes
  pub readonly boxes: Whereabouts,
  pub readonly hallway_load: Int,  // in spaces
  owed: Lineup,                    // the boxes that are waiting to come back in
  blocked: Lineup,                 // those whose packers are waiting for space
}
  claim @spaces.size == @boxes.places.size
  // The boxes in the hallway never take more spaces than it has.
  claim @hallway_load == spaces_taken(@boxes.places, @spaces)
  claim 0 <= @hallway_load <= @capacity
  claim every method {
    @capacity == (old self).capacity and @spaces == (old self).spaces
  }
  // No box appears or vanishes.
  claim every method { @boxes.places.size == (old self).boxes.places.size }
  claim every method {
    every box, was in (old self).boxes.places { respects_fate(was, @boxes.places[box]) }
  }

pub spec fn spaces_taken(places: [Place], spaces: [Count]) -> Int {
  range_list(0, places.size).sum(box => {
    if places.get(box) is some(place) and is_in_hallway(place) { spaces.get(box) else 0 } else { 0 }
  })
}

// A loaded box stays loaded, and one that was stopped never heads for the truck again.
pub spec fn respects_fate(was: Place, now: Place) -> Bool {
  if was == :loaded or is_settled(was) {
    now == was
  } else {
    is_outbound(was) or not (is_outbound(now) or now == :loaded)
  }
}

pub fn Ledger.new(spaces: [Count], capacity: Capacity) -> Ledger {
  claim result.capacity == capacity and result.spaces == spaces
  claim every place in result.boxes.places { place == :unpacked }

  Ledger {
    capacity,
    spaces,
    boxes: Whereabouts.new(spaces.size),
    hallway_load: 0,
    owed: Lineup.new(),
    blocked: Lineup.new(),
  }
}

pub fn Ledger.place(self, box: BoxId) -> Place { @boxes.places[box] }

pub fn Ledger.is_finished(self) -> Bool {
  claim result == @boxes.places.all(is_settled)

  Place.all.all(place => is_settled(place) or @boxes.count(place) == 0)
}

// Whether the hallway has space for a box to take this step. Packers leave enough for the biggest
// box that's waiting to come back in, or they could keep it out until all the packing was done.
// They also let a bigger box that's waiting go first, or it might never find enough free at once.
pub fn Ledger.has_space(self, box: BoxId, to: Place) -> Bool {
  require box < @spaces.size
  spec left = @capacity - spaces_taken(@boxes.places, @spaces) - @spaces[box]
  claim if @place(box) == :packing and to == :staged {
    result
      == (left >= 0 and every other, place in @boxes.places {
        if place is :recalled_in_transit | :recalled_at_curb { @spaces[other] <= left }
      })
  }

  claim if to == :returning { result == (is_in_hallway(@place(box)) or left >= 0) }

  if is_in_hallway(@place(box)) or not is_in_hallway(to) { return true }

  (space, free) = (@spaces[box], @capacity - @hallway_load)
  if to == :staged { @blocked.biggest <= space <= free - @owed.biggest } else { space <= free }
}

// Records whether a box's packer is waiting for space. A cancel ends that wait too.
pub fn Ledger.set_blocked(edit self, box: BoxId, is_blocked: Bool) {
  require box < @spaces.size and (@place(box) == :packing or not is_blocked)

  if is_blocked { @blocked.add(box, @spaces[box]) } else { @blocked.remove(box, @spaces[box]) }
}

pub fn Ledger.can_move(self, box: BoxId, to: Place) -> Bool {
  is_step(@place(box), to) and @has_space(box, to)
}

// Returns false, and changes nothing, if the box can't go there from where it is now.
pub fn Ledger.move(edit self, box: BoxId, to: Place) -> Bool {
  require box < @boxes.places.size
  claim result == (old self).can_move(box, to)
  claim if result {
    @boxes.places == (old @boxes).places.with_item_at(box, to)
  } else {
    identical(self, old self)
  }

  if not @can_move(box, to) { return false }
  @put(box, to)
  true
}

// Cancels a room, whose boxes are `first..end`.
pub fn Ledger.cancel(edit self, first: BoxId, end: BoxId) {
  require first <= end <= @boxes.places.size
  claim every box, was in (old @boxes).places {
    @boxes.places[box] == if first <= box < end { after_cancel(was) } else { was }
  }

  for box in first..end { @put(box, after_cancel(@place(box))) }
}

fn Ledger.put(edit self, box: BoxId, to: Place) {
  (from, space) = (@place(box), @spaces[box])
  if is_in_hallway(from) { @hallway_load -= space }
  if is_in_hallway(to) { @hallway_load += space }
  if is_owed_space(from) { @owed.remove(box, space) }
  if is_owed_space(to) { @owed.add(box, space) }
  if from == :packing { @blocked.remove(box, space) }
  @boxes.put(box, to)
}
