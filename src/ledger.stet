// The rules for moving boxes. Every change to a box's place goes through a Ledger.
import ./lineup { Lineup }
import ./route { after_cancel, is_in_hallway, is_outbound, is_owed_space, is_settled, is_step }
import ./whereabouts { BoxId, Place, Whereabouts }
import ./words { Count }

pub type Ledger {
  pub readonly capacity: Count,
  pub readonly spaces: List<Count>,  // how many each box takes
  pub readonly boxes: Whereabouts,
  pub readonly hallway_load: Int,  // in spaces
  owed: Lineup,                    // the boxes that are waiting to come back in
  blocked: Lineup,                 // those whose packers are waiting for space
}
  claim @spaces.size == @boxes.places.size
  // The boxes in the hallway never take more spaces than it has.
  claim @hallway_load == spaces_taken(@boxes.places, @spaces)
  claim 0 <= @hallway_load <= @capacity
  // Any box fits in an empty hallway.
  claim every space in @spaces { space <= @capacity }
  claim every box: Int, space: Int {
    @owed.has(box, space)
      == (0 <= box < @spaces.size and @spaces[box] == space and is_owed_space(@boxes.places[box]))
  }
  claim every box: Int, space: Int {
    if @blocked.has(box, space) {
      0 <= box < @spaces.size and @spaces[box] == space and @boxes.places[box] == :packing
    }
  }
  claim every method {
    @capacity == (old self).capacity and @spaces == (old self).spaces
  }
  // No box appears or vanishes.
  claim every method { @boxes.places.size == (old self).boxes.places.size }
  claim every method {
    every box, was in (old self).boxes.places { respects_fate(was, @boxes.places[box]) }
  }

spec fn space_taken(places: [Place], spaces: [Count], box: Int) -> Int {
  if places.get(box) is some(place) and is_in_hallway(place) { spaces.get(box) else 0 } else { 0 }
}

pub spec fn spaces_taken(places: [Place], spaces: [Count]) -> Int {
  range_list(0, places.size).sum(box => space_taken(places, spaces, box))
}

proof fn moving_changes_load(places: [Place], spaces: [Count], box: Int, to: Place) {
  require 0 <= box < places.size

  spec moved = places.with_item_at(box, to)
  claim spaces_taken(moved, spaces) - space_taken(moved, spaces, box)
    == spaces_taken(places, spaces) - space_taken(places, spaces, box)
  claim spaces_taken(moved, spaces) >= 0

  sum_differs_at(
    range_list(0, places.size),
    box,
    each => space_taken(moved, spaces, each),
    each => space_taken(places, spaces, each),
  )
}

// A loaded box stays loaded, and one that was stopped never heads for the truck again.
pub spec fn respects_fate(was: Place, now: Place) -> Bool {
  if was == :loaded or is_settled(was) {
    now == was
  } else {
    is_outbound(was) or not (is_outbound(now) or now == :loaded)
  }
}

pub fn Ledger.new(spaces: [Count], capacity: Count) -> Ledger {
  require spaces.all(space => space <= capacity)
  claim result.capacity == capacity and result.spaces == spaces
  claim every place in result.boxes.places { place == :unpacked }
  claim every box in 0..spaces.size { not result.is_blocked(box) }

  Ledger {
    capacity,
    spaces,
    boxes: Whereabouts.new(spaces.size),
    hallway_load: 0,
    owed: Lineup.new(),
    blocked: Lineup.new(),
  }
}

pub fn Ledger.place(self, box: BoxId) -> Place { @boxes.places[box] }

// Whether this box's packer is waiting for space.
pub spec fn Ledger.is_blocked(self, box: Int) -> Bool {
  @spaces.get(box) is some(space) and @blocked.has(box, space)
}

pub fn Ledger.is_finished(self) -> Bool {
  claim result == @boxes.places.all(is_settled)

  Place.all.all(place => is_settled(place) or @boxes.count(place) == 0)
}

// Whether the hallway has space for a box to take this step. Packers leave enough for the biggest
// box that's waiting to come back in, or they could keep it out until all the packing was done.
// They also let a bigger box that's waiting go first, or it might never find enough free at once.
pub fn Ledger.has_space(self, box: BoxId, to: Place) -> Bool {
  require box < @spaces.size
  spec left = @capacity - spaces_taken(@boxes.places, @spaces) - @spaces[box]
  claim if @place(box) == :packing and to == :staged {
    result
      == (left >= 0 and every other, place in @boxes.places {
        (place is not :recalled_in_transit | :recalled_at_curb or @spaces[other] <= left)
          and not (@is_blocked(other) and @spaces[other] > @spaces[box])
      })
  }

  claim if to == :returning { result == (is_in_hallway(@place(box)) or left >= 0) }

  if is_in_hallway(@place(box)) or not is_in_hallway(to) { return true }

  // Each lineup's `biggest` is the size of a box that's really there.
  prove @blocked.biggest == 0 or @blocked.has(@blocked.biggest_box(), @blocked.biggest)
  prove @owed.biggest == 0 or @owed.has(@owed.biggest_box(), @owed.biggest)
  prove every other, place in @boxes.places {
    if is_owed_space(place) { @owed.has(other, @spaces[other]) }
  }

  (space, free) = (@spaces[box], @capacity - @hallway_load)
  if to == :staged { @blocked.biggest <= space <= free - @owed.biggest } else { space <= free }
}

// Once the hallway is clear, any box can come back in. If none is waiting to, a packer can stage.
pub proof fn a_clear_hallway_admits_a_box(ledger: Ledger) {
  spec places = ledger.boxes.places

  require every place in places { not is_in_hallway(place) }

  claim every box in 0..places.size { ledger.has_space(box, :returning) }
  claim if places.has(:packing) and not places.any(is_owed_space) {
    any box, place in places { place == :packing and ledger.can_move(box, :staged) }
  }

  sum_bounds(range_list(0, places.size), box => space_taken(places, ledger.spaces, box), 0, 0)
  prove ledger.hallway_load == 0
  if places.has(:packing) and not places.any(is_owed_space) {
    prove ledger.owed.biggest == 0
      or ledger.owed.has(ledger.owed.biggest_box(), ledger.owed.biggest)
    prove ledger.owed.biggest == 0
    spec box = if ledger.blocked.biggest > 0 {
      ledger.blocked.biggest_box()
    } else {
      places.find(:packing) else 0
    }

    prove places[box] == :packing and ledger.can_move(box, :staged)
  }
}

// Records whether a box's packer is waiting for space. A cancel ends that wait too.
pub fn Ledger.set_blocked(edit self, box: BoxId, is_blocked: Bool) {
  require box < @spaces.size and (@place(box) == :packing or not is_blocked)
  claim @boxes.places == (old @boxes).places
  claim every other in 0..@spaces.size {
    @is_blocked(other) == if other == box { is_blocked } else { (old self).is_blocked(other) }
  }

  if is_blocked { @blocked.add(box, @spaces[box]) } else { @blocked.remove(box, @spaces[box]) }
}

pub fn Ledger.can_move(self, box: BoxId, to: Place) -> Bool {
  is_step(@place(box), to) and @has_space(box, to)
}

// Returns false, and changes nothing, if the box can't go there from where it is now.
pub fn Ledger.move(edit self, box: BoxId, to: Place) -> Bool {
  require box < @boxes.places.size
  claim result == (old self).can_move(box, to)
  claim if result {
    @boxes.places == (old @boxes).places.with_item_at(box, to)
  } else {
    identical(self, old self)
  }

  if not @can_move(box, to) { return false }
  @put(box, to)
  true
}

// Cancels a room, whose boxes are `first..end`.
pub fn Ledger.cancel(edit self, first: BoxId, end: BoxId) {
  require first <= end <= @boxes.places.size
  claim every box, was in (old @boxes).places {
    @boxes.places[box] == if first <= box < end { after_cancel(was) } else { was }
  }

  for box in first..end { @put(box, after_cancel(@place(box))) }
}

fn Ledger.put(edit self, box: BoxId, to: Place) {
  proved require box < @spaces.size and respects_fate(@place(box), to)
  proved require is_in_hallway(@place(box))
    or not is_in_hallway(to)
    or @hallway_load + @spaces[box] <= @capacity
  claim @boxes.places == (old @boxes).places.with_item_at(box, to)

  (from, space) = (@place(box), @spaces[box])
  proof moving_changes_load(@boxes.places, @spaces, box, to)
  if is_in_hallway(from) { @hallway_load -= space }
  if is_in_hallway(to) { @hallway_load += space }
  if is_owed_space(from) { @owed.remove(box, space) }
  if is_owed_space(to) { @owed.add(box, space) }
  if from == :packing { @blocked.remove(box, space) }
  @boxes.put(box, to)
}
