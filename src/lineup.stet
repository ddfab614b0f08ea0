// Boxes that are waiting for the hallway. It answers how big the biggest is without a search.
import sorted { SortedMap }
import ./whereabouts { BoxId }
import ./words { Count }

pub type Lineup {
  boxes: SortedMap<(Int, Int), ()>,  // by space, and then by id
  pub readonly biggest: Int,         // 0 if there are none
}
  claim @boxes.is_valid()
  claim every box: Int, space: Int {
    if @has(box, space) { 1 <= space <= @biggest }
  }
  claim @biggest == 0 or any entry in @boxes.entries() { entry.key.0 == @biggest }

pub spec fn Lineup.has(self, box: Int, space: Int) -> Bool {
  any entry in @boxes.entries() { entry.key.0 == space and entry.key.1 == box }
}

// A box that's as big as any, if there are any.
pub spec fn Lineup.biggest_box(self) -> Int {
  claim @biggest == 0 or @has(result, @biggest)

  if @boxes.entries().first_where(entry => entry.key.0 == @biggest) is some(entry) {
    entry.key.1
  } else {
    0
  }
}

pub fn Lineup.new() -> Lineup {
  claim every box: Int, space: Int { not result.has(box, space) }

  Lineup { boxes: SortedMap.new(), biggest: 0 }
}

pub fn Lineup.add(edit self, box: BoxId, space: Count) {
  claim every other: Int, size: Int {
    @has(other, size) == ((old self).has(other, size) or (other == box and size == space))
  }

  _ = @boxes.put((space, box), ())
  @biggest = max(@biggest, space)
}

// Does nothing if the box isn't there.
pub fn Lineup.remove(edit self, box: BoxId, space: Count) {
  claim every other: Int, size: Int {
    @has(other, size) == ((old self).has(other, size) and not (other == box and size == space))
  }

  _ = @boxes.remove((space, box))
  @biggest = if @boxes.last() is some(entry) { entry.key.0 } else { 0 }
}

test "the biggest box is known as boxes come and go" {
  var lineup = Lineup.new()
  for box, space in [2, 5, 1, 5] { lineup.add(box, space) }
  for (box, space, biggest) in [(1, 5, 5), (1, 5, 5), (3, 5, 2), (0, 2, 1), (2, 1, 0)] {
    lineup.remove(box, space)
    expect lineup.biggest == biggest
  }
}
