// The record of where each box is. It answers the crew's two constant questions, how many boxes
// are in a place and which of them is first, without a search.

// A box's position in the plan.
pub type BoxId = Size

pub type Place =
  | unpacked
  | packing
  | staged
  | carried
  | at_curb
  | loading
  | loaded
  // These are for the boxes of a canceled room.
  | kept
  | recalled_in_hallway
  | recalled_in_transit
  | recalled_at_curb
  | returning
  | returned
  // These are for a box whose handoff was given up.
  | stuck_staging
  | stuck_carrying
  | stuck_loading
  | stuck_returning

const place_count = Place.all.size

// `places` is the record itself. `counts` and `firsts` summarize it, with an item for each Place.
pub type Whereabouts {
  pub readonly places: List<Place>,
  counts: [Size; place_count],
  firsts: [BoxId; place_count],
}
  // No box is counted twice, or left out of the count.
  claim every place: Place { @counts[Int(place)] == @places.count(each => each == place) }
  claim every place: Place {
    if @counts[Int(place)] > 0 { is_first(@places, @firsts[Int(place)], place) }
  }

pub spec fn is_first(places: [Place], box: Int, place: Place) -> Bool {
  0 <= box < places.size
    and places[box] == place
    and every other in 0..box { places[other] != place }
}

pub fn Whereabouts.new(box_count: Size) -> Whereabouts {
  claim result.places.size == box_count
  claim every place in result.places { place == :unpacked }

  var counts: [Size; place_count] = [0; place_count]
  counts[Int(Place.unpacked)] = box_count
  Whereabouts { places: List.filled(box_count, Place.unpacked), counts, firsts: [0; place_count] }
}

pub fn Whereabouts.count(self, place: Place) -> Size {
  claim result == @places.count(each => each == place)

  @counts[Int(place)]
}

// Returns the box in this place that comes first in the plan.
pub fn Whereabouts.first(self, place: Place) -> BoxId? {
  claim (result is not none) == @places.has(place)
  claim if result is some(box) { is_first(@places, box, place) }

  if @count(place) > 0 { @firsts[Int(place)] } else { none }
}

pub fn Whereabouts.put(edit self, box: BoxId, to: Place) {
  require box < @places.size
  claim @places == (old @places).with_item_at(box, to)

  from = @places[box]
  if from == to { return }

  @places[box] = to
  @counts[Int(from)] -= 1
  @counts[Int(to)] += 1
  if @counts[Int(to)] == 1 or box < @firsts[Int(to)] { @firsts[Int(to)] = box }

  // Boxes move roughly in the plan's order, so the next one is seldom far off.
  if @counts[Int(from)] > 0 and @firsts[Int(from)] == box {
    distance = @places[box..].find(from) else panic("a box that's counted is in the record")
    @firsts[Int(from)] = box + distance
  }
}
