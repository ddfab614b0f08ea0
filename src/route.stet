// The ways that a box may travel.
import ./whereabouts { Place }

// The steps that the crew can take with a box.
pub table is_step(from: Place, to: Place) -> Bool {
  :unpacked            | :packing                        => true
  :packing             | :staged or :stuck_staging       => true
  :staged              | :carried                        => true
  :carried             | :at_curb or :stuck_carrying     => true
  :at_curb             | :loading                        => true
  :loading             | :loaded or :stuck_loading       => true
  :recalled_in_hallway | :returning                      => true
  :recalled_in_transit | :returning or :recalled_at_curb => true
  :recalled_at_curb    | :returning                      => true
  :returning           | :returned or :stuck_returning   => true
  _                    | _                               => false
}

// What becomes of a box at the moment that its room is canceled.
pub table after_cancel(place: Place) -> Place {
  :unpacked or :packing => :kept
  :staged               => :recalled_in_hallway
  :carried              => :recalled_in_transit
  :at_curb or :loading  => :recalled_at_curb
  _                     => place
}

pub fn is_in_hallway(place: Place) -> Bool { place is :staged | :recalled_in_hallway | :returning }

// Whether a box that's here is waiting to turn back, or to come in from the curb.
pub fn is_owed_space(place: Place) -> Bool { place is :recalled_in_transit | :recalled_at_curb }

pub fn is_in_hand(place: Place) -> Bool {
  place is :packing | :carried | :loading | :recalled_in_transit | :returning
}

// Whether a box that's here is in the carriers' hands.
pub fn is_carried(place: Place) -> Bool { place is :carried | :recalled_in_transit | :returning }

pub fn is_stuck(place: Place) -> Bool {
  place is :stuck_staging | :stuck_carrying | :stuck_loading | :stuck_returning
}

// Whether the crew is done with a box that's here.
pub fn is_settled(place: Place) -> Bool { place is :loaded | :kept | :returned or is_stuck(place) }

// Whether a box that's here is still on its way to the truck.
pub spec fn is_outbound(place: Place) -> Bool {
  place is :unpacked | :packing | :staged | :carried | :at_curb | :loading
}

// The most times that a box can still change its place.
spec fn changes_left(place: Place) -> Int {
  match place {
    :unpacked => 8
    :packing => 7
    :staged => 6
    :carried => 5
    :at_curb | :recalled_in_transit => 4
    :loading => 3
    :recalled_in_hallway | :recalled_at_curb => 2
    :returning => 1
    else => 0
  }
}

// No box goes round in circles, and only a settled one has nowhere to go.
pub proof fn every_route_ends(from: Place, to: Place) {
  claim if from != to and (is_step(from, to) or to == after_cancel(from)) {
    0 <= changes_left(to) < changes_left(from)
  }

  claim is_settled(from) == not Place.all.any(next => is_step(from, next))
}

// A cancel stops everything that isn't loaded yet, and unloads nothing.
pub proof fn cancel_stops_all_but_the_loaded(place: Place) {
  claim not is_outbound(after_cancel(place))
  claim (after_cancel(place) == :loaded) == (place == :loaded)
}

// The crew never leaves a box at home, or sends it back, unless its room was canceled.
pub proof fn only_a_cancel_stops_a_box(from: Place, to: Place) {
  claim if is_outbound(from) and is_step(from, to) {
    is_outbound(to) or to == :loaded or is_stuck(to)
  }
}

spec fn is_going_back(place: Place) -> Bool {
  place is :recalled_in_hallway | :recalled_in_transit | :recalled_at_curb | :returning
}

// A box that a cancel catches between its room and the truck can only end up back in its room, or
// stuck on the way there.
pub proof fn cancel_sends_boxes_back(place: Place, next: Place) {
  claim if place is :staged | :carried | :at_curb | :loading { is_going_back(after_cancel(place)) }
  claim if is_going_back(place) and (is_step(place, next) or next == after_cancel(place)) {
    is_going_back(next) or next is :returned | :stuck_returning
  }
}
