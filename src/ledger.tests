// Makes a ledger with a box in each of these places on the way to the truck. The hallway has to
// have space for each box as it passes through.
fn ledger_with(places: [Place], capacity: Count) -> Ledger {
  ledger_with_spaces(places, List<Count>.filled(places.size, 1), capacity)
}

fn ledger_with_spaces(places: [Place], spaces: [Count], capacity: Count) -> Ledger {
  var ledger = Ledger.new(spaces, capacity)
  for box, place in places {
    for step in [Place.packing, :staged, :carried, :at_curb, :loading, :loaded] {
      if ledger.place(box) != place { expect ledger.move(box, step) }
    }
  }

  ledger
}

test "a full hallway takes no more until a box leaves" {
  var ledger = ledger_with([:staged, :staged, :packing], 2)
  expect not ledger.move(2, :staged)
  expect ledger.move(0, :carried)
  expect ledger.move(2, :staged)
}

test "a box can't skip a step" {
  var ledger = ledger_with([:staged], 1)
  expect not ledger.move(0, :loaded)
  expect ledger.place(0) == :staged
}

test "a canceled box's fate depends on where it is" {
  var ledger =
    ledger_with([:loaded, :loading, :at_curb, :carried, :staged, :packing, :unpacked, :staged], 2)
  ledger.cancel(0, 7)
  expect ledger.boxes.places == [
    :loaded,
    :recalled_at_curb,
    :recalled_at_curb,
    :recalled_in_transit,
    :recalled_in_hallway,
    :kept,
    :kept,
    :staged,
  ]
  expect not ledger.move(1, :loaded)
}

test "a returning box needs space, and gets it before a packer does" {
  var ledger = ledger_with([:at_curb, :staged, :packing], 1)
  ledger.cancel(0, 1)
  expect not ledger.move(0, :returning)
  expect ledger.move(1, :carried)
  expect not ledger.move(2, :staged)
  expect ledger.move(0, :returning)
  expect not ledger.move(2, :staged)
  expect ledger.move(0, :returned)
  expect ledger.move(2, :staged)
}

test "a box takes all of its spaces, and only enters once it fits" {
  var ledger = ledger_with_spaces([:staged, :packing, :packing], [2, 2, 1], 3)
  expect not ledger.move(1, :staged)
  expect ledger.move(2, :staged) and ledger.hallway_load == 3
  expect ledger.move(0, :carried) and ledger.hallway_load == 1
  expect ledger.move(1, :staged)
}

test "packers leave enough for the biggest returning box, and not for all of them" {
  var ledger = ledger_with_spaces([:at_curb, :carried, :packing, :packing], [2, 3, 1, 1], 4)
  ledger.cancel(0, 2)
  expect ledger.move(2, :staged)
  expect not ledger.move(3, :staged)
  expect ledger.move(1, :returning) and ledger.move(1, :returned)
  expect ledger.move(3, :staged)
}

test "a waiting packer holds up smaller boxes, but not bigger or equal ones, or returns" {
  var ledger = ledger_with_spaces([:at_curb] + [Place.packing; 4], [1, 2, 1, 2, 3], 4)
  ledger.cancel(0, 1)
  ledger.set_blocked(1, true)
  expect [1, 2, 3, 4].map(box => ledger.can_move(box, :staged)) == [true, false, true, true]
  expect ledger.can_move(0, :returning)

  if each(true, false) { ledger.set_blocked(1, false) } else { ledger.cancel(1, 2) }
  expect ledger.can_move(2, :staged)
}
