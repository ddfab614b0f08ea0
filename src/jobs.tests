fn walk(edit ledger: Ledger, box: BoxId, steps: [Place]) {
  for step in steps { expect ledger.move(box, step) }
}

test "each role takes the first box that's waiting for it" {
  var ledger = Ledger.new([1, 1, 1, 1], 2)
  expect next_job(ledger, :carrier) is none and next_job(ledger, :loader) is none

  walk(edit ledger, 0, [:packing, :staged, :carried, :at_curb])
  walk(edit ledger, 2, [:packing, :staged])
  walk(edit ledger, 1, [:packing, :staged])
  expect next_job(ledger, :loader) == Job { kind: :load, box: 0 }
  expect next_job(ledger, :carrier) == Job { kind: :carry, box: 1 }
  expect next_job(ledger, :packer) == Job { kind: :pack, box: 3 }
}

test "a carrier makes space before fetching a box back, and then fetches it first" {
  var ledger = Ledger.new([1, 1, 1], 2)
  walk(edit ledger, 0, [:packing, :staged, :carried, :at_curb])
  walk(edit ledger, 1, [:packing, :staged])
  walk(edit ledger, 2, [:packing, :staged])
  ledger.cancel(0, 1)
  expect next_job(ledger, :carrier) == Job { kind: :carry, box: 1 }

  walk(edit ledger, 1, [:carried])
  expect next_job(ledger, :carrier) == Job { kind: :return_from_curb, box: 0 }
}

test "only the first returning box at the curb is considered, even if a later one would fit" {
  var ledger = Ledger.new([2, 1, 1], 2)
  walk(edit ledger, 0, [:packing, :staged, :carried, :at_curb])
  walk(edit ledger, 1, [:packing, :staged, :carried, :at_curb])
  walk(edit ledger, 2, [:packing, :staged])
  ledger.cancel(0, 2)
  expect next_job(ledger, :carrier) == Job { kind: :carry, box: 2 }

  walk(edit ledger, 2, [:carried])
  expect next_job(ledger, :carrier) == Job { kind: :return_from_curb, box: 0 }
}
