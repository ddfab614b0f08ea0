import ./helpers { plan_of, refusal }

const crew = "packers 1; carriers 9; loaders 1; hallway 4"

fn needs_in(lines: Str) -> List<Needs> { plan_of("{crew}; {lines}").needs }

// These lines begin at the plan's sixth.
fn refusal_after_den(lines: Str) -> Text { refusal("{crew}; room den a b*2; {lines}") }

test "a box's own value beats its room's, and that beats the plan's, in any order of lines" {
  lines = ["for den/a pack 1s", "for den carry 2s pack 3s", "pack 4s; carry 5s; load 6s"]
  (first, step) = (each(0..3), each(1, 2))
  shuffled = List.filled_by(3, at => copy lines[(first + at * step) % 3]).join(";")
  expect needs_in("room den a b; room hall c; {shuffled}") == [
    Needs { pack_time: 1s, carry_time: 2s, load_time: 6s },
    Needs { pack_time: 3s, carry_time: 2s, load_time: 6s },
    Needs { pack_time: 4s, carry_time: 5s, load_time: 6s },
  ]
}

test "a box's own space and carriers beat its room's, and are otherwise 1" {
  needs = needs_in(
    "room den a b; room hall c; for den/a space 2; for den space 3 carriers 4; for den/b carriers 1"
  )
  expect needs.map(box => (box.space, box.carriers)) == [(2, 4), (3, 1), (1, 1)]
}

test "a count picks out that many boxes, however they were listed" {
  needs = needs_in("room den a2 a3 a1; for den/a*2 load 0s")
  expect needs.map(box => box.load_time) == [0s, 30s, 0s]
}

test refusal_after_den {
  "for den pack 1s; for den/a pack 1s"        => "accepted"
  "for den pack 1s; for den load 1s"          => "accepted"
  "room hall; for hall pack 1s"               => "accepted"
  "for den pack 1s; for den pack 1s"          => "7: 'pack' is set twice for 'den'"
  "for den/a load 1s carry 1s load 2s"        => "6: 'load' is set twice for 'den/a'"
  "for den/b2 carry 1s; for den/b*2 carry 1s" => "7: 'carry' is set twice for 'den/b2'"
  "for hall pack 1s; room hall"               => "6: the room 'hall' hasn't been listed"
  "for den/b*3 pack 1s"                       => "6: the box 'den/b3' hasn't been listed as ROOM/BOX"
  "for den/ pack 1s"                          => "6: the box 'den/' hasn't been listed as ROOM/BOX"
  "for den tries 2"                           => "6: expected space, carriers, pack, carry or load, but got 'tries'"
  "for den space 0"                           => "6: expected a whole number from 1 up, but got '0'"
  "for den space 4"                           => "accepted"
  "for den space 1 space 1"                   => "6: 'space' is set twice for 'den'"
  "for den/a space 5; for den space 6"        => "6: it needs 5 spaces, but the hallway has 4"
  "room hall; for hall space 5"               => "7: it needs 5 spaces, but the hallway has 4"
  "for den carriers 9"                        => "accepted"
  "for den carriers 0"                        => "6: expected 1 to 9 carriers, but got '0'"
  "for den carriers 10"                       => "6: expected 1 to 9 carriers, but got '10'"
  "for den carriers 1; for den carriers 2"    => "7: 'carriers' is set twice for 'den'"
  "for den pack 5"                            => "6: expected a time such as 45s or 1h30m, but got '5'"
}

expect refusal_after_den("for den/b* pack 1s")
  == "6: expected NAME*COUNT with a count from 1 to 10,000, but got 'b*'"

test "a line needs a setting, and a value for each" {
  expect refusal_after_den(each("for", "for den", "for den pack", "for den pack 1s load"))
    == "6: expected 'for ROOM' or 'for ROOM/BOX', then settings and their values"
}
