fn roster_of(count: Size, team_sizes: [TeamSize]) -> Roster {
  Roster.new(List.filled_by(count, at => Worker { role: :carrier, number: at + 1 }), team_sizes)
}

fn Roster.numbers(self, box: BoxId) -> List<Int> {
  @team(box).members().map(worker => worker.number)
}

test "a box waits until enough carriers are free at once" {
  var roster = roster_of(3, [2, 2, 1])
  roster.pick_up(0)
  expect not roster.can_pick_up(1) and roster.can_pick_up(2)

  roster.put_down(0, 1s)
  expect roster.can_pick_up(1) and roster.carriers.all(carrier => carrier.box is none)
}

test "a team is those who've been free longest, then by number, and is listed by number" {
  var roster = roster_of(4, [1, 2, 2])
  roster.pick_up(0)
  roster.pick_up(1)
  expect roster.numbers(0) == [1] and roster.numbers(1) == [2, 3]

  roster.put_down(1, 1s)
  roster.put_down(0, 2s)
  roster.pick_up(2)
  expect roster.numbers(2) == [2, 4]
}

test "a carrier who has gone is in no later team, and the others keep their numbers" {
  var roster = roster_of(4, [1, 2, 3])
  roster.pick_up(0)
  roster.remove(roster.carriers[1].worker)
  expect roster.numbers(0) == [1] and not roster.can_pick_up(2)

  roster.pick_up(1)
  expect roster.numbers(1) == [3, 4]
}
