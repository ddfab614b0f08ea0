import sim
import ./helpers { one_each, plan_of, run_typing }
import ./samples { Furnished, Leaves }

test "a command is heard even if the move has fallen behind, and doesn't skip the next step" {
  sim.set_max_delay(0ms)
  start = Clock.monotonic()
  with Inbox = queue.Queue<Command>.new(inbox_size) {
    _ = tasks.sleep(10s)
    expect pass_time(start, 1, 2s, 3s) is none

    _ = queue.put(inbox, :halt)
    expect pass_time(start, 1, 2s, 3s) == Event { at: 3s, command: :halt }
  }
}

// Finds out by playing the move, and not by a rehearsal.
fn comes_to_standstill(plan: Plan, typed: [Event]) -> Bool {
  run_typing(plan, typed, (_, _) => true).0.ending is :short_of(_)
}

// Returns each list of typed events that was put to `accepts`, with its answer.
fn verdicts(plan: Plan, events: [Event]) -> List<(List<Event>, Bool)> {
  var given = List<(List<Event>, Bool)>()
  _ = run_typing(plan, events, (earlier, event) => {
    is_accepted = accepts(plan, earlier, event)
    given.push((copy earlier + [event], is_accepted))
    is_accepted
  })

  given
}

// Returns a plan that has these leaves, and the house's cancels and stalls to type, among others.
fn script(house: Furnished, planned: Leaves, typed: Leaves) -> (Plan, List<Event>) {
  sample = house.build()
  (samples.Sample { ..sample, upsets: [] }.plan_with(planned), sample.plan_with(typed).events)
}

fn check_verdicts(plan: Plan, events: [Event]) {
  for (so_far, is_accepted) in verdicts(plan, events) {
    last = so_far.size - 1
    is_to_blame = so_far[last].command is :leave(_)
      and comes_to_standstill(plan, so_far)
      and not comes_to_standstill(plan, so_far[..last])
    expect is_accepted == not is_to_blame
  }
}

test "a typed leave is refused just when that saves the move from a standstill" (
  house: Furnished,
  planned: Leaves,
  typed: Leaves,
) {
  (plan, events) = script(house, planned, typed)
  check_verdicts(plan, events)
}

test "a leave that's typed just after a refused one is judged after the crew's turns" {
  // By the time the second is heard, the carrier has picked the only box up, and so may go.
  plan = plan_of("{one_each}; pack 10s; room den a")
  events = plan_of("{one_each}; at 10s leave loader 1; at 10s leave carrier 1").events
  expect verdicts(plan, events).map(((_, is_accepted)) => is_accepted) == [false, true]
  check_verdicts(plan, events)
}

test "telling a worker to leave again is never a mistake" (
  house: Furnished,
  planned: Leaves,
  typed: Leaves,
) {
  (plan, events) = script(house, planned, typed)
  again = (copy plan.events + events).map(event => Event { ..event, at: event.at + 1ms })
  for (so_far, is_accepted) in verdicts(plan, (events + again).sorted_by(event => event.at)) {
    last = so_far[so_far.size - 1]
    earlier = plan.events.filter(event => event.at < last.at) + so_far[..so_far.size - 1]
    if earlier.any(event => event.command == last.command) { expect is_accepted }
  }
}

test "a repeated leave is accepted even if a signal comes while we look ahead" {
  plan = plan_of("{one_each}; room den a b; at 0s leave loader 1")
  yield_count = each(0..150)
  expect tasks.cancel_when(
    () => accepts(plan, [], Event { ..plan.events[0], at: 1s }),
    () => for _ in 0..yield_count { _ = tasks.yield_now() },
  )
}
