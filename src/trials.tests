import ./journal { Entry }
import ./samples { Sample }

// Runs a plan while these events are typed, each either in time for its moment or just too late.
fn run_typing(plan: Plan, events: [Event], is_late: [Bool; 8]) -> (Outcome, List<Entry>) {
  var entries = List<Entry>(), count = 0
  outcome = simulation.run(
    plan,
    entry => entries.push(entry),
    (now, next) => {
      event = try events.get(count)
      if event.at > next or (event.at == next and is_late[count]) { return none }
      count += 1
      Event { at: max(event.at, now), command: event.command }
    },
  )

  (outcome, entries)
}

test "a live move is replayed step for step" (
  sample: Sample,
  upsets: samples.Upsets,
  is_late: [Bool; 8],
) {
  plan = sample.plan()
  (outcome, entries) = run_typing(plan, Sample { ..sample, upsets }.plan().events, is_late)
  expect samples.run(with_typed(plan, outcome.typed)).1 == entries
}
