import tasks
import ./journal { Entry }
import ./plan as plans
import ./samples { Sample }
import ./timeline { end_of_time }

// Runs a plan while these events are typed, each either in time for its moment or just too late.
fn run_typing(plan: Plan, events: [Event], is_late: [Bool; 8]) -> (Outcome, List<Entry>) {
  var entries = List<Entry>(), count = 0
  outcome = simulation.run(
    plan,
    entry => entries.push(entry),
    (now, next) => {
      event = try events.get(count)
      if event.at > next or (event.at == next and is_late[count]) { return none }
      count += 1
      Event { at: max(event.at, now), command: event.command }
    },
    (_, _) => true,
  )

  (outcome, entries)
}

test "a live move is replayed step for step" (
  sample: Sample,
  upsets: samples.Upsets,
  is_late: [Bool; 8],
) {
  plan = sample.plan()
  (outcome, entries) = run_typing(plan, Sample { ..sample, upsets }.plan().events, is_late)
  expect samples.run(plan.with_typed(outcome.typed)).1 == entries
}

test "so is one with typed leaves" (sample: Sample, leaves: samples.Leaves, is_late: [Bool; 8]) {
  plan = sample.plan()
  events = Sample { ..sample, upsets: [] }.plan_with(leaves).events
  (outcome, entries) = run_typing(plan, events, is_late)
  expect samples.run(plan.with_typed(outcome.typed)).1 == entries
}

// Tries a plan whose lines are separated by semicolons.
fn trials_of(lines: Str, extra_timeouts: Int) -> List<Trial> {
  plan = plans.parse(lines.replace(";", "\n"))
  run(plan, samples.run(plan).0, extra_timeouts)
}

const one_each = "packers 1; carriers 1; loaders 1; hallway 1"

// Only a second packer gets the attic's box out in time for it to have to come back.
const missed_stall = """
  {one_each}; pack 1m; carry 10s; load 10s; room den a; room attic b
  at 0s stall return forever; at 65s cancel attic
  """

test "a trial that would retry for days is given up, and the others still run" {
  timeout = each("0s", "1s")
  tried = trials_of("{missed_stall}; timeout {timeout}; tries 1000000000000", extra_timeouts: 100)
  expect tried.map(trial => trial.effect is none) == [true, false, false, false, false]
}

test "a trial may use all of its extra timeouts" {
  expect trials_of("{missed_stall}; timeout 1s; tries 100", extra_timeouts: 100)[0].effect
    == Effect { time_saved: -100s, more_stuck: 1 }
}

test "a trial needs no extra timeouts to retry twice as much as the real move" {
  times = "pack 0s; carry 0s; load 0s; timeout 1s; tries 1000"
  tried = trials_of("{one_each}; {times}; room den a b; at 0s stall load 100s", extra_timeouts: 0)
  expect tried.all(trial => trial.effect is not none)
}

test "a signal at any point in the trials leaves none of them" {
  plan = samples.eventful()[1].plan()
  (real, _) = samples.run(plan)
  yield_count = each(0, 1, 10, 100, 300, 500)
  tried = tasks.cancel_when(
    () => run(plan, real),
    () => for _ in 0..yield_count { _ = tasks.yield_now() },
  )

  expect tried == []
}

// Returns the best of one more packer, nine more carriers and one more loader, given their savings.
fn best_of(packer: Duration, team: Duration, loader: Duration) -> Change? {
  savings: List<(Change, Duration)> = [(:packer, packer), (:team(9), team), (:loader, loader)]
  best_change(savings.map(((change, time_saved)) => {
    Trial { change, effect: Effect { time_saved, more_stuck: 0 } }
  }))
}

test best_of {
  0s, 1us, 0s                  => :team(9)
  1us, 9us, 0s                 => :packer
  1us, 10us, 0s                => :team(9)
  0s, 9us, 1us                 => :team(9)
  0s, 8us, 1us                 => :loader
  0s, end_of_time, end_of_time => :loader
}
