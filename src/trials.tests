import tasks
import ./helpers { one_each, plan_of, run_typing }
import ./samples { Sample }
import ./timeline { end_of_time }

// Types each of these events either in time for its moment, or just too late.
fn check_replay(plan: Plan, events: [Event], is_late: [Bool; 8]) {
  typed = List.filled_by(events.size, at => Event { ..events[at], is_after_crew: is_late[at] })
  (outcome, entries) = run_typing(plan, typed, (_, _) => true)
  expect samples.run(plan.with_typed(outcome.typed)).1 == entries
}

test "a live move is replayed step for step" (
  sample: Sample,
  upsets: samples.Upsets,
  is_late: [Bool; 8],
) {
  check_replay(sample.plan(), Sample { ..sample, upsets }.plan().events, is_late)
}

test "a live move with typed leaves is replayed step for step" (
  sample: Sample,
  leaves: samples.Leaves,
  is_late: [Bool; 8],
) {
  check_replay(sample.plan(), Sample { ..sample, upsets: [] }.plan_with(leaves).events, is_late)
}

fn trials_of(lines: Str, extra_timeouts: Int) -> List<Trial> {
  plan = plan_of(lines)
  run(plan, samples.run(plan).0, extra_timeouts)
}

// Only a second packer gets the attic's box out in time for it to have to come back.
const missed_stall = """
  {one_each}; pack 1m; carry 10s; load 10s; room den a; room attic b
  at 0s stall return forever; at 65s cancel attic
  """

test "a trial that would retry for days is given up, and the others still run" {
  timeout = each("0s", "1s")
  tried = trials_of("{missed_stall}; timeout {timeout}; tries 1000000000000", extra_timeouts: 100)
  expect tried.map(trial => trial.effect is none) == [true, false, false, false, false]
}

test "a trial may use all of its extra timeouts" {
  expect trials_of("{missed_stall}; timeout 1s; tries 100", extra_timeouts: 100)[0].effect
    == Effect { time_saved: -100s, more_stuck: 1 }
}

test "a trial needs no extra timeouts to retry twice as much as the real move" {
  times = "pack 0s; carry 0s; load 0s; timeout 1s; tries 1000"
  tried = trials_of("{one_each}; {times}; room den a b; at 0s stall load 100s", extra_timeouts: 0)
  expect tried.all(trial => trial.effect is not none)
}

test "a signal at any point in the trials leaves none of them" {
  plan = samples.eventful()[1].plan()
  (real, _) = samples.run(plan)
  yield_count = each(0, 1, 10, 100, 300, 500)
  tried = tasks.cancel_when(
    () => run(plan, real),
    () => for _ in 0..yield_count { _ = tasks.yield_now() },
  )

  expect tried == []
}

// Returns the best of one more packer, nine more carriers and one more loader, given their savings.
fn best_of(packer: Duration, team: Duration, loader: Duration) -> Change? {
  savings: List<(Change, Duration)> = [(:packer, packer), (:team(9), team), (:loader, loader)]
  best_change(savings.map(((change, time_saved)) => {
    Trial { change, effect: Effect { time_saved, more_stuck: 0 } }
  }))
}

test best_of {
  0s, 1us, 0s                  => :team(9)
  1us, 9us, 0s                 => :packer
  1us, 10us, 0s                => :team(9)
  0s, 9us, 1us                 => :team(9)
  0s, 8us, 1us                 => :loader
  0s, end_of_time, end_of_time => :loader
}
