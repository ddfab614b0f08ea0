// Tries a finished move again with one change at a time, to find which would help the most.
import ./commands { Event }
import ./plan { Plan }
import ./simulation { Outcome, TooLong }

// These are in the report's order, which also settles ties.
pub table Change | label: Str               | bottleneck: Str {
  packer         | "One more packer"        | "the packers"
  carrier        | "One more carrier"       | "the carriers"
  loader         | "One more loader"        | "the loaders"
  hallway        | "One more hallway space" | "the hallway"
  no_stalls      | "No stalls"              | "stalled handoffs"
}

// How a trial compares with the real move. Either number may be negative.
pub data Effect { time_saved: Duration, more_stuck: Int }

// There's no effect if the trial is too large or too long to run.
pub data Trial { change: Change, effect: Effect? }

// Retries are the only steps that the number of boxes doesn't bound, and a trial may meet a stall
// that the real move missed. This many more take about a third of a second with a small crew.
const spare_timeouts = 1_000_000

// Returns no trials for a move that was halted or took no time, or if this task is canceled.
pub fn run(plan: Plan, real: Outcome, spare: Int = spare_timeouts) -> List<Trial> {
  if real.ending == :halted or real.time == 0s { return [] }

  replay = with_typed(plan, real.typed)
  has_stall = replay.events.any(event => event.command is :stall(_))

  // One more worker can double the number who are retrying at once.
  max_timeouts = 2 * real.timeout_count + spare
  var trials = List<Trial>()
  for change in Change.all {
    if change == :no_stalls and not has_stall { continue }

    outcome = rerun(replay, change, max_timeouts)

    // A trial's plan has no halts, so only a signal can have halted it.
    if outcome?.ending == :halted { return [] }
    trials.push(Trial { change, effect: outcome.map(tried => compare(tried, real)) })
  }

  trials
}

// Returns a plan that repeats a live move step for step. A command that was typed in time for a
// moment went ahead of the plan's own.
fn with_typed(take plan: Plan, typed: [Event]) -> Plan {
  plan.events = (copy typed + plan.events).sorted_by(event => (event.at, event.is_after_crew))
  plan
}

fn rerun(plan: Plan, change: Change, max_timeouts: Int) -> Outcome? {
  simulation.run_at_once(try changed(plan, change), _ => {}, max_timeouts) catch TooLong(_) { none }
}

// Returns the plan with this change and no halts, or none if a number can't go any higher.
fn changed(take plan: Plan, change: Change) -> Plan? {
  plan.events.retain(event => event.command != :halt)
  match change {
    :packer => plan.packers = try plan.packers.checked_add(1)
    :carrier => plan.carriers = try plan.carriers.checked_add(1)
    :loader => plan.loaders = try plan.loaders.checked_add(1)
    :hallway => plan.hallway = try plan.hallway.checked_add(1)
    :no_stalls => plan.events.retain(event => event.command is not :stall(_))
  }

  plan
}

fn compare(tried: Outcome, real: Outcome) -> Effect {
  Effect {
    time_saved: real.time - tried.time,
    more_stuck: tried.stuck_count() - real.stuck_count(),
  }
}

// Returns the change that saves the most time without leaving more boxes stuck, if any saves time.
pub fn best_change(trials: [Trial]) -> Change? {
  var best: Change? = none, most_saved = 0s
  for trial in trials {
    if trial.effect is some(effect) and effect.more_stuck <= 0 and effect.time_saved > most_saved {
      best = trial.change
      most_saved = effect.time_saved
    }
  }

  best
}
