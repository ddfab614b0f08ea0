// Tries a finished move again with one change at a time, to find which would help the most.
import ./commands { Command, Event }
import ./forecast { look_ahead, timeout_allowance }
import ./plan { Plan }
import ./roster { TeamSize }
import ./simulation { Outcome }
import ./stalls { is_given_up }

// Each adds one of its kind, except that `team` adds that many carriers.
pub type Change = packer | carrier | team(TeamSize) | loader | hallway | no_stalls

// How a trial compares with the real move. Either number may be negative.
pub data Effect { time_saved: Duration, more_stuck: Int }

// There's no effect if the trial is too large or too long to run, or is left with too few workers.
pub data Trial { change: Change, effect: Effect? }

// Returns no trials for a move that was halted or took no time, or if this task is canceled.
pub fn run(plan: Plan, real: Outcome, extra_timeouts: Int = timeout_allowance) -> List<Trial> {
  // Trials neither wait for real time nor print.
  claim never uses Clock
  claim never uses Console

  if real.ending != :finished or real.time == 0s { return [] }

  replay = plan.with_typed(real.typed)

  // One more worker or team can double the number who are retrying at once, and a trial may meet a
  // stall that the real move missed.
  max_timeouts = 2 * real.timeout_count + extra_timeouts
  var trials = List<Trial>()
  for change in changes_to_try(replay) {
    var effect: Effect? = none
    if changed(replay, change) is some(tried) {
      match look_ahead(tried, max_timeouts) {
        :ends(outcome) => effect = compare(outcome, real)
        :standstill(_) | :too_long => {}
        :interrupted => return []
      }
    }

    trials.push(Trial { change, effect })
  }

  trials
}

// These are in the report's order, which also settles ties.
fn changes_to_try(plan: Plan) -> List<Change> {
  // One more carrier may have nobody to pair with, so the largest team is tried too, and no other.
  claim every size: TeamSize {
    result.has(:team(size))
      == (size >= 2
        and plan.needs.any(needs => needs.carriers == size)
        and plan.needs.all(needs => needs.carriers <= size))
  }

  var changes: List<Change> = [:packer, :carrier]
  if plan.needs.max_by(needs => needs.carriers) is some(heaviest) and heaviest.carriers >= 2 {
    changes.push(:team(heaviest.carriers))
  }

  changes += [:loader, :hallway]
  if plan.events.any(event => event.command is :stall(_)) { changes.push(:no_stalls) }
  changes
}

// Returns the plan with this change and no halts, or none if a number can't go any higher.
fn changed(plan: Plan, change: Change) -> Plan? {
  spec packers = plan.packers + if change == :packer { 1 } else { 0 }
  spec carriers = plan.carriers + match change {
    :carrier => 1
    :team(size) => size
    else => 0
  }

  spec loaders = plan.loaders + if change == :loader { 1 } else { 0 }
  spec hallway = plan.hallway + if change == :hallway { 1 } else { 0 }
  claim (result is none) == (max(max(packers, carriers), max(loaders, hallway)) > Int.max_value())

  // Nothing else differs, and every other command keeps its time.
  claim if result is some(tried) {
    identical(tried, Plan { ..plan, packers, carriers, loaders, hallway, events: tried.events })
      and tried.events == plan.events.filter(event => {
        event.command is :cancel(_) | :leave(_)
          or (event.command is :stall(_) and change != :no_stalls)
      })
  }

  var tried = plan
  tried.events.retain(event => is_kept(event.command, change))
  match change {
    :packer => tried.packers = try plan.packers.checked_add(1)
    :carrier => tried.carriers = try plan.carriers.checked_add(1)
    :team(size) => tried.carriers = try plan.carriers.checked_add(size)
    :loader => tried.loaders = try plan.loaders.checked_add(1)
    :hallway => tried.hallway = try plan.hallway.checked_add(1)
    :no_stalls => {}
  }

  tried
}

table is_kept(command: Command, change: Change) -> Bool {
  :halt     | _          => false
  :stall(_) | :no_stalls => false
  _         | _          => true
}

fn compare(tried: Outcome, real: Outcome) -> Effect {
  claim if real.time >= 0s and tried.time >= 0s {
    result.time_saved.micros() == real.time.micros() - tried.time.micros()
  }

  claim result.more_stuck
    == tried.ledger.boxes.places.count(is_given_up) - real.ledger.boxes.places.count(is_given_up)

  Effect {
    time_saved: real.time - tried.time,
    more_stuck: tried.stuck_count() - real.stuck_count(),
  }
}

// The microseconds that a trial saves, if it could be run and leaves no more boxes stuck.
spec fn safe_saving(trial: Trial) -> Int {
  if trial.effect is some(effect) and effect.more_stuck <= 0 {
    effect.time_saved.micros()
  } else {
    0
  }
}

// Compares the savings exactly, with a team's divided by its size.
spec fn saves_more(a: Trial, b: Trial) -> Bool {
  safe_saving(a) * (if b.change is :team(size) { size } else { 1 })
    > safe_saving(b) * (if a.change is :team(size) { size } else { 1 })
}

// Returns the change that saves the most time without leaving more boxes stuck, if any saves time.
// A team's saving counts per carrier.
pub fn best_change(trials: [Trial]) -> Change? {
  // A chief is never sent after a change that wasn't run, saves no time or gets more boxes stuck.
  claim if result is some(change) {
    any trial in trials {
      trial.change == change
        and trial.effect is some(effect)
        and effect.time_saved > 0s
        and effect.more_stuck <= 0
    }
  }

  // No other change would save more, and any that saves as much comes later.
  claim if result is some(change) {
    any at, chosen in trials {
      chosen.change == change
        and every trial in trials { not saves_more(trial, chosen) }
        and every earlier in 0..at { saves_more(chosen, trials[earlier]) }
    }
  } else {
    every trial in trials { safe_saving(trial) <= 0 }
  }

  var best: Change? = none, best_saved: i128 = 0, best_size: TeamSize = 1
  for index, trial in trials {
    invariant if best is some(change) {
      best_saved > 0 and best_size == change.size() and any at in 0..index {
        trials[at].change == change
          and safe_saving(trials[at]) == best_saved
          and every other in 0..index { not saves_more(trials[other], trials[at]) }
          and every earlier in 0..at { saves_more(trials[at], trials[earlier]) }
      }
    } else {
      best_saved == 0 and every other in 0..index { safe_saving(trials[other]) <= 0 }
    }

    effect = trial.effect else continue
    (saved, size) = (i128(effect.time_saved.micros()), trial.change.size())
    if effect.more_stuck <= 0 and saved * best_size > best_saved * size {
      best = trial.change
      best_saved = saved
      best_size = size
    }
  }

  best
}

// What a change's saving is divided by.
fn Change.size(self) -> TeamSize {
  if self is :team(size) { size } else { 1 }
}
