// Runs a move: a task for each worker, and a timekeeper beside them.
import tasks
import ./commands { Command, Event }
import ./crew
import ./custody { Custody }
import ./jobs { Role, Worker }
import ./journal { Entry }
import ./ledger { Ledger }
import ./plan { Plan }
import ./roster { Team }
import ./route { is_stuck }
import ./shortage { is_short }
import ./site { Dismissed, Site, SiteState }
import ./spares { muster }
import ./stalls { is_given_up }
import ./tally { Tally }
import ./timeline { end_of_time }
import ./whereabouts { BoxId }

pub type Ending =
  | finished
  | halted
  | short_of(Role)  // halted at a standstill, since too many of these have left

pub data Outcome {
  ending: Ending,
  time: Duration,
  ledger: Ledger,
  holders: Map<BoxId, Team>,          // who has each box that's in hand
  departures: Map<Worker, Duration>,  // in order of time
  tally: Tally,
  timeout_count: Int,
  typed: List<Event>,  // the commands that took effect and weren't in the plan
} where ending != :finished or ledger.is_finished()

pub fn Outcome.stuck_count(self) -> Int {
  claim result == @ledger.boxes.places.count(is_given_up)

  @ledger.boxes.places.count(is_stuck)
}

// The move would outlast the simulated clock, which runs for about 36,000 years, or more tries
// timed out than `max_timeouts`.
pub data TooLong {}

// Passes each entry to `log` as it happens. If this task is canceled, the move is halted.
//
// Before the clock moves on, `pass_time` gets its time and the next one. It may take real time, and
// may return an event between the two, at which the clock then stops instead. That event is
// dropped unless `accepts` agrees, given the events that it accepted before.
pub fn run(
  plan: Plan,
  log: fn(Entry),
  pass_time: fn(Duration, Duration) -> Event?,
  accepts: fn([Event], Event) -> Bool,
  max_timeouts: Int? = none,
) -> Outcome {
  (workers, spares) = muster(plan)
  ledger = Ledger.new(plan.needs.map(needs => needs.space), plan.hallway)
  custody = Custody.new(ledger, workers, plan.needs.map(needs => needs.carriers))
  with Site = SiteState.new(custody, workers, spares) {
    var typed = List<Event>()
    ending = tasks.cancel_when(
      () => keep_time(plan, edit typed, log, pass_time, accepts, max_timeouts),
      () => tasks.each_index(workers.size, task => crew.work(task, plan)) catch Dismissed(_) {},
    )

    // A worker who was given a turn just before a signal still takes it, so the halt is only
    // recorded once the whole crew has stopped.
    if ending != :finished { Site.record(:received(:halt)) }
    for entry in Site.take_entries() { log(entry) }
    Outcome {
      ending,
      time: Site.now(),
      ledger: Site.snapshot(),
      holders: Site.all_holders(),
      departures: Site.departures(),
      tally: Site.time_spent(),
      timeout_count: Site.timeouts_so_far(),
      typed,
    }
  }
}

// Runs the move without waiting for real time to pass.
pub fn run_at_once(plan: Plan, log: fn(Entry), max_timeouts: Int? = none) -> Outcome {
  // Neither the real time nor chance has any say in the move.
  claim never uses Clock except [log]
  claim never uses Random except [log]

  run(plan, log, (_, _) => none, (_, _) => true, max_timeouts)
}

// Adds each event that `pass_time` returns to `typed`, if it's accepted.
fn keep_time(
  plan: Plan,
  edit typed: List<Event>,
  log: fn(Entry),
  pass_time: fn(Duration, Duration) -> Event?,
  accepts: fn([Event], Event) -> Bool,
  max_timeouts: Int?,
) -> Ending {
  var upcoming = plan.events[..]
  while site.wait_for_crew() {
    for entry in Site.take_entries() { log(entry) }
    if Site.is_finished() { return :finished }
    if max_timeouts is some(most) and Site.timeouts_so_far() > most { fail TooLong {} }

    if upcoming.first() is some(event) and event.at <= Site.now() {
      if event.is_after_crew and Site.give_turn() { continue }
      upcoming = upcoming[1..]
      if obey(event.command) is some(ending) { return ending }
    } else if not Site.give_turn() {
      next = next_time(upcoming) else return :short_of(short_role(plan))
      event = advance_clock(next, pass_time) else continue
      if not accepts(typed, event) { continue }

      typed.push(event)
      if obey(event.command) is some(ending) { return ending }
    }
  }

  :halted
}

// Moves the clock on to `next`, unless a command is typed first. Then it stops there, and returns
// it.
fn advance_clock(next: Duration, pass_time: fn(Duration, Duration) -> Event?) -> Event? {
  now = Site.now()
  typed = pass_time(now, next)
  Site.advance(typed?.at else next)
  typed.map(event => Event { ..event, is_after_crew: event.at == now })
}

// Returns how the move ends, if this command ends it.
fn obey(command: Command) -> Ending? {
  if command != :halt { Site.record(:received(command)) }
  match command {
    :cancel(room) => Site.cancel(room)
    :stall(stall) => Site.stall(stall)
    :leave(worker) => Site.leave(worker)
    :halt => return :halted
  }

  none
}

// Returns the next time at which anything can happen, or none at a standstill.
fn next_time(upcoming: [Event]) -> Duration? {
  (deadline, event_time) = (Site.next_deadline(), upcoming.first()?.at)
  next = min(try (deadline else event_time), event_time else end_of_time)
  if next >= end_of_time { fail TooLong {} }
  next
}

// Returns a role that has a box waiting, and too few workers left for it. Nothing else may bring
// the crew to a standstill.
fn short_role(plan: Plan) -> Role {
  (ledger, gone) = (Site.snapshot(), Site.departures())
  Role.all.first_where(role => is_short(role, plan, ledger.boxes.places, gone))
    else panic("the crew is jammed")
}
