// The state that the workers' tasks share. Each part of it has its own module, and this one passes
// each step of the move on to the parts that it changes.
//
// A worker does everything that takes time by waiting here. Once all of them are waiting, the
// timekeeper gives one a turn, or moves the clock on if nobody can act yet. That's why a move of
// hours runs at once, and why its result doesn't depend on how the tasks are scheduled.
import tasks
import ./attendance { Attendance }
import ./custody { Custody }
import ./house { Room }
import ./jobs { Job, Worker }
import ./journal { Entry, Happening, Journal }
import ./ledger { Ledger, respects_fate }
import ./roster { Team }
import ./route { is_in_hand, is_outbound }
import ./spares { Spares }
import ./stalls { Handoff, Stall, Stalls, is_given_up }
import ./tally { Tally }
import ./timeline { end_of_time }
import ./turns { Activity, TaskId, Turns, Wait }
import ./whereabouts { BoxId, Place }

// Unwinds a worker's task when the move is over.
pub data Dismissed {}

const turn_given = tasks.Notify.new()
const crew_waiting = tasks.Notify.new()

pub shared port Site = SiteState {
  now,
  place,
  is_finished,
  snapshot,
  holder,
  all_holders,
  departures,
  time_spent,
  timeouts_so_far,
  take_job,
  can_move,
  set_blocked,
  move,
  cancel,
  stall,
  stall_end,
  leave,
  record,
  take_entries,
  begin_wait,
  is_waiting,
  is_crew_waiting,
  give_turn,
  next_deadline,
  advance,
}

pub type SiteState {
  custody: Custody,
  turns: Turns,
  spares: Spares,
  attendance: Attendance = Attendance.new(),
  stalls: Stalls = Stalls.new(),
  journal: Journal = Journal.new(),
  tally: Tally = Tally.new(),
}
  // The roster's and the ledger's rules hold for the whole move, since neither is swapped for
  // another.
  claim every method {
    @custody.roster.team_sizes == (old self).custody.roster.team_sizes
  }
  claim every method {
    (before, after) = ((old self).custody.ledger, @custody.ledger)
    after.capacity == before.capacity and after.spaces == before.spaces
  }
  claim every method {
    @custody.ledger.boxes.places.size == (old self).custody.ledger.boxes.places.size
  }
  claim every method {
    every box, was in (old self).custody.ledger.boxes.places { respects_fate(was, @place(box)) }
  }

  // The clock never runs backward.
  claim every method { @turns.clock >= (old self).turns.clock }

pub fn SiteState.new(take custody: Custody, workers: [Worker], take spares: Spares) -> SiteState {
  SiteState { custody, turns: Turns.new(workers), spares }
}

// Returns when the activity ends, or when the clock reaches `until`. To resume an earlier wait
// without losing its place in line, pass the time that it began as `since`.
pub fn wait(task: TaskId, activity: Activity, until: Duration? = none, since: Duration? = none) {
  Site.begin_wait(task, activity, until, since)
  if not turn_given.derive(task).wait_until(() => not Site.is_waiting(task)) { fail Dismissed {} }
}

// Returns once every worker is waiting, or false if this task is canceled.
pub fn wait_for_crew() -> Bool {
  crew_waiting.wait_until(() => Site.is_crew_waiting()) and tasks.may_wait()
}

fn SiteState.now(self) -> Duration { @turns.clock }

fn SiteState.place(self, box: BoxId) -> Place { @custody.ledger.place(box) }

fn SiteState.is_finished(self) -> Bool { @custody.ledger.is_finished() }

fn SiteState.snapshot(self) -> Ledger { @custody.ledger }

fn SiteState.holder(self, box: BoxId) -> Team { @custody.holder(box) }

fn SiteState.all_holders(self) -> Map<BoxId, Team> { @custody.holders }

fn SiteState.departures(self) -> Map<Worker, Duration> { @attendance.gone }

fn SiteState.time_spent(self) -> Tally { @tally }

fn SiteState.timeouts_so_far(self) -> Int { @journal.timeout_count }

fn SiteState.take_job(edit self, task: TaskId) -> Job? {
  // It sets nothing stuck. This has to stay, since the claim in `crew.work` only covers `move`.
  claim every box, was in (old @custody.ledger).boxes.places {
    @place(box) == was or not is_given_up(@place(box))
  }

  worker = @turns.worker(task)
  job = try @custody.ready_job(worker.role)
  team = @custody.pick_up(worker, job)
  @record_move(task, team, job.box, job.kind.held)
  @turns.form_team(team, task)
  job
}

fn SiteState.can_move(self, box: BoxId, to: Place) -> Bool { @custody.ledger.can_move(box, to) }

fn SiteState.set_blocked(edit self, box: BoxId, is_blocked: Bool) {
  @custody.set_blocked(box, is_blocked)
}

// Moves a box that the task's team already has.
fn SiteState.move(edit self, task: TaskId, box: BoxId, to: Place) {
  team = @custody.move(box, to, @now())
  @record_move(task, team, box, to)
  if is_in_hand(to) { return }

  @turns.disband(team, task)
  @see_off(team)
}

fn SiteState.record_move(edit self, task: TaskId, team: Team, box: BoxId, to: Place) {
  if not team.has(@turns.worker(task)) { panic("a worker acts for their own team") }
  if not @attendance.is_all_here(team) { panic("a worker who has gone touches no box") }

  @record(:moved(team, box, to))
}

// A worker who has a box goes later, in `see_off`.
fn SiteState.leave(edit self, worker: Worker) {
  // No box is dropped, or changes hands.
  claim identical(@custody.ledger, old @custody.ledger)
    and identical(@custody.holders, old @custody.holders)

  // A worker who hasn't been told before goes now unless they have a box, and nobody else does.
  spec was = old @attendance
  spec goes =
    not was.leaving.has(worker) and not was.gone.has(worker) and not (old @custody).has_box(worker)
  claim every other: Worker {
    @attendance.gone.get(other)
      == if goes and other == worker { some(@now()) } else { was.gone.get(other) }
  }

  if @attendance.tell(worker) and not @custody.has_box(worker) { @send_home(worker) }
}

// The team's box is out of its hands, so any of its members who are leaving go now.
fn SiteState.see_off(edit self, team: Team) {
  if @attendance.leaving.is_empty() { return }

  for worker in team.members() { @send_home(worker) }
}

// Sends an empty-handed worker home, if they've been told to leave.
fn SiteState.send_home(edit self, worker: Worker) {
  if not @attendance.release(worker, @now()) { return }

  @tally.sign_out(worker.role)
  task = @turns.vacate(worker) else return  // A spare has no task, and isn't on the roster.
  @custody.remove_worker(worker)

  // A task that isn't parked yet is just ending a job. `muster` counted a worker for every job, so
  // that leaves enough for the rest without a spare.
  if not @turns.is_parked(task) { return }

  spare = @spares.call_up(worker.role, @attendance) else return
  @turns.assign(task, spare)
  @custody.add_worker(spare)
}

fn SiteState.cancel(edit self, room: Room) {
  // None of the room's boxes is still heading for the truck, and no other box is touched.
  claim every box, was in (old @custody.ledger).boxes.places {
    if room.first <= box < room.end { not is_outbound(@place(box)) } else { @place(box) == was }
  }

  now = @now()
  freed = @custody.cancel(room, (box, place) => @journal.record(now, :recalled(box, place)))
  for team in freed { @see_off(team) }
}

fn SiteState.stall(edit self, stall: Stall) { @stalls.begin(stall, @now()) }

fn SiteState.stall_end(self, handoff: Handoff, box: BoxId) -> Duration { @stalls.end(handoff, box) }

fn SiteState.record(edit self, take happening: Happening) { @journal.record(@now(), happening) }

fn SiteState.take_entries(edit self) -> List<Entry> { @journal.take_entries() }

fn SiteState.begin_wait(
  edit self,
  task: TaskId,
  activity: Activity,
  until: Duration?,
  since: Duration?,
) {
  @turns.begin_wait(task, Wait { activity, since: since else @now(), until })
  if @is_crew_waiting() { crew_waiting.wake_all() }
}

fn SiteState.is_waiting(self, task: TaskId) -> Bool { @turns.is_waiting(task) }

fn SiteState.is_crew_waiting(self) -> Bool { @turns.is_crew_waiting() }

// Wakes the worker who has waited longest of those who can act. Returns false if nobody can.
fn SiteState.give_turn(edit self) -> Bool {
  spec was = old @turns
  claim result == any task in 0..was.waits.size { was.ready_since(task, @custody) < end_of_time }

  task = @turns.give(@custody) else return false
  turn_given.derive(task).wake_all()
  true
}

fn SiteState.next_deadline(self) -> Duration? { @turns.next_deadline() }

fn SiteState.advance(edit self, to: Duration) {
  @tally.add(to - @now(), @custody.ledger, @turns.time_uses())
  @turns.advance(to)
}
