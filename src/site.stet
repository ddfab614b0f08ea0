// The state that the workers' tasks share: the ledger, the simulated clock and who's waiting.
//
// A worker does everything that takes time by waiting here. Once all of them are waiting, the
// timekeeper gives one a turn, or moves the clock on if nobody can act yet. That's why a move of
// hours runs at once, and why its result doesn't depend on how the tasks are scheduled.
import tasks
import ./attendance { Attendance }
import ./custody { Custody }
import ./house { Room }
import ./jobs { Job, Member, Role, Worker }
import ./journal { Entry, Happening }
import ./ledger { Ledger, respects_fate }
import ./roster { Team }
import ./route { is_in_hand, is_outbound }
import ./stalls { Handoff, Stall, Stalls, is_given_up }
import ./tally { Tally, Use }
import ./timeline { end_of_time }
import ./whereabouts { BoxId, Place }

// What a worker is doing while it waits, which decides what can end the wait early.
pub type Activity =
  | idle                      // until there's a job
  | working(BoxId, Place)     // until the box is no longer in that place
  | stalled(BoxId, Place)     // likewise
  | waiting_for_space(BoxId)  // until the box can be staged, or is no longer being packed
  | turning_back(BoxId)       // until the hallway has space for the box
  | helping(leader: Size)     // a team-mate, whose task acts for both until the box is put down
  | gone                      // home, for good

table use_of(activity: Activity) -> Use {
  :idle or :gone                     => :idle
  :working(_, _) or :turning_back(_) => :working
  :helping(_)                        => :working
  :stalled(_, _)                     => :stalled
  :waiting_for_space(_)              => :blocked
}

data Wait { activity: Activity, since: Duration, until: Duration? }

// Unwinds a worker's task when the move is over.
pub data Dismissed {}

const role_count = Role.all.size
const turn_given = tasks.Notify.new()
const crew_waiting = tasks.Notify.new()

pub shared port Site = SiteState {
  now,
  worker,
  place,
  is_finished,
  snapshot,
  holder,
  all_holders,
  departures,
  time_spent,
  timeouts_so_far,
  take_job,
  can_move,
  set_blocked,
  move,
  cancel,
  stall,
  stall_end,
  leave,
  record,
  take_entries,
  begin_wait,
  is_waiting,
  is_crew_waiting,
  give_turn,
  next_deadline,
  advance,
}

pub type SiteState {
  custody: Custody,
  crew: List<Worker>,
  attendance: Attendance = Attendance.new(),
  stalls: Stalls = Stalls.new(),
  entries: List<Entry> = [],  // those that nobody has taken yet
  tally: Tally = Tally.new(),
  timeout_count: Int = 0,
  clock: Duration = 0s,
  waits: List<Wait?>,  // by the worker's id
  ranks: List<Size>,   // for ties: the worker's own rank, or the lowest in the team that they lead
  active_count: Size,  // how many of those are none
}
  claim @waits.size == @crew.size and @ranks.size == @crew.size
  // The roster's and the ledger's rules hold for the whole move, since neither is swapped for
  // another.
  claim every method {
    @custody.roster.team_sizes == (old self).custody.roster.team_sizes
  }
  claim every method {
    (before, after) = ((old self).custody.ledger, @custody.ledger)
    after.capacity == before.capacity and after.spaces == before.spaces
  }
  claim every method {
    @custody.ledger.boxes.places.size == (old self).custody.ledger.boxes.places.size
  }
  claim every method {
    every box, was in (old self).custody.ledger.boxes.places { respects_fate(was, @place(box)) }
  }

  // The clock never runs backward.
  claim every method { @clock >= (old self).clock }

// Puts packers, then carriers, then loaders, each by number. It's one number since every turn
// compares ranks, and a worker who gets a task has no more than 2^49 others ahead of them.
fn rank(worker: Worker) -> Size { Int(worker.role) * (1 << 50) + worker.number }

pub fn SiteState.new(take custody: Custody, take crew: List<Worker>) -> SiteState {
  size = crew.size
  ranks = crew.map(rank)
  SiteState { custody, crew, ranks, waits: List<Wait?>.filled(size, none), active_count: size }
}

// Returns when the activity ends, or when the clock reaches `until`. To resume an earlier wait
// without losing its place in line, pass the time that it began as `since`.
pub fn wait(worker: Worker, activity: Activity, until: Duration? = none, since: Duration? = none) {
  Site.begin_wait(worker, activity, until, since)
  if not turn_given.derive(worker.id).wait_until(() => not Site.is_waiting(worker)) {
    fail Dismissed {}
  }
}

// Returns once every worker is waiting, or false if this task is canceled.
pub fn wait_for_crew() -> Bool {
  crew_waiting.wait_until(() => Site.is_crew_waiting()) and tasks.may_wait()
}

fn SiteState.now(self) -> Duration { @clock }

fn SiteState.worker(self, id: Size) -> Worker { @crew[id] }

fn SiteState.place(self, box: BoxId) -> Place { @custody.ledger.place(box) }

fn SiteState.is_finished(self) -> Bool { @custody.ledger.is_finished() }

fn SiteState.snapshot(self) -> Ledger { @custody.ledger }

fn SiteState.holder(self, box: BoxId) -> Team { @custody.holder(box) }

fn SiteState.all_holders(self) -> Map<BoxId, Team> { @custody.holders }

fn SiteState.departures(self) -> Map<Member, Duration> { @attendance.gone }

fn SiteState.time_spent(self) -> Tally { @tally }

fn SiteState.timeouts_so_far(self) -> Int { @timeout_count }

fn SiteState.take_job(edit self, worker: Worker) -> Job? {
  // It sets nothing stuck. This has to stay, since the claim in `crew.work` only covers `move`.
  claim every box, was in (old @custody.ledger).boxes.places {
    @place(box) == was or not is_given_up(@place(box))
  }

  job = try @custody.ready_job(worker.role)
  team = @custody.pick_up(worker, job)
  @record_move(worker, team, job.box, job.kind.held)
  @set_leader(team, worker, is_together: true)
  job
}

fn SiteState.can_move(self, box: BoxId, to: Place) -> Bool { @custody.ledger.can_move(box, to) }

fn SiteState.set_blocked(edit self, box: BoxId, is_blocked: Bool) {
  @custody.set_blocked(box, is_blocked)
}

// Moves a box that the worker's team already has.
fn SiteState.move(edit self, worker: Worker, box: BoxId, to: Place) {
  team = @custody.move(box, to, @clock)
  @record_move(worker, team, box, to)
  if is_in_hand(to) { return }

  @set_leader(team, worker, is_together: false)
  @see_off(team)
}

fn SiteState.record_move(edit self, worker: Worker, team: Team, box: BoxId, to: Place) {
  if not team.has(worker) { panic("a worker acts for their own team") }
  if not @attendance.gone.is_empty() and team.members().any(each => @has_gone(each)) {
    panic("a worker who has gone touches no box")
  }

  @record(:moved(team, box, to))
}

// The team's box is out of its hands, so any of its members who are leaving go now.
fn SiteState.see_off(edit self, team: Team) {
  if @attendance.leaving.is_empty() { return }

  for worker in team.members() { @release(worker.member()) }
}

// `crew_size` is the plan's, for that role.
fn SiteState.leave(edit self, member: Member, crew_size: Int) {
  // No box is dropped, or changes hands.
  claim identical(@custody.ledger, old @custody.ledger)
    and identical(@custody.holders, old @custody.holders)

  // A worker who hasn't been told before goes now unless they have a box, and nobody else does.
  spec was = old @attendance
  spec goes =
    not was.leaving.has(member) and not was.gone.has(member) and not (old @custody).has_box(member)
  claim every other: Member {
    @attendance.gone.get(other)
      == if goes and other == member { some(@clock) } else { was.gone.get(other) }
  }

  if not @attendance.tell(member) or @custody.has_box(member) { return }

  @release(member)
  id = @crew.find_where(worker => worker.member() == member) else return
  if @activity(id) == :gone { @bring_in_spare(id, crew_size) }
}

// Gives the task of a worker who has gone to the first spare who's still here, if there is one.
fn SiteState.bring_in_spare(edit self, id: Size, crew_size: Int) {
  role = @crew[id].role
  last = @crew.filter(worker => worker.role == role).map(worker => worker.number).max() else never
  for passed in last..crew_size {
    spare = Worker { id, role, number: passed + 1 }
    if @has_gone(spare) { continue }

    @crew[id] = spare
    @ranks[id] = rank(spare)
    @waits[id] = Wait { activity: :idle, since: 0s, until: none }
    @custody.add_worker(spare)
    return
  }
}

fn SiteState.has_gone(self, worker: Worker) -> Bool {
  not @attendance.gone.is_empty() and @attendance.gone.has(worker.member())
}

// Sends an empty-handed worker home, if they're leaving. A task that isn't idle yet finds out in
// `begin_wait`.
fn SiteState.release(edit self, member: Member) {
  if not @attendance.release(member, @clock) { return }

  @tally.sign_out(member.role)
  worker = @crew.first_where(worker => worker.member() == member) else return
  @custody.remove_worker(worker)
  if edit @waits[worker.id] is some(wait) and wait.activity == :idle { wait.activity = :gone }
}

// Has the leader's task act for the whole team, or else leaves the others idle from now on.
fn SiteState.set_leader(edit self, team: Team, leader: Worker, is_together: Bool) {
  if team.others.is_empty() { return }

  @ranks[leader.id] = rank(if is_together { team.first } else { leader })
  activity: Activity = if is_together { :helping(leader.id) } else { :idle }
  for member in team.members() {
    if member != leader {
      @waits[member.id] = Wait { activity, since: @clock, until: none }
    }
  }
}

fn SiteState.cancel(edit self, room: Room) {
  // None of the room's boxes is still heading for the truck, and no other box is touched.
  claim every box, was in (old @custody.ledger).boxes.places {
    if room.first <= box < room.end { not is_outbound(@place(box)) } else { @place(box) == was }
  }

  recall = @custody.cancel(room)
  for box in recall.boxes { @record(:recalled(box, @place(box))) }
  for team in recall.freed { @see_off(team) }
}

fn SiteState.stall(edit self, stall: Stall) { @stalls.begin(stall, @clock) }

fn SiteState.stall_end(self, handoff: Handoff, box: BoxId) -> Duration { @stalls.end(handoff, box) }

fn SiteState.record(edit self, take happening: Happening) {
  if happening is :timed_out(_, _, _, _) { @timeout_count += 1 }
  @entries.push(Entry { at: @clock, happening })
}

fn SiteState.take_entries(edit self) -> List<Entry> { replace(edit @entries, []) }

fn SiteState.begin_wait(
  edit self,
  worker: Worker,
  activity: Activity,
  until: Duration?,
  since: Duration?,
) {
  doing: Activity = if @has_gone(worker) { :gone } else { activity }
  @waits[worker.id] = Wait { activity: doing, since: since else @clock, until }
  @active_count -= 1
  if @active_count == 0 { crew_waiting.wake_all() }
}

fn SiteState.is_waiting(self, worker: Worker) -> Bool { @waits[worker.id] is not none }

fn SiteState.is_crew_waiting(self) -> Bool { @active_count == 0 }

spec fn SiteState.can_act(self, role: Role, wait: Wait) -> Bool {
  places = @custody.ledger.boxes.places
  (wait.until is some(until) and until <= @clock) or match wait.activity {
    :idle => @custody.has_ready_job(role)
    :working(box, held) | :stalled(box, held) => places.get(box) != held
    :waiting_for_space(box) =>
      places.get(box) != :packing or @custody.ledger.has_space(box, :staged)
    :turning_back(box) => box < places.size and @custody.ledger.can_move(box, :returning)
    :helping(_) | :gone => false
  }
}

fn SiteState.is_over(self, worker: Worker, wait: Wait, has_job: [Bool; role_count]) -> Bool {
  proved require has_job[Int(worker.role)] == @custody.has_ready_job(worker.role)
  claim result == @can_act(worker.role, wait)

  if wait.until is some(until) and until <= @clock { return true }

  match wait.activity {
    :idle => has_job[Int(worker.role)]
    :working(box, held) | :stalled(box, held) => @place(box) != held
    :waiting_for_space(box) => @place(box) != :packing or @custody.ledger.has_space(box, :staged)
    :turning_back(box) => @custody.ledger.can_move(box, :returning)
    :helping(_) | :gone => false
  }
}

// When this worker's wait began, if they can act now. Otherwise it's the end of time.
spec fn SiteState.ready_since(self, id: Int) -> Duration {
  if 0 <= id < @waits.size and @waits[id] is some(wait) and @can_act(@crew[id].role, wait) {
    wait.since
  } else {
    end_of_time
  }
}

// Wakes the worker who has waited longest of those who can act. Returns false if nobody can.
fn SiteState.give_turn(edit self) -> Bool {
  // Nobody who can act is passed over for a worker who began to wait later, or who began at the
  // same time and ranks behind them.
  claim every id in 0..@waits.size {
    if (old self).waits[id] is not none and @waits[id] is none {
      (old self).ready_since(id) < end_of_time and every other in 0..@waits.size {
        ((old self).ready_since(id), @ranks[id]) <= ((old self).ready_since(other), @ranks[other])
      }
    }
  }

  claim result
    == any id in 0..@waits.size { (old self).waits[id] is not none and @waits[id] is none }
  claim result or every id in 0..@waits.size { (old self).ready_since(id) == end_of_time }

  // This is worked out once, and not for each of a large crew.
  has_job = [@custody.has_job(:packer), @custody.has_job(:carrier), @custody.has_job(:loader)]
  var chosen: Size? = none, chosen_since = end_of_time, chosen_rank: Size = 0
  for id, slot in @waits {
    invariant every other in 0..id {
      (chosen_since, chosen_rank) <= (@ready_since(other), @ranks[other])
    }

    invariant if chosen is some(best) {
      best < id
        and (chosen_since, chosen_rank) == (@ready_since(best), @ranks[best])
        and chosen_since < end_of_time
    } else {
      chosen_since == end_of_time and chosen_rank == 0
    }

    wait = slot else continue
    is_ahead =
      wait.since < chosen_since or (wait.since == chosen_since and @ranks[id] < chosen_rank)
    if is_ahead and @is_over(@crew[id], wait, has_job) {
      chosen = id
      chosen_since = wait.since
      chosen_rank = @ranks[id]
    }
  }

  id = chosen else return false
  @waits[id] = none
  @active_count += 1
  turn_given.derive(id).wake_all()
  true
}

fn SiteState.next_deadline(self) -> Duration? { @waits.filter_map(wait => wait?.until).min() }

fn SiteState.advance(edit self, to: Duration) {
  require @clock <= to

  workers = @crew.map(worker => {
    activity = @activity(worker.id)
    (worker.role, use_of(if activity is :helping(leader) { @activity(leader) } else { activity }))
  })

  @tally.add(to - @clock, @custody.ledger, workers)
  @clock = to
}

fn SiteState.activity(self, id: Size) -> Activity {
  @waits[id]?.activity else panic("time only passes while the whole crew is waiting")
}
