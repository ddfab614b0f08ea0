// The state that the workers' tasks share: the ledger, the simulated clock and who's waiting.
//
// A worker does everything that takes time by waiting here. Once all of them are waiting, the
// timekeeper gives one a turn, or moves the clock on if nobody can act yet. That's why a move of
// hours runs at once, and why its result doesn't depend on how the tasks are scheduled.
import tasks
import ./attendance { Attendance }
import ./house { Room }
import ./jobs { Job, Member, Role, Worker }
import ./journal { Entry, Happening }
import ./ledger { Ledger, respects_fate }
import ./roster { Roster, Team, TeamSize, free_carriers_are_enough }
import ./route { is_carried, is_in_hand, is_outbound }
import ./stalls { Handoff, Stall, Stalls, is_given_up }
import ./tally { Tally, Use }
import ./timeline { end_of_time }
import ./whereabouts { BoxId, Place }

// What a worker is doing while it waits, which decides what can end the wait early.
pub type Activity =
  | idle                      // until there's a job
  | working(BoxId, Place)     // until the box is no longer in that place
  | stalled(BoxId, Place)     // likewise
  | waiting_for_space(BoxId)  // until the box can be staged, or is no longer being packed
  | turning_back(BoxId)       // until the hallway has space for the box
  | helping(leader: Size)     // a team-mate, whose task acts for both until the box is put down
  | gone                      // home, for good

table use_of(activity: Activity) -> Use {
  :idle or :gone                     => :idle
  :working(_, _) or :turning_back(_) => :working
  :helping(_)                        => :working
  :stalled(_, _)                     => :stalled
  :waiting_for_space(_)              => :blocked
}

data Wait { activity: Activity, since: Duration, until: Duration? }

// Unwinds a worker's task when the move is over.
pub data Dismissed {}

const role_count = Role.all.size
const turn_given = tasks.Notify.new()
const crew_waiting = tasks.Notify.new()

pub shared port Site = SiteState {
  now,
  worker,
  place,
  is_finished,
  snapshot,
  holder,
  all_holders,
  departures,
  time_spent,
  timeouts_so_far,
  take_job,
  can_move,
  set_blocked,
  move,
  cancel,
  stall,
  stall_end,
  leave,
  record,
  take_entries,
  begin_wait,
  is_waiting,
  is_crew_waiting,
  give_turn,
  next_deadline,
  advance,
}

pub type SiteState {
  ledger: Ledger,
  crew: List<Worker>,
  roster: Roster,
  holders: Map<BoxId, Team> = Map(),  // who has each box that's in hand
  attendance: Attendance = Attendance.new(),
  stalls: Stalls = Stalls.new(),
  entries: List<Entry> = [],  // those that nobody has taken yet
  tally: Tally = Tally.new(),
  timeout_count: Int = 0,
  clock: Duration = 0s,
  waits: List<Wait?>,  // by the worker's id
  ranks: List<Size>,   // for ties: the worker's own rank, or the lowest in the team that they lead
  active_count: Size,  // how many of those are none
}
  claim @waits.size == @crew.size and @ranks.size == @crew.size
  // A box that's being carried has exactly the carriers that it needs, and any other box has none.
  claim @roster.team_sizes.size == @ledger.spaces.size
  claim every box, place in @ledger.boxes.places {
    @roster.carrying(box) == if is_carried(place) { @roster.team_sizes[box] } else { 0 }
  }
  claim every method { @roster.team_sizes == (old self).roster.team_sizes }
  // The ledger's rules hold for the whole move, since nothing here swaps it for another.
  claim every method {
    @ledger.capacity == (old self).ledger.capacity and @ledger.spaces == (old self).ledger.spaces
  }
  claim every method {
    @ledger.boxes.places.size == (old self).ledger.boxes.places.size
  }
  claim every method {
    every box, was in (old self).ledger.boxes.places { respects_fate(was, @ledger.place(box)) }
  }

  // The clock never runs backward.
  claim every method { @clock >= (old self).clock }

// Puts packers, then carriers, then loaders, each by number. It's one number since every turn
// compares ranks, and a worker who gets a task has no more than 2^49 others ahead of them.
fn rank(worker: Worker) -> Size { Int(worker.role) * (1 << 50) + worker.number }

pub fn SiteState.new(
  take ledger: Ledger,
  take crew: List<Worker>,
  team_sizes: [TeamSize],
) -> SiteState {
  proved require team_sizes.size == ledger.spaces.size
  proved require every place in ledger.boxes.places { place == :unpacked }

  size = crew.size
  roster = Roster.new(crew.filter(worker => worker.role == :carrier), team_sizes)
  ranks = crew.map(rank)
  SiteState {
    ledger,
    crew,
    roster,
    ranks,
    waits: List<Wait?>.filled(size, none),
    active_count: size,
  }
}

// Returns when the activity ends, or when the clock reaches `until`. To resume an earlier wait
// without losing its place in line, pass the time that it began as `since`.
pub fn wait(worker: Worker, activity: Activity, until: Duration? = none, since: Duration? = none) {
  Site.begin_wait(worker, activity, until, since)
  if not turn_given.derive(worker.id).wait_until(() => not Site.is_waiting(worker)) {
    fail Dismissed {}
  }
}

// Returns once every worker is waiting, or false if this task is canceled.
pub fn wait_for_crew() -> Bool {
  crew_waiting.wait_until(() => Site.is_crew_waiting()) and tasks.may_wait()
}

fn SiteState.now(self) -> Duration { @clock }

fn SiteState.worker(self, id: Size) -> Worker { @crew[id] }

fn SiteState.place(self, box: BoxId) -> Place { @ledger.place(box) }

fn SiteState.is_finished(self) -> Bool { @ledger.is_finished() }

fn SiteState.snapshot(self) -> Ledger { @ledger }

fn SiteState.holder(self, box: BoxId) -> Team {
  @holders.get(box) else panic("somebody picked the box up")
}

fn SiteState.all_holders(self) -> Map<BoxId, Team> { @holders }

fn SiteState.departures(self) -> Map<Member, Duration> { @attendance.gone }

fn SiteState.time_spent(self) -> Tally { @tally }

fn SiteState.timeouts_so_far(self) -> Int { @timeout_count }

// While the carriers' next job waits for its team, they take no other.
fn SiteState.ready_job(self, role: Role) -> Job? {
  // Waiting for a team can't jam the crew, since the wait is over once no box is being carried,
  // unless too many carriers have gone.
  claim if not @ledger.boxes.places.any(is_carried) and result != jobs.next_job(@ledger, role) {
    role == :carrier
      and @roster.gone_count > 0
      and jobs.next_job(@ledger, role) is some(next)
      and @roster.team_sizes[next.box] > @roster.carriers.size
  }

  job = try jobs.next_job(@ledger, role)
  prove if not @ledger.boxes.places.any(is_carried) and not @roster.can_pick_up(job.box) {
    @roster.gone_count > 0 and @roster.team_sizes[job.box] > @roster.carriers.size
  } by {
    free_carriers_are_enough(@roster, job.box)
  }

  if role != :carrier or @roster.can_pick_up(job.box) { job } else { none }
}

fn SiteState.has_job(self, role: Role) -> Bool { @ready_job(role) is not none }

fn SiteState.take_job(edit self, worker: Worker) -> Job? {
  // It sets nothing stuck. The owner allows its exception in `crew.work` only while this stays.
  claim every box, was in (old @ledger).boxes.places {
    @place(box) == was or not is_given_up(@place(box))
  }

  job = try @ready_job(worker.role)
  @move(worker, job.box, job.kind.held)
  job
}

fn SiteState.can_move(self, box: BoxId, to: Place) -> Bool { @ledger.can_move(box, to) }

fn SiteState.set_blocked(edit self, box: BoxId, is_blocked: Bool) {
  @ledger.set_blocked(box, is_blocked)
}

fn SiteState.move(edit self, worker: Worker, box: BoxId, to: Place) {
  from = @place(box)
  if not @ledger.move(box, to) { panic("a worker only makes a move that's allowed") }
  if is_carried(to) and not is_carried(from) { @roster.pick_up(box) }
  team = if is_carried(from) or is_carried(to) { @roster.team(box) } else { Team { first: worker } }
  if is_carried(from) and not is_carried(to) { @roster.put_down(box, @clock) }

  if team.first != worker and not team.others.has(worker) {
    panic("a worker acts for their own team")
  }

  if not @attendance.gone.is_empty() and team.members().any(each => @has_gone(each)) {
    panic("a worker who has gone touches no box")
  }

  if not team.others.is_empty() { @set_leader(team, worker, is_together: is_carried(to)) }
  if is_in_hand(to) { @holders[box] = team } else { @let_go(box) }
  @record(:moved(team, box, to))
}

// The box is out of its holders' hands, so any of them who are leaving go now.
fn SiteState.let_go(edit self, box: BoxId) {
  team = @holders.swap_remove(box) else panic("somebody picked the box up")
  if @attendance.leaving.is_empty() { return }

  for worker in team.members() { @release(worker.member()) }
}

// `crew_size` is the plan's, for that role.
fn SiteState.leave(edit self, member: Member, crew_size: Int) {
  // No box is dropped, or changes hands.
  claim identical(@ledger, old @ledger) and identical(@holders, old @holders)

  // A worker who hasn't been told before goes now unless they have a box, and nobody else does.
  spec was = old @attendance
  spec goes =
    not was.leaving.has(member) and not was.gone.has(member) and not (old self).has_box(member)
  claim every other: Member {
    @attendance.gone.get(other)
      == if goes and other == member { some(@clock) } else { was.gone.get(other) }
  }

  if not @attendance.tell(member) or @has_box(member) { return }

  @release(member)
  id = @crew.find_where(worker => worker.member() == member) else return
  if @activity(id) == :gone { @bring_in_spare(id, crew_size) }
}

// Gives the task of a worker who has gone to the first spare who's still here, if there is one.
fn SiteState.bring_in_spare(edit self, id: Size, crew_size: Int) {
  role = @crew[id].role
  last = @crew.filter(worker => worker.role == role).map(worker => worker.number).max() else never
  for passed in last..crew_size {
    spare = Worker { id, role, number: passed + 1 }
    if @has_gone(spare) { continue }

    @crew[id] = spare
    @ranks[id] = rank(spare)
    @waits[id] = Wait { activity: :idle, since: 0s, until: none }
    if role == :carrier { @roster.add(spare) }
    return
  }
}

fn SiteState.has_box(self, member: Member) -> Bool {
  @holders.any((_, team) => team.members().any(worker => worker.member() == member))
}

fn SiteState.has_gone(self, worker: Worker) -> Bool {
  not @attendance.gone.is_empty() and @attendance.gone.has(worker.member())
}

// Sends an empty-handed worker home, if they're leaving. A task that isn't idle yet finds out in
// `begin_wait`.
fn SiteState.release(edit self, member: Member) {
  if not @attendance.release(member, @clock) { return }

  @tally.sign_out(member.role)
  worker = @crew.first_where(worker => worker.member() == member) else return
  if worker.role == :carrier { @roster.remove(worker) }
  if edit @waits[worker.id] is some(wait) and wait.activity == :idle { wait.activity = :gone }
}

// Has the leader's task act for the whole team, or else leaves the others idle from now on.
fn SiteState.set_leader(edit self, team: Team, leader: Worker, is_together: Bool) {
  @ranks[leader.id] = rank(if is_together { team.first } else { leader })
  activity: Activity = if is_together { :helping(leader.id) } else { :idle }
  for member in team.members() {
    if member != leader {
      @waits[member.id] = Wait { activity, since: @clock, until: none }
    }
  }
}

fn SiteState.cancel(edit self, room: Room) {
  // None of the room's boxes is still heading for the truck, and no other box is touched.
  claim every box, was in (old @ledger).boxes.places {
    if room.first <= box < room.end { not is_outbound(@place(box)) } else { @place(box) == was }
  }

  before = copy @ledger.boxes.places[room.first..room.end]
  @ledger.cancel(room.first, room.end)
  for offset, was in before {
    box = room.first + offset
    if @place(box) != was { @record(:recalled(box, @place(box))) }
    if is_in_hand(was) and not is_in_hand(@place(box)) { @let_go(box) }
  }
}

fn SiteState.stall(edit self, stall: Stall) { @stalls.begin(stall, @clock) }

fn SiteState.stall_end(self, handoff: Handoff, box: BoxId) -> Duration { @stalls.end(handoff, box) }

fn SiteState.record(edit self, take happening: Happening) {
  if happening is :timed_out(_, _, _, _) { @timeout_count += 1 }
  @entries.push(Entry { at: @clock, happening })
}

fn SiteState.take_entries(edit self) -> List<Entry> { replace(edit @entries, []) }

fn SiteState.begin_wait(
  edit self,
  worker: Worker,
  activity: Activity,
  until: Duration?,
  since: Duration?,
) {
  doing: Activity = if @has_gone(worker) { :gone } else { activity }
  @waits[worker.id] = Wait { activity: doing, since: since else @clock, until }
  @active_count -= 1
  if @active_count == 0 { crew_waiting.wake_all() }
}

fn SiteState.is_waiting(self, worker: Worker) -> Bool { @waits[worker.id] is not none }

fn SiteState.is_crew_waiting(self) -> Bool { @active_count == 0 }

spec fn SiteState.has_ready_job(self, role: Role) -> Bool {
  jobs.next_job(@ledger, role) is some(job) and (role != :carrier or @roster.can_pick_up(job.box))
}

spec fn SiteState.can_act(self, role: Role, wait: Wait) -> Bool {
  places = @ledger.boxes.places
  (wait.until is some(until) and until <= @clock) or match wait.activity {
    :idle => @has_ready_job(role)
    :working(box, held) | :stalled(box, held) => places.get(box) != held
    :waiting_for_space(box) => places.get(box) != :packing or @ledger.has_space(box, :staged)
    :turning_back(box) => box < places.size and @ledger.can_move(box, :returning)
    :helping(_) | :gone => false
  }
}

fn SiteState.is_over(self, worker: Worker, wait: Wait, has_job: [Bool; role_count]) -> Bool {
  proved require has_job[Int(worker.role)] == @has_ready_job(worker.role)
  claim result == @can_act(worker.role, wait)

  if wait.until is some(until) and until <= @clock { return true }

  match wait.activity {
    :idle => has_job[Int(worker.role)]
    :working(box, held) | :stalled(box, held) => @place(box) != held
    :waiting_for_space(box) => @place(box) != :packing or @ledger.has_space(box, :staged)
    :turning_back(box) => @ledger.can_move(box, :returning)
    :helping(_) | :gone => false
  }
}

// When this worker's wait began, if they can act now. Otherwise it's the end of time.
spec fn SiteState.ready_since(self, id: Int) -> Duration {
  if 0 <= id < @waits.size and @waits[id] is some(wait) and @can_act(@crew[id].role, wait) {
    wait.since
  } else {
    end_of_time
  }
}

// Wakes the worker who has waited longest of those who can act. Returns false if nobody can.
fn SiteState.give_turn(edit self) -> Bool {
  // Nobody who can act is passed over for a worker who began to wait later, or who began at the
  // same time and ranks behind them.
  claim every id in 0..@waits.size {
    if (old self).waits[id] is not none and @waits[id] is none {
      (old self).ready_since(id) < end_of_time and every other in 0..@waits.size {
        ((old self).ready_since(id), @ranks[id]) <= ((old self).ready_since(other), @ranks[other])
      }
    }
  }

  claim result
    == any id in 0..@waits.size { (old self).waits[id] is not none and @waits[id] is none }
  claim result or every id in 0..@waits.size { (old self).ready_since(id) == end_of_time }

  // This is worked out once, and not for each of a large crew.
  has_job = [@has_job(:packer), @has_job(:carrier), @has_job(:loader)]
  var chosen: Size? = none, chosen_since = end_of_time, chosen_rank: Size = 0
  for id, slot in @waits {
    invariant every other in 0..id {
      (chosen_since, chosen_rank) <= (@ready_since(other), @ranks[other])
    }

    invariant if chosen is some(best) {
      best < id
        and (chosen_since, chosen_rank) == (@ready_since(best), @ranks[best])
        and chosen_since < end_of_time
    } else {
      chosen_since == end_of_time and chosen_rank == 0
    }

    wait = slot else continue
    is_ahead =
      wait.since < chosen_since or (wait.since == chosen_since and @ranks[id] < chosen_rank)
    if is_ahead and @is_over(@crew[id], wait, has_job) {
      chosen = id
      chosen_since = wait.since
      chosen_rank = @ranks[id]
    }
  }

  id = chosen else return false
  @waits[id] = none
  @active_count += 1
  turn_given.derive(id).wake_all()
  true
}

fn SiteState.next_deadline(self) -> Duration? { @waits.filter_map(wait => wait?.until).min() }

fn SiteState.advance(edit self, to: Duration) {
  require @clock <= to

  workers = @crew.map(worker => {
    activity = @activity(worker.id)
    (worker.role, use_of(if activity is :helping(leader) { @activity(leader) } else { activity }))
  })

  @tally.add(to - @clock, @ledger, workers)
  @clock = to
}

fn SiteState.activity(self, id: Size) -> Activity {
  @waits[id]?.activity else panic("time only passes while the whole crew is waiting")
}
