// The simulated clock, what each worker's task is waiting for, and whose turn is next.
import ./custody { Custody }
import ./jobs { Role, Worker, role_count }
import ./roster { Team }
import ./tally { Use }
import ./timeline { end_of_time }
import ./whereabouts { BoxId, Place }

pub type TaskId = Size

// What a worker's task is doing while it waits, which decides what can end the wait early.
pub type Activity =
  | idle                      // until there's a job
  | working(BoxId, Place)     // until the box is no longer in that place
  | stalled(BoxId, Place)     // likewise
  | waiting_for_space(BoxId)  // until the box can be staged, or is no longer being packed
  | turning_back(BoxId)       // until the hallway has space for the box
  | helping(leader: TaskId)   // a team-mate, whose task acts for both until the box is put down
  | parked                    // its worker has gone, and no spare has taken over

table use_of(activity: Activity) -> Use {
  :idle or :parked                   => :idle
  :working(_, _) or :turning_back(_) => :working
  :helping(_)                        => :working
  :stalled(_, _)                     => :stalled
  :waiting_for_space(_)              => :blocked
}

pub data Wait { activity: Activity, since: Duration, until: Duration? }

const parked = Wait { activity: :parked, since: 0s, until: none }

// Each of the lists has an item for every task.
pub type Turns {
  pub readonly clock: Duration = 0s,
  workers: List<Worker>,            // who the task acts for
  is_vacant: List<Bool>,            // whether that worker has gone home
  tasks: Map<Worker, TaskId>,       // for those who haven't
  ranks: List<Size>,                // for ties: the worker's own, or the lowest in their team
  pub readonly waits: List<Wait?>,  // none while the task is running
  running_count: Size,              // how many tasks have no wait
}
  claim @waits.size == @workers.size and @ranks.size == @workers.size

// Puts packers, then carriers, then loaders, each by number. It's one number since every turn
// compares ranks, and a worker who gets a task has no more than 2^49 others ahead of them.
fn rank(worker: Worker) -> Size { Int(worker.role) * (1 << 50) + worker.number }

pub fn Turns.new(workers: [Worker]) -> Turns {
  var tasks = Map<Worker, TaskId>()
  for task, worker in workers { tasks[worker] = task }
  Turns {
    workers,
    is_vacant: List.filled(workers.size, false),
    tasks,
    waits: List<Wait?>.filled(workers.size, none),
    ranks: workers.map(rank),
    running_count: workers.size,
  }
}

pub fn Turns.worker(self, task: TaskId) -> Worker { @workers[task] }

pub fn Turns.begin_wait(edit self, task: TaskId, wait: Wait) {
  @waits[task] = if @is_vacant[task] { parked } else { wait }
  @running_count -= 1
}

pub fn Turns.is_waiting(self, task: TaskId) -> Bool { @waits[task] is not none }

pub fn Turns.is_crew_waiting(self) -> Bool { @running_count == 0 }

// Has the leader's task act for the whole team.
pub fn Turns.form_team(edit self, team: Team, leader: TaskId) {
  if team.others.is_empty() { return }

  @ranks[leader] = rank(team.first)
  @set_team_mates(team, leader, :helping(leader))
}

// Leaves the leader's team-mates idle from now on.
pub fn Turns.disband(edit self, team: Team, leader: TaskId) {
  if team.others.is_empty() { return }

  @ranks[leader] = rank(@worker(leader))
  @set_team_mates(team, leader, :idle)
}

fn Turns.set_team_mates(edit self, team: Team, leader: TaskId, activity: Activity) {
  for worker in team.members() {
    task = @tasks.get(worker) else panic("a carrier on the roster has a task")
    if task != leader { @waits[task] = Wait { activity, since: @clock, until: none } }
  }
}

// Takes a worker off their task, if they have one, and returns it. An idle task is parked at once,
// and any other when it next waits.
pub fn Turns.vacate(edit self, worker: Worker) -> TaskId? {
  task = try @tasks.swap_remove(worker)
  @is_vacant[task] = true
  if @waits[task]?.activity == :idle { @waits[task] = parked }
  task
}

pub fn Turns.is_parked(self, task: TaskId) -> Bool { @waits[task] == parked }

// Gives a parked task to a spare, who has been idle from the start.
pub fn Turns.assign(edit self, task: TaskId, spare: Worker) {
  @tasks[spare] = task
  @workers[task] = spare
  @is_vacant[task] = false
  @ranks[task] = rank(spare)
  @waits[task] = Wait { activity: :idle, since: 0s, until: none }
}

spec fn Turns.can_act(self, task: Int, wait: Wait, custody: Custody) -> Bool {
  ledger = custody.ledger
  places = ledger.boxes.places
  (wait.until is some(until) and until <= @clock) or match wait.activity {
    :idle => @workers.get(task) is some(worker) and custody.has_ready_job(worker.role)
    :working(box, held) | :stalled(box, held) => places.get(box) != held
    :waiting_for_space(box) => places.get(box) != :packing or ledger.has_space(box, :staged)
    :turning_back(box) => box < places.size and ledger.can_move(box, :returning)
    :helping(_) | :parked => false
  }
}

fn Turns.is_over(
  self,
  task: TaskId,
  wait: Wait,
  custody: Custody,
  has_job: [Bool; role_count],
) -> Bool {
  proved require every role: Role { has_job[Int(role)] == custody.has_ready_job(role) }
  claim result == @can_act(task, wait, custody)

  if wait.until is some(until) and until <= @clock { return true }

  ledger = custody.ledger
  match wait.activity {
    :idle => has_job[Int(@workers[task].role)]
    :working(box, held) | :stalled(box, held) => ledger.place(box) != held
    :waiting_for_space(box) => ledger.place(box) != :packing or ledger.has_space(box, :staged)
    :turning_back(box) => ledger.can_move(box, :returning)
    :helping(_) | :parked => false
  }
}

// When this task's wait began, if it can act now. Otherwise it's the end of time.
pub spec fn Turns.ready_since(self, task: Int, custody: Custody) -> Duration {
  if 0 <= task < @waits.size and @waits[task] is some(wait) and @can_act(task, wait, custody) {
    wait.since
  } else {
    end_of_time
  }
}

// Ends the wait of the task that has waited longest of those that can act, and returns that task.
pub fn Turns.give(edit self, custody: Custody) -> TaskId? {
  spec was = old self

  // Nobody who can act is passed over for a worker who began to wait later, or who began at the
  // same time and ranks behind them.
  claim if result is some(task) {
    was.ready_since(task, custody) < end_of_time and every other in 0..@waits.size {
      (was.ready_since(task, custody), @ranks[task])
        <= (was.ready_since(other, custody), @ranks[other])
    }
  } else {
    every task in 0..@waits.size { was.ready_since(task, custody) == end_of_time }
  }

  // That task's wait ends, and no other's.
  claim every task in 0..@waits.size {
    (was.waits[task] is not none and @waits[task] is none) == (result == task)
  }

  // This is worked out once, and not for each of a large crew.
  has_job = [custody.has_job(:packer), custody.has_job(:carrier), custody.has_job(:loader)]
  var chosen: TaskId? = none, chosen_since = end_of_time, chosen_rank: Size = 0
  for task, slot in @waits {
    invariant every other in 0..task {
      (chosen_since, chosen_rank) <= (@ready_since(other, custody), @ranks[other])
    }

    invariant if chosen is some(best) {
      best < task
        and (chosen_since, chosen_rank) == (@ready_since(best, custody), @ranks[best])
        and chosen_since < end_of_time
    } else {
      chosen_since == end_of_time and chosen_rank == 0
    }

    wait = slot else continue
    is_ahead =
      wait.since < chosen_since or (wait.since == chosen_since and @ranks[task] < chosen_rank)
    if is_ahead and @is_over(task, wait, custody, has_job) {
      chosen = task
      chosen_since = wait.since
      chosen_rank = @ranks[task]
    }
  }

  task = try chosen
  @waits[task] = none
  @running_count += 1
  task
}

// This runs whenever the clock moves, so it builds no list of the deadlines.
pub fn Turns.next_deadline(self) -> Duration? {
  var earliest: Duration? = none
  for wait in @waits {
    if wait?.until is some(until) { earliest = min(until, earliest else until) }
  }

  earliest
}

pub fn Turns.advance(edit self, to: Duration) {
  require @clock <= to

  @clock = to
}

// Returns what each worker's time counts as, until the next turn.
pub fn Turns.time_uses(self) -> List<(Role, Use)> {
  List.filled_by(@workers.size, task => {
    own = @activity(task)
    (@workers[task].role, use_of(if own is :helping(leader) { @activity(leader) } else { own }))
  })
}

fn Turns.activity(self, task: TaskId) -> Activity {
  @waits[task]?.activity else panic("time only passes while the whole crew is waiting")
}
