// Who has each box. This keeps the ledger of boxes and the roster of carriers in step.
import ./house { Room }
import ./jobs { Job, Role, Worker }
import ./ledger { Ledger }
import ./roster { Roster, Team, TeamSize, free_carriers_are_enough }
import ./route { is_carried, is_in_hand }
import ./whereabouts { BoxId, Place }

pub type Custody {
  pub readonly ledger: Ledger,
  pub readonly roster: Roster,
  pub readonly holders: Map<BoxId, Team>,  // for each box that's in hand
}
  // A box that's being carried has exactly the carriers that it needs, and any other box has none.
  claim @roster.team_sizes.size == @ledger.spaces.size
  claim every box, place in @ledger.boxes.places {
    @roster.carrying(box) == if is_carried(place) { @roster.team_sizes[box] } else { 0 }
  }

pub fn Custody.new(take ledger: Ledger, workers: [Worker], team_sizes: [TeamSize]) -> Custody {
  proved require team_sizes.size == ledger.spaces.size
  proved require every place in ledger.boxes.places { place == :unpacked }

  roster = Roster.new(workers.filter(worker => worker.role == :carrier), team_sizes)
  Custody { ledger, roster, holders: Map() }
}

pub fn Custody.holder(self, box: BoxId) -> Team {
  @holders.get(box) else panic("somebody picked the box up")
}

pub fn Custody.has_box(self, worker: Worker) -> Bool { @holders.any((_, team) => team.has(worker)) }

pub spec fn Custody.has_ready_job(self, role: Role) -> Bool {
  jobs.next_job(@ledger, role) is some(job) and (role != :carrier or @roster.can_pick_up(job.box))
}

// While the carriers' next job waits for its team, they take no other.
pub fn Custody.ready_job(self, role: Role) -> Job? {
  // Waiting for a team can't jam the crew, since the wait is over once no box is being carried,
  // unless too many carriers have gone.
  claim if not @ledger.boxes.places.any(is_carried) and result != jobs.next_job(@ledger, role) {
    role == :carrier
      and @roster.gone_count > 0
      and jobs.next_job(@ledger, role) is some(next)
      and @roster.team_sizes[next.box] > @roster.carriers.size
  }

  job = try jobs.next_job(@ledger, role)
  prove if not @ledger.boxes.places.any(is_carried) and not @roster.can_pick_up(job.box) {
    @roster.gone_count > 0 and @roster.team_sizes[job.box] > @roster.carriers.size
  } by {
    free_carriers_are_enough(@roster, job.box)
  }

  if role != :carrier or @roster.can_pick_up(job.box) { job } else { none }
}

pub fn Custody.has_job(self, role: Role) -> Bool { @ready_job(role) is not none }

// Begins a job on this worker's turn, and returns the team that now has the box.
pub fn Custody.pick_up(edit self, worker: Worker, job: Job) -> Team {
  proved require job.box < @ledger.spaces.size and @ledger.place(job.box) == job.kind.from

  step(edit @ledger, job.box, job.kind.held)
  var team = Team { first: worker }
  if is_carried(job.kind.held) {
    @roster.pick_up(job.box)
    team = @roster.team(job.box)
  }

  @holders[job.box] = team
  team
}

// Puts a box down or turns it back, and returns the team that did so.
pub fn Custody.move(edit self, box: BoxId, to: Place, now: Duration) -> Team {
  require is_in_hand(@ledger.place(box))

  from = @ledger.place(box)
  step(edit @ledger, box, to)
  if is_in_hand(to) { return @holder(box) }

  if is_carried(from) { @roster.put_down(box, now) }
  let_go(edit @holders, box)
}

pub fn Custody.set_blocked(edit self, box: BoxId, is_blocked: Bool) {
  @ledger.set_blocked(box, is_blocked)
}

// Passes each box whose place changes to `on_recall`, and returns the teams that lose their boxes.
pub fn Custody.cancel(edit self, room: Room, on_recall: fn(BoxId, Place)) -> List<Team> {
  before = copy @ledger.boxes.places[room.first..room.end]
  @ledger.cancel(room.first, room.end)

  var freed = List<Team>()
  for offset, was in before {
    box = room.first + offset
    place = @ledger.place(box)
    if place != was { on_recall(box, place) }
    if is_in_hand(was) and not is_in_hand(place) { freed.push(let_go(edit @holders, box)) }
  }

  freed
}

pub fn Custody.add_worker(edit self, worker: Worker) {
  if worker.role == :carrier { @roster.add(worker) }
}

pub fn Custody.remove_worker(edit self, worker: Worker) {
  if worker.role == :carrier { @roster.remove(worker) }
}

fn step(edit ledger: Ledger, box: BoxId, to: Place) {
  if not ledger.move(box, to) { panic("a worker only makes a move that's allowed") }
}

fn let_go(edit holders: Map<BoxId, Team>, box: BoxId) -> Team {
  holders.swap_remove(box) else panic("somebody picked the box up")
}
