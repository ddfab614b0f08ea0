// What each worker does. Every worker but a spare has a task, which runs `work`. One
// carrier's task acts for a whole team.
import ./plan { Plan }
import ./site { Site, wait }
import ./stalls { Handoff, is_given_up }
import ./turns { TaskId }
import ./whereabouts { BoxId, Place }

// Takes one job after another, until the task is dismissed.
pub fn work(task: TaskId, plan: Plan) {
  // No worker gives a box up, except at a handoff that has just timed out. `take_job` has a
  // claim of its own.
  claim before Site.move(_, _, to) {
    if is_given_up(to) { last times_out returned true }
  }

  // One timeout isn't enough, so every try is made by `hand_off`, which counts them.
  claim never uses times_out except [hand_off]

  loop {
    wait(task, :idle)
    job = Site.take_job(task) else continue
    match job.kind {
      :pack => pack(task, plan, job.box)
      :carry => carry(task, plan, job.box)
      :load => load(task, plan, job.box)
      :return_from_hallway | :return_from_curb => take_back(task, plan, job.box)
    }
  }
}

fn pack(task: TaskId, plan: Plan, box: BoxId) {
  spend(task, plan.needs[box].pack_time, box, :packing)
  hand_off(task, plan, box, :stage)
}

fn carry(task: TaskId, plan: Plan, box: BoxId) {
  arrival = Site.now() + plan.needs[box].carry_time
  spend(task, plan.needs[box].carry_time, box, :carried)
  hand_off(task, plan, box, :carry)
  if Site.place(box) == :recalled_in_transit { turn_back(task, plan, box, arrival) }
}

// The room was canceled on the way out. The carrier turns back as soon as the hallway has space,
// but never stands waiting for it, since it may take this carrier to make some. If there's none by
// the time of `arrival` at the curb, the box is left there to be fetched later.
fn turn_back(task: TaskId, plan: Plan, box: BoxId, arrival: Duration) {
  wait(task, :turning_back(box), until: arrival)
  if Site.can_move(box, :returning) {
    Site.move(task, box, :returning)
    take_back(task, plan, box)
  } else {
    Site.move(task, box, :recalled_at_curb)
  }
}

fn load(task: TaskId, plan: Plan, box: BoxId) {
  spend(task, plan.needs[box].load_time, box, :loading)
  hand_off(task, plan, box, :load)
}

fn take_back(task: TaskId, plan: Plan, box: BoxId) {
  spend(task, plan.needs[box].carry_time, box, :returning)
  hand_off(task, plan, box, :put_back)
}

// Works on a box for this long, or until a cancel takes it out of the place where it's `held`.
fn spend(task: TaskId, time: Duration, box: BoxId, held: Place) {
  wait(task, :working(box, held), until: Site.now() + time)
}

spec fn timeout_count() -> Int { times_out.calls.count(call => call.result == true) }

// Returns once the box is handed off, set aside as stuck, or recalled by a cancel. Waiting for
// space doesn't use up a try.
fn hand_off(task: TaskId, plan: Plan, box: BoxId, handoff: Handoff) {
  // A box is set aside only once all of its tries have timed out.
  claim before Site.move(_, _, to) { to == handoff.to or timeout_count() == plan.tries }
  claim before Site.move(_, moved, _) { moved == box }

  var failed_tries = 0
  while Site.place(box) == handoff.from {
    if not Site.can_move(box, handoff.to) {
      wait_for_space(task, box)
    } else if not is_stalled(box, handoff) {
      Site.move(task, box, handoff.to)
    } else if times_out(task, plan.timeout, box, handoff) {
      failed_tries += 1
      Site.record(:timed_out(Site.holder(box), box, handoff, failed_tries))
      if failed_tries == plan.tries { Site.move(task, box, handoff.stuck) }
    }
  }
}

// Meanwhile, no other packer stages a smaller box.
fn wait_for_space(task: TaskId, box: BoxId) {
  Site.set_blocked(box, true)
  wait(task, :waiting_for_space(box))
  Site.set_blocked(box, false)
}

fn is_stalled(box: BoxId, handoff: Handoff) -> Bool {
  Site.place(box) == handoff.from and Site.now() < Site.stall_end(handoff, box)
}

// Waits for a stall to end, and returns true if the timeout passes first. The stall may be extended
// meanwhile, which doesn't restart the timeout or cost the worker's place in line.
fn times_out(task: TaskId, timeout: Duration, box: BoxId, handoff: Handoff) -> Bool {
  since = Site.now()
  deadline = since + timeout
  loop {
    until = min(deadline, Site.stall_end(handoff, box))
    wait(task, :stalled(box, handoff.from), until, since)
    if not is_stalled(box, handoff) { return false }
    if Site.now() >= deadline { return true }
  }
}
