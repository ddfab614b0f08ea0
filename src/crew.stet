// What each worker does. Every worker is a task of its own, which runs `work`.
import ./jobs { Role }
import ./plan { Plan }
import ./site { Site, Worker }
import ./whereabouts { BoxId, Place }

// Lists the workers that get a task. A role can never hold more boxes than there are, so any
// workers beyond that would only stand idle.
pub fn muster(plan: Plan) -> List<Worker> {
  var crew = List<Worker>()
  for role in Role.all {
    for number in 1..=min(plan.crew_size(role), max(plan.house.box_names.size, 1)) {
      crew.push(Worker { id: crew.size, role, number })
    }
  }

  crew
}

// Takes one job after another, until the worker is dismissed.
pub fn work(worker: Worker, plan: Plan) {
  loop {
    worker.wait(:idle)
    job = Site.take_job(worker) else continue
    match job.kind {
      :pack => pack(worker, plan, job.box)
      :carry => carry(worker, plan, job.box)
      :load => load(worker, plan, job.box)
      :return_from_hallway | :return_from_curb => take_back(worker, plan, job.box)
    }
  }
}

fn pack(worker: Worker, plan: Plan, box: BoxId) {
  spend(worker, plan.pack_time, box, :packing)
  worker.wait(:waiting_for_space(box))
  _ = Site.move(worker, box, :staged)
}

fn carry(worker: Worker, plan: Plan, box: BoxId) {
  arrival = Site.now() + plan.carry_time
  spend(worker, plan.carry_time, box, :carried)
  _ = Site.move(worker, box, :at_curb)
  if Site.place(box) == :recalled_in_transit { turn_back(worker, plan, box, arrival) }
}

// The room was canceled on the way out. The carrier turns back as soon as the hallway has space,
// but never stands waiting for it, since it may take this carrier to make some. If there's none by
// the time of `arrival` at the curb, the box is left there to be fetched later.
fn turn_back(worker: Worker, plan: Plan, box: BoxId, arrival: Duration) {
  worker.wait(:turning_back(box), until: arrival)
  if Site.move(worker, box, :returning) {
    take_back(worker, plan, box)
  } else if not Site.move(worker, box, :recalled_at_curb) {
    panic("the curb always has space")
  }
}

fn load(worker: Worker, plan: Plan, box: BoxId) {
  spend(worker, plan.load_time, box, :loading)
  _ = Site.move(worker, box, :loaded)
}

fn take_back(worker: Worker, plan: Plan, box: BoxId) {
  spend(worker, plan.carry_time, box, :returning)
  _ = Site.move(worker, box, :returned)
}

// Works on a box for this long, or until a cancel takes it out of the place where it's `held`.
fn spend(worker: Worker, time: Duration, box: BoxId, held: Place) {
  worker.wait(:working(box, held), until: Site.now() + time)
}
