// Runs a move: a task for each worker, and a timekeeper beside them.
import tasks
import ./crew
import ./ledger { Ledger }
import ./plan { Plan }
import ./site { Dismissed, Site, SiteState }

pub type Ending = finished | halted

pub data Outcome { ending: Ending, time: Duration, ledger: Ledger }

// The move would outlast the simulated clock, which runs for about 36,000 years.
pub data TooLong {}

// If this task is canceled, the move is halted.
pub fn run(plan: Plan) -> Outcome {
  workers = crew.muster(plan)
  ledger = Ledger.new(plan.house.box_names.size, plan.hallway)
  with Site = SiteState.new(ledger, workers) {
    ending = tasks.cancel_when(
      keep_time,
      () => tasks.each_index(
        workers.size,
        id => crew.work(workers[id], plan),
      ) catch Dismissed(_) {},
    )

    Outcome { ending, time: Site.now(), ledger: Site.snapshot() }
  }
}

fn keep_time() -> Ending {
  while site.wait_for_crew() {
    if Site.is_finished() { return :finished }
    if Site.give_turn() { continue }

    next = Site.next_deadline() else panic("the crew is jammed")
    if next >= forever { fail TooLong {} }
    Site.advance(next)
  }

  :halted
}
