// Looks ahead at a move by running it unseen. Trials and rehearsals both do that.
import tasks
import ./jobs { Role, Worker }
import ./plan { Plan }
import ./simulation { Outcome, TooLong }

// Retries are the only steps that the number of boxes doesn't bound, so looking ahead has to give
// up on them at some point. This many take about a third of a second with a small crew.
pub const timeout_allowance = 1_000_000

pub type Forecast =
  | ends(Outcome)                   // It finishes, or its plan halts it.
  | standstill(last_to_go: Worker)  // That worker's role is the one that's short.
  | too_long                        // It outlasts the clock, or has too many timeouts.
  | interrupted                     // This task was canceled, as it is by a signal.

pub fn look_ahead(plan: Plan, max_timeouts: Int) -> Forecast {
  outcome = simulation.run_at_once(plan, _ => {}, max_timeouts) catch TooLong(_) {
    return :too_long
  }

  if outcome.ending is :short_of(role) { return :standstill(last_to_go(outcome, role)) }
  if tasks.is_canceled() { :interrupted } else { :ends(outcome) }
}

fn last_to_go(outcome: Outcome, role: Role) -> Worker {
  outcome.departures.keys().last_where(worker => worker.role == role)
    else panic("a role is only short once somebody has left it")
}
