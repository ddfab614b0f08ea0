// Runs a move ahead of time, so that a `leave` that would jam the crew for good can be refused.
import ./forecast { look_ahead, timeout_allowance }
import ./jobs { Role, Worker }
import ./plan { Plan }

pub type Verdict =
  | no_standstill
  | standstill(last_to_go: Worker)  // That worker's role is the one that's short.
  | unknown                         // The move is too long to rehearse, or a signal came first.

pub fn rehearse(plan: Plan, max_timeouts: Int = timeout_allowance) -> Verdict {
  if not Role.all.any(role => may_run_short(plan, role)) { return :no_standstill }

  match look_ahead(plan, max_timeouts) {
    :ends(_) => :no_standstill
    :standstill(last_to_go) => :standstill(last_to_go)
    :too_long | :interrupted => :unknown
  }
}

fn may_run_short(plan: Plan, role: Role) -> Bool {
  leaving = plan.events.count(event => event.command is :leave(worker) and worker.role == role)
  leaving > 0 and plan.needs.any(needs => needs.team_size(role) > plan.crew_size(role) - leaving)
}
