// Runs a move ahead of time, so that a `leave` that would jam the crew for good can be refused.
import tasks
import ./commands { Event }
import ./jobs { Role, Worker }
import ./plan { Plan }
import ./simulation { TooLong }
import ./trials { spare_timeouts }

// If the move would come to a standstill, returns the `leave` of the last to go in the role that's
// short. It gives up on a move that's too long, since a typed command or a signal may yet end that.
pub fn fatal_leave(plan: Plan, max_timeouts: Int = spare_timeouts) -> (Worker, Event)? {
  if not Role.all.any(role => may_run_short(plan, role)) { return none }

  outcome = simulation.run_at_once(plan, _ => {}, max_timeouts) catch TooLong(_) { return none }
  :short_of(role) = outcome.ending else return none
  last = outcome.departures.keys().last_where(worker => worker.role == role)
    else panic("a role is only short once somebody has left it")
  event = plan.events.first_where(event => event.command == :leave(last))
    else panic("a worker only goes when told")
  (last, event)
}

// It isn't sure of a move that's too long to rehearse, or if a signal cuts the rehearsal short.
pub fn surely_avoids_standstill(plan: Plan, max_timeouts: Int = spare_timeouts) -> Bool {
  if not Role.all.any(role => may_run_short(plan, role)) { return true }

  outcome = simulation.run_at_once(plan, _ => {}, max_timeouts) catch TooLong(_) { return false }
  outcome.ending is not :short_of(_) and not tasks.is_canceled()
}

fn may_run_short(plan: Plan, role: Role) -> Bool {
  leaving = plan.events.count(event => event.command is :leave(worker) and worker.role == role)
  leaving > 0 and plan.needs.any(needs => needs.team_size(role) > plan.crew_size(role) - leaving)
}
