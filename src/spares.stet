// The workers who have no task. A box needs one packer, one loader and a team of carriers, or two
// teams if it comes back, so any workers beyond that would never get a turn unless others left.
import ./attendance { Attendance }
import ./jobs { Role, Worker }
import ./plan { Plan }

// A role's spares are those whose numbers come after `last_called`, up to `crew_size`.
data Bench { last_called: Int, crew_size: Int }

pub type Spares { by_role: List<Bench> }

// Splits the plan's crew into the workers who start with a task, and the spares.
pub fn muster(plan: Plan) -> (List<Worker>, Spares) {
  var workers = List<Worker>(), by_role = List<Bench>()
  for role in Role.all {
    most_jobs = plan.needs.sum(needs => if role == :carrier { 2 * needs.carriers } else { 1 })
    crew_size = plan.crew_size(role)
    last_called = min(crew_size, max(most_jobs, 1))
    for number in 1..=last_called { workers.push(Worker { role, number }) }
    by_role.push(Bench { last_called, crew_size })
  }

  (workers, Spares { by_role })
}

// Calls up the role's first spare who hasn't gone home, if there is one.
pub fn Spares.call_up(edit self, role: Role, attendance: Attendance) -> Worker? {
  edit bench = @by_role[Int(role)]
  while bench.last_called < bench.crew_size {
    bench.last_called += 1
    spare = Worker { role, number: bench.last_called }
    if not attendance.gone.has(spare) { return spare }
  }

  none
}
