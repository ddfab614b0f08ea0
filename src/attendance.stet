// Who has been told to leave, and who has gone.
import ./jobs { Worker }
import ./roster { Team }

pub type Attendance {
  pub readonly leaving: Set<Worker>,         // told, but not gone yet
  pub readonly gone: Map<Worker, Duration>,  // with when they went, in that order
}
  claim every worker in @leaving { not @gone.has(worker) }
  // Nobody comes back, or goes a second time.
  claim every method {
    every worker, at in (old self).gone { @gone.get(worker) == at }
  }

pub fn Attendance.new() -> Attendance { Attendance { leaving: Set(), gone: Map() } }

pub fn Attendance.is_all_here(self, team: Team) -> Bool {
  @gone.is_empty() or not team.members().any(worker => @gone.has(worker))
}

// Returns false, and changes nothing, if they've been told before.
pub fn Attendance.tell(edit self, worker: Worker) -> Bool {
  claim result == not ((old self).leaving.has(worker) or (old self).gone.has(worker))
  claim identical(@gone, (old self).gone)
  claim every other: Worker {
    @leaving.has(other) == ((old self).leaving.has(other) or (result and other == worker))
  }

  not @gone.has(worker) and @leaving.add(worker)
}

// Lets a worker go if they're leaving, and returns whether they went.
pub fn Attendance.release(edit self, worker: Worker, now: Duration) -> Bool {
  claim result == (old self).leaving.has(worker)
  claim every other: Worker {
    is_going = result and other == worker
    @gone.get(other) == (if is_going { some(now) } else { (old self).gone.get(other) })
      and @leaving.has(other) == ((old self).leaving.has(other) and not is_going)
  }

  if not @leaving.has(worker) { return false }
  _ = @leaving.swap_remove(worker)
  @gone[worker] = now
  true
}

test "only a worker who's been told goes, and only once" {
  (first, second) = (Worker { role: :packer, number: 1 }, Worker { role: :loader, number: 1 })
  var attendance = Attendance.new()
  expect attendance.tell(first) and not attendance.tell(first)
  expect attendance.release(first, 1s) and not attendance.release(second, 1s)
  expect not attendance.tell(first) and not attendance.release(first, 2s)
  expect attendance.gone == Map.of_pairs([(first, 1s)])
}
