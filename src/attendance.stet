// Who has been told to leave, and who has gone.
import ./jobs { Member }

pub type Attendance {
  pub readonly leaving: Set<Member>,         // told, but not gone yet
  pub readonly gone: Map<Member, Duration>,  // with when they went, in that order
}
  claim every member in @leaving { not @gone.has(member) }
  // Nobody comes back, or goes a second time.
  claim every method {
    every member, at in (old self).gone { @gone.get(member) == at }
  }

pub fn Attendance.new() -> Attendance { Attendance { leaving: Set(), gone: Map() } }

// Returns false, and changes nothing, if they've been told before.
pub fn Attendance.tell(edit self, member: Member) -> Bool {
  claim result == not ((old self).leaving.has(member) or (old self).gone.has(member))
  claim identical(@gone, (old self).gone)
  claim every other: Member {
    @leaving.has(other) == ((old self).leaving.has(other) or (result and other == member))
  }

  not @gone.has(member) and @leaving.add(member)
}

// Lets a worker go if they're leaving, and returns whether they went.
pub fn Attendance.release(edit self, member: Member, now: Duration) -> Bool {
  claim result == (old self).leaving.has(member)
  claim every other: Member {
    is_going = result and other == member
    @gone.get(other) == (if is_going { some(now) } else { (old self).gone.get(other) })
      and @leaving.has(other) == ((old self).leaving.has(other) and not is_going)
  }

  if not @leaving.has(member) { return false }
  _ = @leaving.swap_remove(member)
  @gone[member] = now
  true
}

test "only a worker who's been told goes, and only once" {
  (first, second) = (Member { role: :packer, number: 1 }, Member { role: :loader, number: 1 })
  var attendance = Attendance.new()
  expect attendance.tell(first) and not attendance.tell(first)
  expect attendance.release(first, 1s) and not attendance.release(second, 1s)
  expect not attendance.tell(first) and not attendance.release(first, 2s)
  expect attendance.gone == Map.of_pairs([(first, 1s)])
}
