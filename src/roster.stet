// Which box each carrier has, and who's next to join a team.
import ./jobs { Worker }
import ./whereabouts { BoxId }

pub const max_team_size = 9

pub type TeamSize = Int where 1 <= it <= max_team_size

// Those who move a box together, by number. Most teams are one worker, who then needs no list.
pub data Team { first: Worker, others: List<Worker> = [] }

pub fn Team.members(self) -> List<Worker> { [@first] + @others }

pub fn Team.has(self, worker: Worker) -> Bool { @first == worker or @others.has(worker) }

pub data Carrier { worker: Worker, box: BoxId? = none, free_since: Duration = 0s }

pub type Roster {
  pub readonly team_sizes: List<TeamSize>,  // by box
  pub readonly carriers: List<Carrier>,     // those who are here, by number
  pub readonly gone_count: Size = 0,
  free_count: Size,
}
  // A box has its whole team or nobody. No carrier can have two, since a Carrier has room for one.
  claim every box, size in @team_sizes { @carrying(box) == 0 or @carrying(box) == size }
  claim @free_count == @carriers.count(carrier => carrier.box is none)
  claim every size in @team_sizes { size <= @carriers.size + @gone_count }
  claim every carrier in @carriers {
    carrier.box is none or (carrier.box is some(box) and box < @team_sizes.size)
  }
  claim every method { @team_sizes == (old self).team_sizes }

// How many carriers have this box.
pub spec fn Roster.carrying(self, box: Int) -> Int {
  @carriers.count(carrier => carrier.box is some(held) and held == box)
}

pub fn Roster.new(carriers: [Worker], team_sizes: [TeamSize]) -> Roster {
  require team_sizes.all(size => size <= carriers.size)
  claim result.team_sizes == team_sizes
  claim every box in 0..team_sizes.size { result.carrying(box) == 0 }

  Roster {
    team_sizes,
    carriers: carriers.map(worker => Carrier { worker }),
    free_count: carriers.size,
  }
}

pub fn Roster.can_pick_up(self, box: BoxId) -> Bool {
  require box < @team_sizes.size
  claim result == (@team_sizes[box] <= @carriers.count(carrier => carrier.box is none))

  @team_sizes[box] <= @free_count
}

// Once every box is put down, there are enough carriers for any of them, unless too many have gone.
pub proof fn free_carriers_are_enough(roster: Roster, box: BoxId) {
  require box < roster.team_sizes.size
  require every other in 0..roster.team_sizes.size { roster.carrying(other) == 0 }
  claim roster.can_pick_up(box) == (roster.team_sizes[box] <= roster.carriers.size)
  claim roster.can_pick_up(box) or roster.gone_count > 0

  prove every carrier in roster.carriers { carrier.box is none } by {
    if carrier.box is some(held) { prove roster.carrying(held) > 0 }
  }
}

// Gives the box to the carriers who've been free longest, and then to those with lower numbers.
pub fn Roster.pick_up(edit self, box: BoxId) {
  require box < @team_sizes.size and @can_pick_up(box)
  proved require @carrying(box) == 0
  claim every other: Int {
    @carrying(other) == if other == box { @team_sizes[box] } else { (old self).carrying(other) }
  }

  // Nobody who has a box is given another, and nobody is passed over for one who was free later.
  claim is_fairly_picked((old self).carriers, @carriers, box)

  for _ in 0..@team_sizes[box] {
    invariant is_fairly_picked((old self).carriers, @carriers, box)

    @carriers[longest_free(@carriers)].box = box
    @free_count -= 1
  }
}

spec fn is_fairly_picked(before: [Carrier], after: [Carrier], box: BoxId) -> Bool {
  after.size == before.size and every at, was in before {
    after[at] == was
      or (was.box is none and after[at] == Carrier { ..was, box } and every other, left in after {
        left.box is not none or (was.free_since, at) < (left.free_since, other)
      })
  }
}

fn longest_free(carriers: [Carrier]) -> Size {
  claim result < carriers.size and carriers[result].box is none
  claim every at, other in carriers {
    other.box is not none or (carriers[result].free_since, result) <= (other.free_since, at)
  }

  var best: Size? = none
  for at, carrier in carriers {
    invariant if best is some(rival) {
      rival < at and carriers[rival].box is none and every other in 0..at {
        carriers[other].box is not none
          or (carriers[rival].free_since, rival) <= (carriers[other].free_since, other)
      }
    } else {
      every other in 0..at { carriers[other].box is not none }
    }

    if carrier.box is not none { continue }
    if best is some(rival) and carriers[rival].free_since <= carrier.free_since { continue }
    best = at
  }

  best else panic("a carrier who's counted as free has no box")
}

pub fn Roster.team(self, box: BoxId) -> Team {
  claim 1 + result.others.size == @carrying(box)

  at = @carriers.find_where(carrier => carrier.box == box) else panic("the box is being carried")
  var team = Team { first: @carriers[at].worker }
  for other in @carriers[at + 1..] {
    if other.box == box { team.others.push(other.worker) }
  }

  team
}

// Frees the box's whole team at once.
pub fn Roster.put_down(edit self, box: BoxId, now: Duration) {
  claim every other: Int {
    @carrying(other) == if other == box { 0 } else { (old self).carrying(other) }
  }

  claim @carriers.size == (old self).carriers.size and every at, was in (old self).carriers {
    @carriers[at]
      == if was.box == box { Carrier { worker: was.worker, free_since: now } } else { was }
  }

  for edit carrier in @carriers {
    if carrier.box != box { continue }
    carrier = Carrier { worker: carrier.worker, free_since: now }
    @free_count += 1
  }
}

// Adds a carrier who has been free from the start, and has a higher number than the others.
pub fn Roster.add(edit self, worker: Worker) {
  claim every box: Int { @carrying(box) == (old self).carrying(box) }
  claim @carriers == (old self).carriers + [Carrier { worker }]

  @carriers.push(Carrier { worker })
  @free_count += 1
}

// Takes off a carrier who has gone home, so that no team can have them again.
pub fn Roster.remove(edit self, worker: Worker) {
  // No box loses a carrier, and the others stay as they were.
  claim every box: Int { @carrying(box) == (old self).carrying(box) }
  claim any at, was in (old self).carriers {
    was.worker == worker
      and was.box is none
      and @carriers == (old self).carriers[..at] + (old self).carriers[at + 1..]
  }

  at = @carriers.find_where(carrier => carrier.worker == worker and carrier.box is none)
    else panic("a carrier only goes home empty-handed")
  _ = @carriers.remove(at)
  @free_count -= 1
  @gone_count += 1
}
