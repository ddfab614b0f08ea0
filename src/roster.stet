// Which box each carrier has, and who's next to join a team.
import ./jobs { Worker }
import ./whereabouts { BoxId }

pub const max_team_size = 9

pub type TeamSize = Int where 1 <= it <= max_team_size

// Those who move a box together, by number. Most teams are one worker, who then needs no list.
pub data Team { first: Worker, others: List<Worker> = [] }

pub fn Team.members(self) -> List<Worker> { [@first] + @others }

pub data Carrier { worker: Worker, box: BoxId? = none, free_since: Duration = 0s }

pub type Roster {
  pub readonly team_sizes: List<TeamSize>,  // by box
  pub readonly carriers: List<Carrier>,     // by number
  free_count: Size,
}

pub fn Roster.new(carriers: [Worker], team_sizes: [TeamSize]) -> Roster {
  Roster {
    team_sizes,
    carriers: carriers.map(worker => Carrier { worker }),
    free_count: carriers.size,
  }
}

pub fn Roster.can_pick_up(self, box: BoxId) -> Bool { @team_sizes[box] <= @free_count }

// Gives the box to the carriers who've been free longest, and then to those with lower numbers.
pub fn Roster.pick_up(edit self, box: BoxId) {
  require @can_pick_up(box)

  for _ in 0..@team_sizes[box] {
    @carriers[longest_free(@carriers)].box = box
    @free_count -= 1
  }
}

fn longest_free(carriers: [Carrier]) -> Size {
  var best: Size? = none
  for at, carrier in carriers {
    if carrier.box is not none { continue }
    if best is some(rival) and carriers[rival].free_since <= carrier.free_since { continue }
    best = at
  }

  best else panic("a carrier who's counted as free has no box")
}

pub fn Roster.team(self, box: BoxId) -> Team {
  at = @carriers.find_where(carrier => carrier.box == box) else panic("the box is being carried")
  var team = Team { first: @carriers[at].worker }
  for other in @carriers[at + 1..] {
    if other.box == box { team.others.push(other.worker) }
  }

  team
}

// Frees the box's whole team at once.
pub fn Roster.put_down(edit self, box: BoxId, now: Duration) {
  for edit carrier in @carriers {
    if carrier.box != box { continue }
    carrier = Carrier { worker: carrier.worker, free_since: now }
    @free_count += 1
  }
}
