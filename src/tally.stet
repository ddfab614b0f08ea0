// Adds up where the time goes, to find where the move bogs down.
import ./jobs { Role }
import ./ledger { Ledger }

// What a worker's time is counted as.
pub table Use | label: Str {
  working     | "working"
  blocked     | "hallway full"
  stalled     | "stalled"
  idle        | "idle"
}

pub type Tally {
  elapsed: Duration,
  // Each total is over a whole role, so it can be more than a Duration holds.
  worker_seconds: Map<(Role, Use), F64>,
  hallway_full_time: Duration,
  pub readonly hallway_peak: Int,
  pub readonly curb_peak: Int,
}

pub fn Tally.new() -> Tally {
  Tally { elapsed: 0s, worker_seconds: Map(), hallway_full_time: 0s, hallway_peak: 0, curb_peak: 0 }
}

// Counts a stretch of time in which nothing changed. A box that's picked up the moment that it's
// put down never waited, so it doesn't add to a peak.
pub fn Tally.add(edit self, time: Duration, ledger: Ledger, workers: [(Role, Use)]) {
  if time == 0s { return }

  @elapsed += time
  for key in workers {
    @worker_seconds.get_or_insert(key, 0.0) += time.float_seconds()
  }

  if ledger.hallway_load() == ledger.capacity { @hallway_full_time += time }
  @hallway_peak = max(@hallway_peak, ledger.hallway_load())
  curb_load = ledger.boxes.count(:at_curb) + ledger.boxes.count(:recalled_at_curb)
  @curb_peak = max(@curb_peak, curb_load)
}

pub fn Tally.is_empty(self) -> Bool { @elapsed == 0s }

pub fn Tally.hallway_full_share(self) -> F64 {
  require not @is_empty()

  @hallway_full_time.float_seconds() / @elapsed.float_seconds()
}

// Returns the share of a role's time, from 0 to 1, that went on this.
pub fn Tally.share(self, role: Role, crew_size: Int, use: Use) -> F64 {
  require not @is_empty()

  available = @elapsed.float_seconds() * F64(crew_size)
  if use != :idle { return @seconds(role, use) / available }

  // Spare workers have no task to count their time, so idle time is whatever is left.
  1.0 - Use.all.filter(each => each != :idle).sum(each => @seconds(role, each)) / available
}

fn Tally.seconds(self, role: Role, use: Use) -> F64 { @worker_seconds.get((role, use)) else 0.0 }
