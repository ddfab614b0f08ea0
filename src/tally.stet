// Adds up where the time goes, to find where the move bogs down.
import ./jobs { Role, role_count }
import ./ledger { Ledger, spaces_taken }
import ./share { Share }

// What a worker's time is counted as.
pub table Use | label: Str {
  working     | "working"
  blocked     | "hallway full"
  stalled     | "stalled"
  idle        | "idle"
}

const use_count = Use.all.size

pub type Tally {
  elapsed: Duration,
  // Each total is over a whole role, so it can be more than a Duration holds.
  worker_micros: [[i128; use_count]; role_count],
  gone_count: [Int; role_count],
  gone_micros: [i128; role_count],  // how long those workers were there
  hallway_full_time: Duration,
  pub readonly hallway_peak: Int,  // in spaces
  pub readonly curb_peak: Int,     // in boxes
}

pub fn Tally.new() -> Tally {
  Tally {
    elapsed: 0s,
    worker_micros: [[0; use_count]; role_count],
    gone_count: [0; role_count],
    gone_micros: [0; role_count],
    hallway_full_time: 0s,
    hallway_peak: 0,
    curb_peak: 0,
  }
}

// Counts a stretch of time in which nothing changed. A box that's picked up the moment that it's
// put down never waited, so it doesn't add to a peak.
pub fn Tally.add(edit self, time: Duration, ledger: Ledger, workers: [(Role, Use)]) {
  spec places = ledger.boxes.places
  spec in_hallway = spaces_taken(places, ledger.spaces)
  spec at_curb = places.count(place => place is :at_curb | :recalled_at_curb)
  claim if time != 0s {
    @hallway_peak == max(old @hallway_peak, in_hallway)
      and @curb_peak == max(old @curb_peak, at_curb)
  } else {
    identical(self, old self)
  }

  // Each worker's time is counted once, under what they were doing.
  claim every role: Role, use: Use {
    @micros(role, use)
      == (old self).micros(role, use) + time.micros() * workers.count(key => key == (role, use))
  }

  if time == 0s { return }

  @elapsed += time
  for (role, use) in workers { @worker_micros[Int(role)][Int(use)] += time.micros() }

  if ledger.hallway_load == ledger.capacity { @hallway_full_time += time }
  @hallway_peak = max(@hallway_peak, ledger.hallway_load)
  curb_load = ledger.boxes.count(:at_curb) + ledger.boxes.count(:recalled_at_curb)
  @curb_peak = max(@curb_peak, curb_load)
}

pub fn Tally.is_empty(self) -> Bool { @elapsed == 0s }

pub fn Tally.hallway_full_share(self) -> Share {
  require not @is_empty()

  Share { part: @hallway_full_time.micros(), whole: @elapsed.micros() }
}

// Stops a worker's time, which has run from the start until now.
pub fn Tally.sign_out(edit self, role: Role) {
  @gone_count[Int(role)] += 1
  @gone_micros[Int(role)] += @elapsed.micros()
}

// Returns the share of the time for which a role's workers were there that went on this.
pub fn Tally.share(self, role: Role, crew_size: Int, use: Use) -> Share {
  require not @is_empty()

  staying = crew_size - @gone_count[Int(role)]
  whole = i128(@elapsed.micros()) * staying + @gone_micros[Int(role)]
  if whole == 0 { return Share { part: 0, whole: 1 } }  // They all left at the very start.
  if use != :idle { return Share { part: @micros(role, use), whole } }

  // Spare workers have no task to count their time, so idle time is whatever is left.
  counted = Use.all.filter(each => each != :idle).sum(each => @micros(role, each))
  Share { part: whole - counted, whole }
}

// Returns the share of a role's time that it spent working or stalled.
pub fn Tally.busy_share(self, role: Role, crew_size: Int) -> Share {
  require not @is_empty()

  working = @share(role, crew_size, :working)
  Share { ..working, part: working.part + @micros(role, :stalled) }
}

fn Tally.micros(self, role: Role, use: Use) -> i128 { @worker_micros[Int(role)][Int(use)] }
