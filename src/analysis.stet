// Words the middle of the report: the time table, who left or is short, the peaks, and then either
// the trials and their bottleneck, or the busiest role.
import unicode
import ./jobs { Role, Worker }
import ./plan { Plan }
import ./share { Share, is_larger }
import ./shortage { is_short }
import ./simulation { Outcome }
import ./tally { Tally, Use }
import ./timeline { clock_time }
import ./trials { Change, Trial, best_change }

// A finished move has no trials if a signal cut them short.
pub fn text(plan: Plan, outcome: Outcome, tried: [Trial]) -> Text {
  require not outcome.tally.is_empty()

  tally = outcome.tally
  var lines: List<Text> = [time_table(plan, tally)]
  lines += departure_lines(outcome.departures) + shortage_lines(plan, outcome)
  lines += [hallway_line(plan, tally), curb_line(tally)]
  if outcome.ending != :finished {
    lines.push(busiest_line(plan, tally))
  } else if not tried.is_empty() {
    lines += tried.map(trial_line) + [bottleneck_line(tried)]
  }

  "{lines.join("\n")}\n"
}

fn departure_lines(departures: Map<Worker, Duration>) -> List<Text> {
  departures.entry_list()
    .sorted_by(entry => (Int(entry.key.role), entry.key.number))
    .map(entry => "{entry.key.title()} left at {clock_time(entry.value)}.")
}

// There are none for a finished move, since no box is waiting.
fn shortage_lines(plan: Plan, outcome: Outcome) -> List<Text> {
  Role.all
    .filter(role => is_short(role, plan, outcome.ledger.boxes.places, outcome.departures))
    .map(role => "Too few {role.plural} are left to finish the move.")
}

fn hallway_line(plan: Plan, tally: Tally) -> Text {
  if tally.hallway_peak == 0 { return "No boxes waited in the hallway." }

  full = percent(tally.hallway_full_share())
  "The hallway was full {full} of the time, and held at most {tally.hallway_peak} of {plan.hallway}."
}

fn curb_line(tally: Tally) -> Text {
  if tally.curb_peak == 0 { return "No boxes waited at the curb." }

  "At most {tally.curb_peak.with_noun("box", "boxes")} waited at the curb."
}

fn time_table(plan: Plan, tally: Tally) -> Text {
  var rows: List<List<Text>> = [["crew"] + Use.all.map(use => copy use.label)]
  for role in Role.all {
    size = plan.crew_size(role)
    shares = Use.all.map(use => percent(tally.share(role, size, use)))
    rows.push([size.with_noun(role.name, role.plural)] + shares)
  }

  unicode.format_table(rows, [:left, :right, :right, :right, :right])
}

// Returns how a change's line begins, and what it's called as the bottleneck.
table wording(change: Change) -> (Text, Str) {
  :packer     => ("One more packer", "the packers")
  :carrier    => ("One more carrier", "the carriers")
  :team(size) => ("{size} more carriers", "the carriers")
  :loader     => ("One more loader", "the loaders")
  :hallway    => ("One more hallway space", "the hallway")
  :no_stalls  => ("No stalls", "stalled handoffs")
}

fn trial_line(trial: Trial) -> Text {
  (label, _) = wording(trial.change)
  effect = trial.effect else return "{label}: can't be simulated."
  "{label}: {time_difference(effect.time_saved)}{stuck_difference(effect.more_stuck)}."
}

fn time_difference(saved: Duration) -> Text {
  if saved == 0s { return "same time" }
  if saved > 0s { "{clock_time(saved)} sooner" } else { "{clock_time(0s - saved)} later" }
}

fn stuck_difference(more: Int) -> Text {
  if more == 0 { return "" }
  ", {more.abs().with_commas()} {if more > 0 { "more" } else { "fewer" }} stuck"
}

fn bottleneck_line(tried: [Trial]) -> Text {
  change = best_change(tried) else return "Bottleneck: none that one change would ease."
  (_, name) = wording(change)
  "Bottleneck: {name}."
}

fn busiest_line(plan: Plan, tally: Tally) -> Text {
  role = busiest(Role.all.map(role => tally.busy_share(role, plan.crew_size(role))))
  size = plan.crew_size(role)
  is_mostly_stalled = tally.share(role, size, :stalled).exceeds(tally.share(role, size, :working))
  "Busiest so far: the {role.plural}{if is_mostly_stalled { ", mostly stalled" } else { "" }}."
}

// Returns the role with the least time to spare. Waiting for the hallway doesn't count against the
// packers, since it's the carriers who hold them up.
fn busiest(shares: [Share]) -> Role {
  require shares.size == Role.all.size

  // No role is busier, and any that's as busy comes later.
  claim every share in shares { not is_larger(share, shares[Int(result)]) }
  claim every earlier in 0..Int(result) { is_larger(shares[Int(result)], shares[earlier]) }

  (packers, carriers, loaders) = (shares[0], shares[1], shares[2])
  if loaders.exceeds(packers) and loaders.exceeds(carriers) { return :loader }
  if carriers.exceeds(packers) { :carrier } else { :packer }
}

fn percent(share: Share) -> Text { "{share.percent()}%" }
