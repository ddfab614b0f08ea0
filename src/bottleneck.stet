// The part of the report that says where the move bogged down.
import unicode
import ./jobs { Role }
import ./plan { Plan }
import ./share { Share, is_larger }
import ./tally { Tally, Use }

pub fn text(plan: Plan, tally: Tally) -> Text {
  require not tally.is_empty()

  """
    {time_table(plan, tally)}
    {hallway_line(plan, tally)}
    {curb_line(tally)}
    {verdict(plan, tally)}

    """
}

fn hallway_line(plan: Plan, tally: Tally) -> Text {
  if tally.hallway_peak == 0 { return "No boxes waited in the hallway." }

  full = percent(tally.hallway_full_share())
  "The hallway was full {full} of the time, and held at most {tally.hallway_peak} of {plan.hallway}."
}

fn curb_line(tally: Tally) -> Text {
  if tally.curb_peak == 0 { return "No boxes waited at the curb." }

  "At most {tally.curb_peak.with_noun("box", "boxes")} waited at the curb."
}

fn time_table(plan: Plan, tally: Tally) -> Text {
  var rows: List<List<Text>> = [["crew"] + Use.all.map(use => copy use.label)]
  for role in Role.all {
    size = plan.crew_size(role)
    shares = Use.all.map(use => percent(tally.share(role, size, use)))
    rows.push([size.with_noun(role.name, role.plural)] + shares)
  }

  unicode.format_table(rows, [:left, :right, :right, :right, :right])
}

fn verdict(plan: Plan, tally: Tally) -> Text {
  role = busiest(Role.all.map(role => tally.busy_share(role, plan.crew_size(role))))
  size = plan.crew_size(role)
  is_mostly_stalled = tally.share(role, size, :stalled).exceeds(tally.share(role, size, :working))
  cause = if is_mostly_stalled { "stalled handoffs among the" } else { "the" }
  "Bottleneck: {cause} {role.plural}."
}

// Blames the role with the least time to spare. Waiting for the hallway doesn't count against the
// packers, since it's the carriers who hold them up.
fn busiest(shares: [Share]) -> Role {
  require shares.size == Role.all.size

  // No role is busier, and any that's as busy comes later.
  claim every share in shares { not is_larger(share, shares[Int(result)]) }
  claim every earlier in 0..Int(result) { is_larger(shares[Int(result)], shares[earlier]) }

  (packers, carriers, loaders) = (shares[0], shares[1], shares[2])
  if loaders.exceeds(packers) and loaders.exceeds(carriers) { return :loader }
  if carriers.exceeds(packers) { :carrier } else { :packer }
}

fn percent(share: Share) -> Text { "{share.percent()}%" }
