// What several modules' tests use to write a plan by hand, and to type commands into its move.
import ./commands { Event }
import ./journal { Entry }
import ./plan as plans { Plan }
import ./simulation { Outcome }

// The smallest crew and hallway that a plan can have.
pub const one_each = "packers 1; carriers 1; loaders 1; hallway 1"

// Reads a plan in which a semicolon ends a line too.
pub fn plan_of(lines: Str) -> Plan { plans.parse(lines.replace(";", "\n")) }

// Returns the line for which such a plan is refused, and why.
pub fn refusal(lines: Str) -> Text {
  _ = plan_of(lines) catch bad { return "{bad.line else 0}: {bad.message}" }
  "accepted"
}

// Runs a move in which these events are typed, each as its time comes. One that `is_after_crew` is
// held back until the crew has taken its turns at that time.
pub fn run_typing(
  plan: Plan,
  events: [Event],
  accepts: fn([Event], Event) -> Bool,
) -> (Outcome, List<Entry>) {
  var entries = List<Entry>(), count = 0
  outcome = simulation.run(
    plan,
    entry => entries.push(entry),
    (_, next) => {
      event = try events.get(count)
      if event.at > next or (event.at == next and event.is_after_crew) { return none }
      count += 1
      Event { at: event.at, command: event.command }
    },
    accepts,
  )

  (outcome, entries)
}
