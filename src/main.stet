// The command: reads a plan, runs the move and prints the report.
import cli
import io
import sockets
import system
import ./journal { Entry }
import ./live
import ./plan as plans { Plan }
import ./rehearsal { rehearse }
import ./report
import ./route { is_stuck }
import ./simulation { Outcome }
import ./stalls { is_given_up }
import ./trials
import ./words { Count }

// Simulates a moving crew, and reports where every box ends up.
data Options {
  plan: cli.File,
  log: Bool,     // print each step before the report
  live: Count?,  // run at N times real time, print each step and read commands from standard input
}

Options is cli.Cli { plan as "PLAN", live as "--live N" }

// A signal halts the move, or ends its trials. This is how long that may take before the program is
// killed instead.
const grace = 5s

// The plan can't be run. The message is for the user.
data Refusal { message: Text }

fn read_plan(file: cli.File) -> Plan {
  input = io.reader(file.path()).read_all() catch e { fail Refusal { message: "{e}" } }
  plans.parse(input) catch bad {
    prefix = if bad.line is some(line) { "line {line}: " } else { "" }
    fail Refusal { message: "{prefix}{bad.message}" }
  }
}

fn print_step(plan: Plan, entry: Entry) { Console.print(report.log_line(plan.house, entry)) }

// A move that's too long to rehearse is accepted, since a typed command or a signal may yet end it.
fn refuse_standstill(plan: Plan) {
  :standstill(worker) = rehearse(plan) else return
  line = plan.line_of_leave(worker)
  (who, role) = (worker.name(), worker.role)
  fail Refusal {
    message: "line {line}: without {who}, too few {role.plural} are left to finish the move",
  }
}

fn run_move(plan: Plan, options: Options) -> Outcome {
  refuse_standstill(plan)
  if options.live is some(speed) {
    return live.run(plan, speed, entry => print_step(plan, entry))
  }

  simulation.run_at_once(plan, entry => if options.log { print_step(plan, entry) })
}

fn exit_code(outcome: Outcome) -> u8 {
  // A script that sees 0 can rely on every box being delivered or at home.
  claim if result == 0 {
    every place in outcome.ledger.boxes.places { place is :loaded | :kept | :returned }
  }

  claim result
    == if outcome.ending != :finished {
      3
    } else if outcome.ledger.boxes.places.any(is_given_up) {
      1
    } else {
      0
    }

  match outcome.ending {
    :finished => if outcome.ledger.boxes.places.any(is_stuck) { 1 } else { 0 }
    :halted | :short_of(_) => 3
  }
}

fn run(options: Options) -> u8 {
  plan = read_plan(options.plan)
  ((outcome, tried), signal) = sockets.until_signal([:int, :term, :hup], grace, () => {
    real = run_move(plan, options)
    (real, trials.run(plan, real))
  }) catch simulation.TooLong(_) {
    fail Refusal { message: "the move would outlast the clock, which runs for 36,000 years" }
  }

  if outcome.ending is :short_of(role) {
    Log.line("crew: the move was halted, with too few {role.plural} left to finish it")
  }

  if options.log or options.live is not none { Console.print("") }
  Console.print(report.text(plan, outcome, tried).trim_end())

  // Shells expect a program to end by the signal that it received.
  if signal is some(received) { Signals.exit_with_signal(received) }
  exit_code(outcome)
}

fn main() -> u8 {
  options = cli.read<Options>("crew") catch e { return cli.report(e) }
  run(options) catch refusal {
    io.report(2, "crew: {system.unquoted_line(refusal.message)}")
  }
}
