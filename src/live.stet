// Runs a move against the real clock, and takes commands from standard input as it goes.
import io
import queue
import system
import tasks
import ./commands { Command, Event }
import ./journal { Entry }
import ./plan { Plan }
import ./rehearsal { rehearse }
import ./simulation { Outcome }
import ./words { Count }

// While the inbox is full, the listener stops reading.
const inbox_size = 64

shared port Inbox = queue.Queue<Command> { handle }

fn inbox(take request: queue.Request<Command>) -> queue.Response<Command> { Inbox.handle(request) }

// `speed` simulated seconds pass in each real one.
pub fn run(plan: Plan, speed: Count, log: fn(Entry)) -> Outcome {
  start = Clock.monotonic()
  with Inbox = queue.Queue<Command>.new(inbox_size) {
    tasks.cancel_when(
      () => simulation.run(
        plan,
        log,
        (now, next) => pass_time(start, speed, now, next),
        (earlier, event) => accepts(plan, earlier, event),
      ),
      () => {
        listen(plan)
        _ = tasks.sleep(forever)  // The move goes on after its input ends.
      },
    )
  }
}

// Waits until the real clock has caught up with `next`, unless a command comes first. If this
// task is canceled, that counts as a halt.
fn pass_time(start: MonotonicTime, speed: Count, now: Duration, next: Duration) -> Event? {
  remaining = start + next / speed - Clock.monotonic()
  received = if remaining > 0s {
    tasks.limit_waits(remaining, () => queue.pop(inbox))
  } else {
    queue.try_pop(inbox)
  }

  command: Command = match received {
    :ok(typed) => typed
    _ if tasks.is_canceled() => :halt
    else => return none
  }

  // The real clock is past `next` if the simulation has fallen behind.
  Event { at: ((Clock.monotonic() - start) * speed).clamp(now, next), command }
}

// Refuses a `leave` if the move would come to a standstill with it, and surely wouldn't without it.
fn accepts(plan: Plan, earlier: [Event], event: Event) -> Bool {
  :leave(worker) = event.command else return true
  if rehearse(plan.with_typed(copy earlier + [event])) is :standstill(last)
      and rehearse(plan.with_typed(earlier)) == :no_standstill {
    who = worker.name()
    complain("{who} can't leave, since too few {last.role.plural} would be left to finish the move")
    return false
  }

  true
}

// A mistyped line is reported, and the move goes on.
fn listen(plan: Plan) {
  io.each_stdin_line(line => {
    command = read_command(plan, line) catch mistake { return complain(mistake.message) }
    if command is some(valid) { _ = queue.put(inbox, valid) }
  }) catch e {
    if not tasks.is_canceled() { complain("no more commands can be read: {e}") }
  }
}

fn read_command(plan: Plan, line: [u8]) -> Command? {
  typed = words.split(line)
  if typed.is_empty() { return none }

  command = commands.parse(plan.house, typed)
  plan.check_worker_exists(command)
  command
}

fn complain(message: Str) { Log.line("crew: {system.unquoted_line(message)}") }
