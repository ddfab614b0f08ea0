// Reads the crew chief's plan. README.md describes the format.
import ./commands { Command, Event }
import ./house { House }
import ./jobs { Role, Worker }
import ./survey { Needs, Survey }
import ./words { Count, Mistake, Span }

pub data Plan {
  house: House,
  packers: Count,
  carriers: Count,
  loaders: Count,
  hallway: Count,
  timeout: Span,  // for each try at a handoff
  tries: Count,
  events: List<Event>,  // in order of time
  needs: List<Needs>,   // by box
}

// `line` is none if the plan as a whole is at fault.
pub data BadPlan { line: Int?, message: Text }

const byte_order_mark = "\u{feff}"

pub fn Plan.crew_size(self, role: Role) -> Count {
  match role {
    :packer => @packers
    :carrier => @carriers
    :loader => @loaders
  }
}

// Returns a plan that repeats a live move step for step. A command that was typed in time for a
// moment went ahead of the plan's own.
pub fn Plan.with_typed(self, typed: [Event]) -> Plan {
  events = (copy typed + @events).sorted_by(event => (event.at, event.is_after_crew))
  Plan { ..self, events }
}

// Returns the line of the earliest `leave` for this worker.
pub fn Plan.line_of_leave(self, worker: Worker) -> Int {
  @events.first_where(event => event.command == :leave(worker))?.line
    else panic("a line of the plan tells the worker to leave")
}

// Fails if the command names a worker that the crew doesn't have.
pub fn Plan.check_worker_exists(self, command: Command) {
  claim fails == (command is :leave(worker) and worker.number > @crew_size(worker.role))

  :leave(worker) = command else return
  size = @crew_size(worker.role)
  if worker.number > size {
    fail Mistake { message: "there's no {worker.name()}, since the crew has {size}" }
  }
}

pub fn parse(input: [u8]) -> Plan {
  var draft = Draft {}
  text = input.strip_prefix(byte_order_mark) else input
  for index, line in text.split('\n').list() {
    draft.read_line(index + 1, words.split(line)) catch mistake {
      fail BadPlan { line: index + 1, message: mistake.message }
    }
  }

  draft.finish()
}

// What a plan's lines have said so far. A setting with no default is required.
data Draft {
  house: House = House.new(),
  packers: Count? = none,
  carriers: Count? = none,
  loaders: Count? = none,
  hallway: Count? = none,
  usual: Needs = Needs { pack_time: 2m, carry_time: 1m, load_time: 30s },
  timeout: Span = 30s,
  tries: Count = 3,
  given: Set<Text> = Set(),  // the settings that have had a line
  events: List<Event> = [],  // in the order of their lines
  survey: Survey = Survey.new(),
}

fn Draft.read_line(edit self, number: Int, line: [Text]) {
  match line {
    [] => {}
    ["room", name, ..] => @house.add_room(name, line[2..].flat_map(words.box_names))
    ["for", ..] => @survey.read_line(@house, number, line[1..])
    ["at", time, ..] => {
      at = words.span(time)
      @events.push(Event { at, command: commands.parse(@house, line[2..]), line: number })
    }
    [setting, value] => {
      @set(setting, value)
      if not @given.add(setting) { fail Mistake { message: "'{setting}' is set twice" } }
    }
    else => fail Mistake { message: "expected 'room NAME BOX...', 'at TIME ...' or a setting" }
  }
}

fn Draft.set(edit self, setting: Str, value: Str) {
  match setting {
    "packers" => @packers = words.count(value)
    "carriers" => @carriers = words.count(value)
    "loaders" => @loaders = words.count(value)
    "hallway" => @hallway = words.count(value)
    "pack" => @usual.pack_time = words.span(value)
    "carry" => @usual.carry_time = words.span(value)
    "load" => @usual.load_time = words.span(value)
    "timeout" => @timeout = words.span(value)
    "tries" => @tries = words.count(value)
    else => fail Mistake { message: "there's no setting called '{setting}'" }
  }
}

fn Draft.finish(take self) -> Plan {
  packers = required("packers", @packers)
  carriers = required("carriers", @carriers)
  loaders = required("loaders", @loaders)
  hallway = required("hallway", @hallway)
  needs = @survey.needs(@house, @usual)
  var plan = Plan {
    house: take @house,
    packers,
    carriers,
    loaders,
    hallway,
    timeout: @timeout,
    tries: @tries,
    events: take @events,
    needs,
  }

  // The events are sorted afterward, so that it's the first wrong line that's reported.
  check_against_sizes(plan, @survey)
  plan.events.sort_by(event => event.at)
  plan
}

fn required(setting: Str, value: Count?) -> Count {
  value else fail BadPlan { line: none, message: "the plan needs a line such as '{setting} 2'" }
}

// Fails if a line asks for a worker, a team or space that isn't there. This waits for the whole
// plan, since the crew and the hallway may be given after that line.
fn check_against_sizes(plan: Plan, survey: Survey) {
  for event in plan.events {
    plan.check_worker_exists(event.command) catch mistake {
      fail BadPlan { line: event.line, message: mistake.message }
    }
  }

  if survey.first_excess(plan.hallway, plan.carriers) is some((line, mistake)) {
    fail BadPlan { line, message: mistake.message }
  }
}
