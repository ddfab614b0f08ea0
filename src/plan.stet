// Reads the crew chief's plan. README.md describes the format.
import ./commands { Command, Event }
import ./house { House }
import ./jobs { Role, Worker }
import ./survey { Needs, Survey }
import ./words { Count, Mistake, Span }

pub data Plan {
  house: House,
  packers: Count,
  carriers: Count,
  loaders: Count,
  hallway: Count,
  // A box takes these three times unless a `for` line gives it others.
  pack_time: Span = 2m,
  carry_time: Span = 1m,
  load_time: Span = 30s,
  timeout: Span = 30s,  // for each try at a handoff
  tries: Count = 3,
  events: List<Event> = [],  // in order of time
  needs: List<Needs> = [],   // by box
}

// `line` is none if the plan as a whole is at fault.
pub data BadPlan { line: Int?, message: Text }

const byte_order_mark = "\u{feff}"
const required_settings: List<Text> = ["packers", "carriers", "loaders", "hallway"]

pub fn Plan.crew_size(self, role: Role) -> Count {
  match role {
    :packer => @packers
    :carrier => @carriers
    :loader => @loaders
  }
}

// Returns a plan that repeats a live move step for step. A command that was typed in time for a
// moment went ahead of the plan's own.
pub fn Plan.with_typed(self, typed: [Event]) -> Plan {
  events = (copy typed + @events).sorted_by(event => (event.at, event.is_after_crew))
  Plan { ..self, events }
}

// Returns the line of the earliest `leave` for this worker.
pub fn Plan.line_of_leave(self, worker: Worker) -> Int {
  @events.first_where(event => event.command == :leave(worker))?.line
    else panic("a line of the plan tells the worker to leave")
}

// Fails if the command names a worker that the crew doesn't have.
pub fn Plan.check(self, command: Command) {
  claim fails == (command is :leave(worker) and worker.number > @crew_size(worker.role))

  :leave(worker) = command else return
  (role, size) = (worker.role, @crew_size(worker.role))
  if worker.number > size {
    fail Mistake { message: "there's no {role.name} {worker.number}, since the crew has {size}" }
  }
}

pub fn parse(input: [u8]) -> Plan {
  // These four numbers never survive, since the plan has to give each of them.
  var plan = Plan { house: House.new(), packers: 1, carriers: 1, loaders: 1, hallway: 1 }
  var given = Set<Text>(), survey = Survey.new()
  text = input.strip_prefix(byte_order_mark) else input
  for index, line in text.split('\n').list() {
    plan.read_line(index + 1, words.split(line), edit given, edit survey) catch mistake {
      fail BadPlan { line: index + 1, message: mistake.message }
    }
  }

  if required_settings.first_where(setting => not given.has(setting)) is some(missing) {
    fail BadPlan { line: none, message: "the plan needs a line such as '{missing} 2'" }
  }

  for event in plan.events {
    plan.check(event.command) catch mistake {
      fail BadPlan { line: event.line, message: mistake.message }
    }
  }

  if survey.first_excess(plan.hallway, plan.carriers) is some((line, mistake)) {
    fail BadPlan { line, message: mistake.message }
  }

  usual = Needs {
    pack_time: plan.pack_time,
    carry_time: plan.carry_time,
    load_time: plan.load_time,
  }

  plan.needs = survey.needs(plan.house, usual)
  plan.events.sort_by(event => event.at)
  plan
}

fn Plan.read_line(
  edit self,
  number: Int,
  line: [Text],
  edit given: Set<Text>,
  edit survey: Survey,
) {
  match line {
    [] => {}
    ["room", name, ..] => @house.add_room(name, line[2..].flat_map(words.box_names))
    ["for", ..] => survey.read_line(@house, number, line[1..])
    ["at", time, ..] => {
      at = words.span(time)
      @events.push(Event { at, command: commands.parse(@house, line[2..]), line: number })
    }
    [setting, value] => {
      @set(setting, value)
      if not given.add(setting) { fail Mistake { message: "'{setting}' is set twice" } }
    }
    else => fail Mistake { message: "expected 'room NAME BOX...', 'at TIME ...' or a setting" }
  }
}

fn Plan.set(edit self, setting: Str, value: Str) {
  match setting {
    "packers" => @packers = words.count(value)
    "carriers" => @carriers = words.count(value)
    "loaders" => @loaders = words.count(value)
    "hallway" => @hallway = words.count(value)
    "pack" => @pack_time = words.span(value)
    "carry" => @carry_time = words.span(value)
    "load" => @load_time = words.span(value)
    "timeout" => @timeout = words.span(value)
    "tries" => @tries = words.count(value)
    else => fail Mistake { message: "there's no setting called '{setting}'" }
  }
}
