// Plays the outside world against generated plans, and audits each move's journal. The audit is
// written from SPEC.md, and uses none of the program's rules.
import tasks
import ./commands { Command }
import ./jobs { Worker }
import ./journal { Entry }
import ./plan { Plan }
import ./report
import ./samples { Furnished, Instant, Leaves, Sample, run }
import ./simulation { Outcome }
import ./stalls { Handoff }
import ./survey { Needs }
import ./whereabouts { BoxId, Place }

// What the journal has said about a box so far.
data Trace {
  place: Place = :unpacked,
  since: Duration = 0s,
  holders: List<Worker> = [],
  timeouts: Int = 0,
  last_timeout: Duration = 0s,
  tried_for: Duration = 0s,  // since the last timeout, while the box had space to go to
  is_canceled: Bool = false,
}

fn is_stalled(plan: Plan, handoff: Handoff, box: BoxId, now: Duration) -> Bool {
  plan.events.any(event => {
    :stall(stall) = event.command else return false
    is_active = event.at <= now < event.at + stall.length
    is_active and stall.handoff == handoff and (stall.box is none or stall.box == box)
  })
}

// Returns the handoff that puts a box in this place, and how long its job takes.
fn handoff_into(needs: Needs, place: Place) -> (Handoff, Duration)? {
  match place {
    :staged => (:stage, needs.pack_time)
    :at_curb => (:carry, needs.carry_time)
    :loaded => (:load, needs.load_time)
    :returned => (:put_back, needs.carry_time)
    else => none
  }
}

fn is_given_up(place: Place) -> Bool { place.name.starts_with("stuck") }

fn is_held(place: Place) -> Bool {
  place is :packing | :carried | :loading | :returning | :recalled_in_transit
}

fn audit_move(plan: Plan, trace: Trace, team: [Worker], box: BoxId, to: Place, now: Duration) {
  role = team[0].role
  expect team.size == if role == :carrier { plan.needs[box].carriers } else { 1 }
  expect trace.holders.is_empty() or trace.holders == team
  expect team.all(worker => worker.role == role and worker.number <= plan.crew_size(role))
  for at in 1..team.size { expect team[at - 1].number < team[at].number }
  expect not (trace.is_canceled and to is :packing | :staged | :carried | :loading | :loaded)
  expect trace.is_canceled or to is not :returning | :returned
  expect is_given_up(to) == (trace.timeouts == plan.tries)
  if is_given_up(to) { expect now - trace.since >= plan.timeout * plan.tries }
  if handoff_into(plan.needs[box], to) is some((handoff, time)) {
    expect now - trace.since >= time and not is_stalled(plan, handoff, box, now)
  }
}

fn free_space(plan: Plan, traces: [Trace]) -> Int {
  plan.hallway - spaces_in(plan, traces, [:staged, :recalled_in_hallway, :returning]).sum()
}

// Returns the space that each of the boxes in these places needs, in the plan's order.
fn spaces_in(plan: Plan, traces: [Trace], places: [Place]) -> List<Int> {
  var spaces = List<Int>()
  for box, trace in traces {
    if places.has(trace.place) { spaces.push(plan.needs[box].space) }
  }

  spaces
}

// Time only passes once nobody is standing idle beside a box that they could take, unless they're
// too few for the carriers' next one.
fn audit_idleness(plan: Plan, traces: [Trace], told: Set<Worker>) {
  places = traces.map(trace => trace.place)
  if places.has(:unpacked) { expect idle_count(plan, traces, told, :packer) == 0 }
  if places.has(:at_curb) { expect idle_count(plan, traces, told, :loader) == 0 }

  for place in [Place.recalled_in_hallway, :recalled_at_curb, :staged] {
    needs = plan.needs[places.find(place) else continue]
    if place == :recalled_at_curb and needs.space > free_space(plan, traces) { continue }
    expect idle_count(plan, traces, told, :carrier) < needs.carriers
    return
  }
}

// Anyone who's been told to leave either has a box or has gone.
fn idle_count(plan: Plan, traces: [Trace], told: Set<Worker>, role: jobs.Role) -> Int {
  var taken = copy told
  for trace in traces { taken.extend(trace.holders) }
  plan.crew_size(role) - taken.count(worker => worker.role == role)
}

// Returns the handoff that a box in this place is heading for, and how long its job takes.
fn handoff_from(needs: Needs, place: Place) -> (Handoff, Duration)? {
  match place {
    :packing => handoff_into(needs, :staged)
    :carried | :recalled_in_transit => handoff_into(needs, :at_curb)
    :loading => handoff_into(needs, :loaded)
    :returning => handoff_into(needs, :returned)
    else => none
  }
}

// Returns the space of the biggest box that's packed and still in its packer's hands, or 0.
fn biggest_packed_box(plan: Plan, traces: [Trace], now: Duration) -> Int {
  var biggest = 0
  for box, trace in traces {
    if trace.place == :packing and now >= trace.since + plan.needs[box].pack_time {
      biggest = max(biggest, plan.needs[box].space)
    }
  }

  biggest
}

// No job or try runs over its time. Whoever holds a box through the tick that begins `now` is still
// working on it, or is kept from putting it down by the hallway or by a stall.
fn audit_lateness(plan: Plan, edit traces: [Trace], now: Duration, tick: Duration) {
  free = free_space(plan, traces)
  reserved = spaces_in(plan, traces, [:recalled_in_transit, :recalled_at_curb]).max() else 0
  biggest_packed = biggest_packed_box(plan, traces, now)
  for box, edit trace in traces {
    (handoff, time) = handoff_from(plan.needs[box], trace.place) else continue
    space = plan.needs[box].space
    is_kept_out = handoff == :stage and space + reserved > free

    // The journal doesn't show whether that packer is waiting for space, or in a stalled try.
    may_be_kept_out = handoff == :stage and space < biggest_packed
    is_working = now < trace.since + time
    if trace.place == :recalled_in_transit {
      expect is_working and space > free
    } else if is_working or is_kept_out or may_be_kept_out {
      trace.tried_for = 0s
    } else {
      trace.tried_for += tick
      expect is_stalled(plan, handoff, box, now) and trace.tried_for <= plan.timeout
    }
  }
}

// A try gets its whole time, which begins once the job is done and the last try is over.
fn audit_timeout(plan: Plan, trace: Trace, box: BoxId, handoff: Handoff, now: Duration) {
  (expected, time) =
    handoff_from(plan.needs[box], trace.place) else panic("only a held box times out")
  expect handoff == expected
  expect now >= max(trace.since + time, trace.last_timeout) + plan.timeout
}

fn audit(sample: Sample, outcome: Outcome, entries: [Entry]) -> List<Trace> {
  plan = sample.plan()
  var traces = List.filled(plan.house.box_names.size, Trace {}), now = 0s
  var told = Set<Worker>(), gone = Map<Worker, Duration>()
  for entry in entries {
    expect entry.at >= now
    if entry.at > now { audit_idleness(plan, traces, told) }
    while now < entry.at {
      audit_lateness(plan, edit traces, now, sample.tick.length)
      now += sample.tick.length
    }

    expect now == entry.at

    match entry.happening {
      :received(:cancel(room)) => for box in room.first..room.end { traces[box].is_canceled = true }
      :received(:leave(worker)) => _ = told.add(worker)
      :received(_) => {}
      :moved(movers, box, to) => {
        team = movers.members()
        expect not team.any(worker => gone.has(worker))
        audit_move(plan, traces[box], team, box, to, now)
        traces[box] = Trace {
          ..traces[box],
          place: to,
          since: now,
          holders: if is_held(to) { team } else { [] },
          timeouts: 0,
          tried_for: 0s,
        }

        for worker in team { expect traces.count(trace => trace.holders.has(worker)) <= 1 }
      }
      :recalled(box, to) => {
        expect traces[box].is_canceled and traces[box].place != :loaded
        traces[box].place = to
        traces[box].timeouts = 0
        if not is_held(to) { traces[box].holders = [] }
      }
      :timed_out(team, box, handoff, try_number) => {
        expect team.members() == traces[box].holders
        audit_timeout(plan, traces[box], box, handoff, now)
        traces[box].timeouts += 1
        traces[box].last_timeout = now
        traces[box].tried_for = 0s
        expect is_stalled(plan, handoff, box, now) and try_number == traces[box].timeouts
      }
    }

    expect free_space(plan, traces) >= 0
    for worker in told {
      has_box = traces.any(trace => trace.holders.has(worker))
      if not has_box and not gone.has(worker) { gone[worker] = now }
    }
  }

  expect outcome.departures == gone
  expect traces.map(trace => trace.place) == outcome.ledger.boxes.places
  expect outcome.time == now
  audit_report(samples.report_on(plan, outcome), sample, traces, outcome)
  traces
}

// The report ends with a section for each room, which lists each box once, where the journal left
// it.
fn audit_report(text: Str, sample: Sample, traces: [Trace], outcome: Outcome) {
  sections = text.split_text("\n\n").list()
  expect sections[0] == expected_headline(traces, outcome)

  var unlisted = traces
  for room, size in sample.room_sizes() {
    lines = sections.last_items(3)[room].lines()
    listed = lines[1..].flat_map(line => {
      (label, some(names)) = line.trim().cut(':') else panic("a line has a label")
      names.words().map(name => "{name} {label}")
    })

    expect lines[0] == "{room + 1}"
    expect listed.sorted()
      == List.filled_by(size, box => "{box + 1} {expected_label(unlisted[box], outcome)}")
    unlisted = unlisted[size..]
  }
}

// Returns what the headline counts a box as, and the words that its room lists it under. These
// repeat the report's words on purpose, so that a change there is noticed.
table wording(place: Place) -> (Str, Str) {
  :loaded              => ("on the truck", "on the truck")
  :kept                => ("left at home", "never left its room")
  :returned            => ("left at home", "back in its room")
  :stuck_staging       => ("stuck", "stuck in its room, couldn't be staged")
  :stuck_carrying      => ("stuck", "stuck at the curb, couldn't be handed over")
  :stuck_loading       => ("stuck", "stuck at the curb, couldn't be loaded")
  :stuck_returning     => ("stuck", "stuck at the curb, couldn't be returned")
  :unpacked            => ("unfinished", "in its room, not packed yet")
  :packing             => ("unfinished", "being packed")
  :staged              => ("unfinished", "in the hallway")
  :carried             => ("unfinished", "on the way to the curb")
  :at_curb             => ("unfinished", "at the curb")
  :loading             => ("unfinished", "being loaded")
  :recalled_in_hallway => ("unfinished", "in the hallway, waiting to go back")
  :recalled_in_transit => ("unfinished", "on the way to the curb, waiting to turn back")
  :recalled_at_curb    => ("unfinished", "at the curb, waiting to go back")
  :returning           => ("unfinished", "in the hallway, going back")
}

fn expected_headline(traces: [Trace], outcome: Outcome) -> Text {
  seconds = outcome.time.seconds()
  time = "0:{(seconds / 60).zero_pad(2)}:{(seconds % 60).zero_pad(2)}"
  var line = "at {time} with {traces.size} {if traces.size == 1 { "box" } else { "boxes" }}"
  var separator = ":"
  for heading in ["on the truck", "left at home", "stuck", "unfinished"] {
    count = traces.count(trace => wording(trace.place).0 == heading)
    if count == 0 { continue }
    line.add("{separator} {count} {heading}")
    separator = ","
  }

  match outcome.ending {
    :finished => "Finished {line.replace("on the truck", "delivered")}."
    :halted | :short_of(_) => "Halted {line}."
  }
}

fn expected_label(trace: Trace, outcome: Outcome) -> Text {
  if trace.place == :loaded and outcome.ending == :finished { return "delivered" }

  holder = match trace.holders {
    [] => ""
    [worker] => " ({worker.role.name} {worker.number})"
    else => " (carriers {trace.holders.map(worker => "{worker.number}").join("+")})"
  }

  "{wording(trace.place).1}{holder}"
}

fn audit_to_the_end(sample: Sample) {
  (outcome, entries) = run(sample.plan())
  expect outcome.ending == :finished
  for trace in audit(sample, outcome, entries) {
    is_home = trace.is_canceled and trace.place is :kept | :returned
    expect trace.place == :loaded or is_home or is_given_up(trace.place)
  }
}

test "whatever is canceled or stalls, the move ends with every box accounted for" (sample: Sample) {
  audit_to_the_end(sample)
}

test "whatever its sizes and teams, the move ends with every box accounted for" (house: Furnished) {
  audit_to_the_end(house.build())
}

// The rest of the audit sees to it that a box stays with its holders until they put it down.
fn audit_leaves(sample: Sample, leaves: Leaves) {
  (outcome, entries) = run(sample.plan_with(leaves))
  _ = audit(sample, outcome, entries)
}

test "a worker who leaves finishes with their box, and touches no other" (
  sample: Sample,
  leaves: Leaves,
) {
  audit_leaves(sample, leaves)
}

test "a team's member who leaves finishes with its box, and touches no other" (
  house: Furnished,
  leaves: Leaves,
) {
  audit_leaves(house.build(), leaves)
}

test "a halt at any time reports the move as far as it had got" (sample: Sample, at: Instant) {
  (whole, all_entries) = run(sample.plan())
  (outcome, entries) = run(sample.plan(halt_at: at))
  _ = audit(sample, outcome, entries)

  expect outcome.time == min(sample.time(at), whole.time)
  if whole.time > sample.time(at) { expect outcome.ending == :halted }
  steps = entries.filter(entry => entry.happening != :received(Command.halt))
  expect steps == all_entries[..steps.size]
}

test "a box is reported rightly in every place" {
  var seen = Set<Place>()
  for sample in samples.eventful() {
    for at in 0..=40 {
      (outcome, entries) = run(sample.plan(halt_at: at))
      for trace in audit(sample, outcome, entries) { seen.add(trace.place) }
    }
  }

  expect Place.all.filter(place => not seen.has(place)) == []
}

test "the order in which tasks run doesn't change the move" {
  sample = Sample {
    crew: (3, 2, 2),
    hallway: 1,
    times: (1, 2, 4),
    timeout: 1,
    tries: 2,
    upsets: [(4, :cancel(1)), (6, :stall_all(:put_back, 1)), (0, :stall_box(:load, 3, 1))],
  }

  (_, expected) = run(sample.plan())
  (_, entries) = simulate(only: [], () => run(sample.plan()))
  expect entries == expected
}

fn audit_any_order(plan: Plan) {
  (expected_outcome, expected) = run(plan)
  (outcome, entries) = simulate(only: [], () => run(plan))
  expect entries == expected
  expect simulate(only: [], () => samples.report_on(plan, outcome))
    == samples.report_on(plan, expected_outcome)
}

test "the order of tasks doesn't change a generated move, or its report" (sample: Sample) {
  audit_any_order(sample.plan())
}

test "the order of tasks doesn't change a move with teams" (house: Furnished) {
  audit_any_order(house.build().plan())
}

test "the order of tasks doesn't change a move that workers leave" (
  house: Furnished,
  leaves: Leaves,
) {
  audit_any_order(house.build().plan_with(leaves))
}

const interrupt = tasks.Notify.new()

// Asks another task to cancel the move, as a signal does, once it has logged this many steps.
// Returns whether it was halted, since a simulation may put that task off until the move is over.
fn audit_interrupted(sample: Sample, step_count: Int) -> Bool {
  plan = sample.plan()
  (_, all_entries) = run(plan)
  var entries = List<Entry>(), canceled_at: Int? = none
  outcome = tasks.cancel_when(
    () => simulation.run_at_once(plan, entry => {
      entries.push(entry)
      if tasks.is_canceled() { canceled_at = canceled_at else entries.size }
      if entries.size == step_count { interrupt.wake_all() }
    }),
    () => { _ = interrupt.wait(forever) },
  )

  _ = audit(sample, outcome, entries)
  is_halted = outcome.ending == :halted

  // A cancel that comes just as the last step is logged may find the move finished.
  if canceled_at != all_entries.size { expect is_halted == (canceled_at is not none) }
  halt = Entry { at: outcome.time, happening: :received(:halt) }
  expect entries == if is_halted { all_entries[..entries.size - 1] + [halt] } else { all_entries }
  is_halted
}

test "a signal between any two steps halts the move, and nothing moves afterward" {
  expect audit_interrupted(samples.eventful()[1], each(1..40))
}

test "nothing moves after a signal's halt, in any order of tasks" {
  step_count = each(1..40)
  _ = simulate(only: [], () => audit_interrupted(samples.eventful()[1], step_count))
}

expect Set.of(Place.all.map(place => copy report.describe(place))).size == Place.all.size
