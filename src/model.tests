// A slow, plain model of a move, written from SPEC.md and NOTES.md. It has no tasks, counts the
// boxes afresh each time, and goes through time a tick at a time. It shares only types with the
// program, so that a slip in one of the program's rules or tables shows up as a difference.
import ./commands { Command }
import ./jobs { Role, Worker }
import ./journal { Entry, Happening }
import ./plan { Plan }
import ./rehearsal
import ./report
import ./roster { Team }
import ./samples { Few, Furnished, Instant, Leaves, Sample, Tick }
import ./simulation { Ending }
import ./stalls { Handoff }
import ./whereabouts { BoxId, Place }

type Phase =
  | idle
  | working
  | blocked
  | trying(deadline: Duration)
  | turning_back
  | gone(at: Duration)

// Unless the worker is idle, `box` was picked up into `held`, and the work on it ends at `due`.
// Each member of a team has the same Hand, apart from `worker`.
data Hand {
  worker: Worker,
  team: List<Worker> = [],
  phase: Phase = :idle,
  since: Duration = 0s,
  box: BoxId = 0,
  held: Place = :packing,
  due: Duration = 0s,
  timeouts: Int = 0,
}

// How things stood for one tick.
data Snapshot { places: List<Place>, hands: List<Hand> }

type Model {
  plan: Plan,
  places: List<Place>,
  hands: List<Hand>,
  now: Duration = 0s,
  obeyed: Size = 0,              // how many of the plan's events have taken effect
  told: List<(Role, Int)> = [],  // to leave
  entries: List<Entry> = [],
  ticks: List<Snapshot> = [],
}

fn Model.new(plan: Plan) -> Model {
  var hands = List<Hand>()
  for (role, size) in [
    (Role.packer, plan.packers),
    (Role.carrier, plan.carriers),
    (Role.loader, plan.loaders),
  ] {
    for number in 1..=size { hands.push(Hand { worker: Worker { role, number } }) }
  }

  Model { plan, places: List.filled(plan.house.box_names.size, Place.unpacked), hands }
}

fn Model.run(edit self, tick: Duration) -> Ending {
  while not @places.all(is_done) {
    if @plan.events.get(@obeyed) is some(event) and event.at <= @now {
      command = copy event.command
      @obeyed += 1
      @obey(command)
      if command == :halt { return :halted }
    } else if not @give_turn() {
      if @short_role() is some(role) {
        @record(:received(:halt))
        return :short_of(role)
      }

      @ticks.push(Snapshot { places: @places, hands: @hands })
      @now += tick
    }

    @see_off()
  }

  :finished
}

// Everyone who's been told to leave, and has no box, goes.
fn Model.see_off(edit self) {
  for edit hand in @hands {
    if hand.phase is :gone(_) or not @told.has((hand.worker.role, hand.worker.number)) { continue }
    is_taken_away = hand.held is :packing | :loading and @places.get(hand.box) != hand.held
    if hand.phase == :idle or is_taken_away { hand.phase = :gone(@now) }
  }
}

// If nothing more can happen, returns the first role that has too few left for its next box.
fn Model.short_role(self) -> Role? {
  if @obeyed < @plan.events.size { return none }
  if @hands.any(hand => hand.phase is :working | :trying(_) | :turning_back) { return none }

  for role in [Role.packer, Role.carrier, Role.loader] {
    (box, _) = @find_job(role) else continue
    here = @hands.count(hand => hand.worker.role == role and hand.phase is not :gone(_))
    if here < if role == :carrier { @plan.needs[box].carriers } else { 1 } { return role }
  }

  panic("the model is jammed")
}

fn is_done(place: Place) -> Bool {
  place is :loaded | :kept | :returned or place.name.starts_with("stuck")
}

fn Model.obey(edit self, command: Command) {
  @record(:received(command))
  if command is :leave(worker) { @told.push((worker.role, worker.number)) }
  :cancel(room) = command else return
  for box in room.first..room.end {
    @places[box] = match @places[box] {
      :unpacked | :packing => :kept
      :staged => :recalled_in_hallway
      :carried => :recalled_in_transit
      :at_curb | :loading => :recalled_at_curb
      else => continue
    }

    @record(:recalled(box, @places[box]))
  }
}

fn Model.give_turn(edit self) -> Bool {
  for hand in @hands.sorted_by(hand => hand.since) {
    next = @act(hand) else continue
    for edit mate in @hands {
      if next.team.has(mate.worker) { mate = Hand { ..next, worker: mate.worker, since: @now } }
    }

    return true
  }

  false
}

// Returns what the worker does next, or none if they have to go on as they are.
fn Model.act(edit self, hand: Hand) -> Hand? {
  if hand.phase is :working | :blocked | :trying(_) and @places[hand.box] != hand.held {
    return Hand { ..hand, phase: if hand.held == :carried { :turning_back } else { :idle } }
  }

  match hand.phase {
    :idle => {
      (box, held) = try @find_job(hand.worker.role)
      @pick_up(Hand { ..hand, team: try @find_team(hand.worker.role, box) }, box, held)
    }
    :working if @now >= hand.due => @hand_off(hand)
    :blocked if @can_stage(hand.box) => @hand_off(hand)
    :trying(_) if not @is_stalled(hand) => @hand_off(hand)
    :trying(deadline) if @now >= deadline => @time_out(hand)
    :turning_back if @fits(hand.box) => @pick_up(hand, hand.box, :returning)
    :turning_back if @now >= hand.due => @put_down(hand, :recalled_at_curb)
    else => none
  }
}

fn Model.find_job(self, role: Role) -> (BoxId, Place)? {
  match role {
    :packer => (try @places.find(:unpacked), :packing)
    :loader => (try @places.find(:at_curb), :loading)
    :carrier => {
      if @places.find(:recalled_in_hallway) is some(box) { return (box, :returning) }
      if @places.find(:recalled_at_curb) is some(box) and @fits(box) { return (box, :returning) }

      (try @places.find(:staged), :carried)
    }
  }
}

fn Model.find_team(self, role: Role, box: BoxId) -> List<Worker>? {
  size = if role == :carrier { @plan.needs[box].carriers } else { 1 }
  free = @hands.filter(hand => hand.worker.role == role and hand.phase == :idle)
  if free.size < size { return none }

  chosen = free.sorted_by(hand => (hand.since, hand.worker.number))[..size].map(hand => hand.worker)
  chosen.sorted_by(worker => worker.number)
}

fn Model.pick_up(edit self, hand: Hand, box: BoxId, held: Place) -> Hand {
  @move(hand.team, box, held)
  time = match held {
    :packing => @plan.needs[box].pack_time
    :loading => @plan.needs[box].load_time
    else => @plan.needs[box].carry_time
  }

  Hand { worker: hand.worker, team: hand.team, phase: :working, box, held, due: @now + time }
}

fn Model.put_down(edit self, hand: Hand, place: Place) -> Hand {
  @move(hand.team, hand.box, place)
  Hand { ..hand, phase: :idle }
}

// Returns the handoff that ends a job, and where the box goes if that succeeds or is given up.
table end_of_job(held: Place) -> (Handoff, Place, Place) {
  :packing => (:stage, :staged, :stuck_staging)
  :carried => (:carry, :at_curb, :stuck_carrying)
  :loading => (:load, :loaded, :stuck_loading)
  _        => (:put_back, :returned, :stuck_returning)
}

fn Model.hand_off(edit self, hand: Hand) -> Hand {
  if hand.held == :packing and not @can_stage(hand.box) { return Hand { ..hand, phase: :blocked } }
  if @is_stalled(hand) { return Hand { ..hand, phase: :trying(@now + @plan.timeout) } }
  @put_down(hand, end_of_job(hand.held).1)
}

fn Model.time_out(edit self, hand: Hand) -> Hand {
  (handoff, _, stuck) = end_of_job(hand.held)
  timeouts = hand.timeouts + 1
  @record(:timed_out(as_team(hand.team), hand.box, handoff, timeouts))
  if timeouts < @plan.tries { @hand_off(Hand { ..hand, timeouts }) } else { @put_down(hand, stuck) }
}

fn Model.is_stalled(self, hand: Hand) -> Bool {
  @plan.events[..@obeyed].any(event => {
    :stall(stall) = event.command else return false
    stall.handoff == end_of_job(hand.held).0
      and (stall.box is none or stall.box == hand.box)
      and @now - event.at < stall.length
  })
}

fn Model.space(self, box: BoxId) -> Int { @plan.needs[box].space }

fn Model.spaces_taken(self, places: [Place]) -> Int {
  var taken = 0
  for box, place in places {
    if place is :staged | :recalled_in_hallway | :returning { taken += @space(box) }
  }

  taken
}

fn Model.fits(self, box: BoxId) -> Bool { @spaces_taken(@places) + @space(box) <= @plan.hallway }

fn Model.can_stage(self, box: BoxId) -> Bool {
  left = @plan.hallway - @spaces_taken(@places) - @space(box)
  for other, place in @places {
    if place is :recalled_in_transit | :recalled_at_curb and @space(other) > left { return false }
  }

  @fits(box) and not @hands.any(hand => {
    hand.phase == :blocked and @places[hand.box] == :packing and @space(hand.box) > @space(box)
  })
}

fn Model.move(edit self, team: [Worker], box: BoxId, to: Place) {
  @places[box] = to
  @record(:moved(as_team(team), box, to))
}

fn as_team(workers: [Worker]) -> Team { Team { first: workers[0], others: workers[1..] } }

fn Model.record(edit self, happening: Happening) { @entries.push(Entry { at: @now, happening }) }

table column(phase: Phase) -> Str {
  :working or :turning_back => "working"
  :blocked                  => "hallway full"
  :trying(_)                => "stalled"
  :idle                     => "idle"
  :gone(_)                  => "gone"
}

// Adds up the ticks that a role's workers spent in one column of the report.
fn Model.spent(self, role: Role, heading: Str) -> Int {
  @ticks.sum(tick => tick.hands.count(hand => {
    hand.worker.role == role and column(hand.phase) == heading
  }))
}

fn Model.crew_size(self, role: Role) -> Int { @hands.count(hand => hand.worker.role == role) }

// The ticks for which a role's workers were there. If there were none, any whole gives 0%.
fn Model.present(self, role: Role) -> Int {
  max(@crew_size(role) * @ticks.size - @spent(role, "gone"), 1)
}

fn percent(part: Int, whole: Int) -> Text { "{(200 * part + whole) / (2 * whole)}%" }

fn clock(time: Duration) -> Text {
  "0:{(time.seconds() / 60).zero_pad(2)}:{(time.seconds() % 60).zero_pad(2)}"
}

// Returns the report's lines on where the time went, with one space between columns.
fn Model.analysis(self, ending: Ending, tick: Duration) -> List<Text> {
  if @ticks.is_empty() { return [] }

  var lines: List<Text> = ["crew working hallway full stalled idle"]
  for role in [Role.packer, Role.carrier, Role.loader] {
    size = @crew_size(role)
    var line = "{size} {role.name}{if size == 1 { "" } else { "s" }}"
    for heading in ["working", "hallway full", "stalled", "idle"] {
      line.add(" {percent(@spent(role, heading), @present(role))}")
    }

    lines.push(line)
  }

  for hand in @hands {
    :gone(at) = hand.phase else continue
    name = hand.worker.role.name
    lines.push("{name[..1].upper_ascii()}{name[1..]} {hand.worker.number} left at {clock(at)}.")
  }

  for role in [Role.packer, Role.carrier, Role.loader] {
    if @is_short(role) {
      lines.push("Too few {role.name}s are left to finish the move.")
    }
  }

  lines += [@hallway_line(), @curb_line()]
  if ending != :finished { lines + [@busiest_line()] } else { lines + @trial_lines(tick) }
}

fn Model.is_short(self, role: Role) -> Bool {
  here = @hands.count(hand => hand.worker.role == role and hand.phase is not :gone(_))
  for box, place in @places {
    needed = match (role, place) {
      (:packer, :unpacked) | (:loader, :at_curb) => 1
      (:carrier, :staged | :recalled_in_hallway | :recalled_at_curb) => @plan.needs[box].carriers
      else => 0
    }

    if needed > here { return true }
  }

  false
}

fn Model.hallway_line(self) -> Text {
  loads = @ticks.map(tick => @spaces_taken(tick.places))
  peak = loads.max() else 0
  if peak == 0 { return "No boxes waited in the hallway." }

  full = percent(loads.count(load => load == @plan.hallway), loads.size)
  "The hallway was full {full} of the time, and held at most {peak} of {@plan.hallway}."
}

fn Model.curb_line(self) -> Text {
  loads = @ticks.map(tick => tick.places.count(place => place is :at_curb | :recalled_at_curb))
  match loads.max() else 0 {
    0 => "No boxes waited at the curb."
    1 => "At most 1 box waited at the curb."
    peak => "At most {peak} boxes waited at the curb."
  }
}

fn Model.busiest_line(self) -> Text {
  // Each role's whole divides this, so the shares are exact. The sort is stable.
  scale = @present(:packer) * @present(:carrier) * @present(:loader)
  role = [Role.packer, Role.carrier, Role.loader].sorted_by(role => {
    -(@spent(role, "working") + @spent(role, "stalled")) * scale / @present(role)
  })[0]

  is_stalled = @spent(role, "stalled") > @spent(role, "working")
  "Busiest so far: the {role.name}s{if is_stalled { ", mostly stalled." } else { "." }}"
}

fn Model.stuck_count(self) -> Int { @places.count(place => place.name.starts_with("stuck")) }

fn largest_team(plan: Plan) -> Int { plan.needs.map(needs => Int(needs.carriers)).max() else 1 }

// Returns each trial's label, what it's called as a bottleneck, and its plan.
fn changed_plans(real: Plan) -> List<(Text, Text, Plan)> {
  plan = Plan { ..real, events: real.events.filter(event => event.command != :halt) }
  var changes: List<(Text, Text, Plan)> = [
    ("One more packer", "the packers", Plan { ..plan, packers: plan.packers + 1 }),
    ("One more carrier", "the carriers", Plan { ..plan, carriers: plan.carriers + 1 }),
    ("One more loader", "the loaders", Plan { ..plan, loaders: plan.loaders + 1 }),
    ("One more hallway space", "the hallway", Plan { ..plan, hallway: plan.hallway + 1 }),
  ]

  team = largest_team(plan)
  if team >= 2 {
    larger = Plan { ..plan, carriers: plan.carriers + team }
    changes.insert(2, ("{team} more carriers", "the carriers", larger))
  }

  others = plan.events.filter(event => event.command is :cancel(_) | :leave(_))
  if others != plan.events {
    changes.push(("No stalls", "stalled handoffs", Plan { ..plan, events: others }))
  }

  changes
}

fn Model.trial_lines(self, tick: Duration) -> List<Text> {
  var lines = List<Text>(), helpful = List<(Duration, Text)>()
  for (label, name, plan) in changed_plans(@plan) {
    var trial = Model(plan)
    if trial.run(tick) != :finished {
      lines.push("{label}: can't be simulated.")
      continue
    }

    gap = clock(max(trial.now, @now) - min(trial.now, @now))
    var line = "{label}: "
    if trial.now < @now { line.add("{gap} sooner") }
    if trial.now == @now { line.add("same time") }
    if trial.now > @now { line.add("{gap} later") }

    (stuck, real_stuck) = (trial.stuck_count(), @stuck_count())
    if stuck > real_stuck { line.add(", {stuck - real_stuck} more stuck") }
    if stuck < real_stuck { line.add(", {real_stuck - stuck} fewer stuck") }
    lines.push("{line}.")

    // Each saving is scaled up to a whole team's worth of that change, so that nothing is rounded.
    worth = (@now - trial.now) * if label.ends_with("carriers") { 1 } else { largest_team(@plan) }
    if trial.now < @now and stuck <= real_stuck { helpful.push((worth, name)) }
  }

  // The sort is stable.
  best = helpful.sorted_by(each => -each.0).first()?.1 else "none that one change would ease"
  lines + ["Bottleneck: {best}."]
}

// The analysis is whatever comes between the headline and the first room.
fn reported_analysis(text: Str) -> List<Text> {
  lines = text.cut_text("\n\n1\n").0.lines()[1..].filter(line => not line.is_empty())
  lines.map(line => line.words().list().join(" "))
}

fn compare(sample: Sample, halt_at: Int? = none) { compare_plan(sample.plan(halt_at), sample.tick) }

fn compare_plan(plan: Plan, tick: Tick) {
  var model = Model(plan)
  ending = model.run(tick.length)
  (outcome, entries) = samples.run(plan)
  expect entries.map(entry => story(plan, entry)) == model.entries.map(entry => story(plan, entry))
  expect (outcome.ending, outcome.time) == (ending, model.now)
  expect outcome.ledger.boxes.places == model.places
  expect (rehearsal.rehearse(plan) is :standstill(_)) == (ending is :short_of(_))
  expect reported_analysis(samples.report_on(plan, outcome)) == model.analysis(ending, tick.length)
}

fn story(plan: Plan, entry: Entry) -> Text { "{entry.at} {report.log_line(plan.house, entry)}" }

test "a move has the model's steps, times and bottleneck" (sample: Sample, halt_at: Instant?) {
  compare(sample, halt_at)
}

test "a house full of furniture agrees with the model" (house: Furnished, halt_at: Instant?) {
  compare(house.build(), halt_at)
}

test "a move with several teams out at once agrees with the model" (
  house: Furnished,
  more: (Few, Few),
) {
  plan = house.build().plan()
  larger = Plan { ..plan, carriers: plan.carriers + more.0, hallway: plan.hallway + more.1 }
  compare_plan(larger, house.sample.tick)
}

test "a move that workers leave agrees with the model" (
  sample: Sample,
  leaves: Leaves,
  halt_at: Instant?,
) {
  compare_plan(sample.plan_with(leaves, halt_at), sample.tick)
}

test "a move that members of teams leave agrees with the model" (
  house: Furnished,
  leaves: Leaves,
  more: Few,
) {
  plan = house.build().plan_with(leaves)
  compare_plan(Plan { ..plan, carriers: plan.carriers + more }, house.sample.tick)
}

test "a move that's halted after workers have left agrees with the model" (
  house: Furnished,
  leaves: Leaves,
  at: Instant,
) {
  early = leaves.map(((told, role, number)) => (Instant(told * at / 30), role, number))
  compare_plan(house.build().plan_with(early, halt_at: at), house.sample.tick)
}

test "a move whose spare workers have to step in agrees with the model" (
  sample: Sample,
  leaves: Leaves,
  boxes: Few,
) {
  early = leaves.map(((at, role, number)) => (Instant(at / 8), role, number))
  plan = Sample { ..sample, crew: (3, 3, 3), rooms: [boxes / 2, boxes % 2, 0] }.plan_with(early)
  compare_plan(Plan { ..plan, packers: 4, carriers: 6, loaders: 4 }, sample.tick)
}

test "an eventful move agrees with the model, whenever it's halted" {
  for sample in samples.eventful() {
    for at in 0..=40 { compare(sample, at) }
  }
}

test "a worker keeps their place in line when a stall is extended" {
  upsets: samples.Upsets = [(0, :stall_all(:carry, 16)), (16, :stall_all(:carry, 4))]
  compare(Sample { crew: (1, 2, 1), hallway: 1, times: (5, 0, 0), timeout: 5, tries: 1, upsets })
}

test "a carrier who has waited longer fetches the only box back" {
  upsets: samples.Upsets = [(2, :cancel(1))]
  sample = Sample { crew: (1, 2, 1), hallway: 1, times: (0, 1, 1), timeout: 0, tries: 1, upsets }
  compare(Sample { ..sample, rooms: [1, 0, 0] })
}
