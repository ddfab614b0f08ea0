// Runs the command to see what its trials find, and which bottleneck it names.
import server/scenarios { CommandResult, run_command }
import /src/main { with_plan }
import /src/plan as plans
import /src/samples { Furnished, Sample }

// Plays a chief who edits the plan in each way that the report could advise, and runs it again.
// They'd hire a whole team too, but weigh what it saves against its size.
fn best_advice(sample: Sample) -> Text {
  text = sample.text()
  team = sample.plan().needs.map(needs => Int(needs.carriers)).max() else 1
  edits: List<(Text, Int, Text)> = [
    ("the packers", 1, with_more(text, "packers", sample.crew.0)),
    ("the carriers", 1, with_more(text, "carriers", sample.crew.1)),
    ("the carriers", team, with_more(text, "carriers", sample.crew.1, team)),
    ("the loaders", 1, with_more(text, "loaders", sample.crew.2)),
    ("the hallway", 1, with_more(text, "hallway", sample.hallway)),
    ("stalled handoffs", 1, text.lines().filter(line => not line.contains(" stall ")).join("\n")),
  ]

  (real_time, real_stuck) = finish_of(text)
  var best = "none that one change would ease", best_saving = 0s, best_cost = 1
  for (advice, cost, edited) in edits {
    (time, stuck) = finish_of(edited)
    if (real_time - time) * best_cost > best_saving * cost and stuck <= real_stuck {
      best = advice
      best_saving = real_time - time
      best_cost = cost
    }
  }

  best
}

// Returns when a plan's move finishes, and how many boxes it leaves stuck.
fn finish_of(text: Str) -> (Duration, Int) {
  (outcome, _) = samples.run(plans.parse(text))
  (outcome.time, outcome.ledger.boxes.places.count(place => place.name.starts_with("stuck")))
}

fn with_more(text: Str, setting: Str, count: Int, more: Int = 1) -> Text {
  text.replace("{setting} {count}\n", "{setting} {count + more}\n")
}

fn check_advice(sample: Sample) {
  with_plan(sample.text(), () => {
    advice = run_command("plan").stdout.lines().filter(line => line.starts_with("Bottleneck"))
    takes_time = finish_of(sample.text()).0 > 0s
    expect advice.join("\n") == if takes_time { "Bottleneck: {best_advice(sample)}." } else { "" }
  })
}

test "following the report's advice saves the most time" (sample: Sample) with scenarios {
  check_advice(sample)
}

test "with teams, the report's advice saves the most time for each worker hired" (house: Furnished)
    with scenarios {
  check_advice(house.build())
}

test "the hallway is the bottleneck when only a wider one is quicker" with scenarios {
  plan = """
    packers 2
    carriers 10
    loaders 1
    hallway 1
    pack 10s
    carry 3m
    load 1h
    room den a b c d e f g h i j
    at 7m cancel den
    """

  expected = """
    Finished at 0:37:00 with 10 boxes: 10 left at home.

    crew         working  hallway full  stalled  idle
    2 packers         2%            0%       0%   98%
    10 carriers      16%            0%       0%   84%
    1 loader         10%            0%       0%   90%

    The hallway was full 81% of the time, and held at most 1 of 1.
    At most 9 boxes waited at the curb.
    One more packer: same time.
    One more carrier: same time.
    One more loader: same time.
    One more hallway space: 0:15:00 sooner.
    Bottleneck: the hallway.

    den
      back in its room: a b c d e f g h i j

    """

  with_plan(plan, () => {
    expect run_command("plan") == CommandResult { stdout: expected }
  })
}

test "spare packers don't put the blame on the carrier" with scenarios {
  plan = """
    packers 10
    carriers 1
    loaders 1
    hallway 1
    pack 1h
    carry 10m
    room den piano
    """

  expected = """
    Finished at 1:10:30 with 1 box: 1 delivered.

    crew        working  hallway full  stalled  idle
    10 packers       9%            0%       0%   91%
    1 carrier       14%            0%       0%   86%
    1 loader         1%            0%       0%   99%

    No boxes waited in the hallway.
    No boxes waited at the curb.
    One more packer: same time.
    One more carrier: same time.
    One more loader: same time.
    One more hallway space: same time.
    Bottleneck: none that one change would ease.

    den
      delivered: piano

    """

  with_plan(plan, () => {
    expect run_command("plan") == CommandResult { stdout: expected }
  })
}

test "stalls are the bottleneck when they cost the most time" with scenarios {
  plan = """
    packers 1
    carriers 1
    loaders 1
    hallway 1
    pack 1m
    carry 1m
    load 10s
    timeout 5m
    room den a b
    at 0s stall carry 6m
    """

  expected = """
    Finished at 0:07:10 with 2 boxes: 2 delivered.

    crew       working  hallway full  stalled  idle
    1 packer       28%            0%       0%   72%
    1 carrier      28%            0%      56%   16%
    1 loader        5%            0%       0%   95%

    The hallway was full 56% of the time, and held at most 1 of 1.
    No boxes waited at the curb.
    One more packer: same time.
    One more carrier: 0:00:50 sooner.
    One more loader: same time.
    One more hallway space: same time.
    No stalls: 0:04:00 sooner.
    Bottleneck: stalled handoffs.

    den
      delivered: a b

    """

  with_plan(plan, () => {
    expect run_command("plan") == CommandResult { stdout: expected }
  })
}

test "a change that leaves more boxes stuck isn't the bottleneck" with scenarios {
  plan = """
    packers 3
    carriers 3
    loaders 1
    hallway 3
    pack 10s
    carry 10s
    load 1m
    timeout 30s
    tries 1
    room den a b c
    at 0s stall load 2m
    """

  expected = """
    Finished at 0:03:50 with 3 boxes: 2 delivered, 1 stuck.

    crew        working  hallway full  stalled  idle
    3 packers        4%            0%       0%   96%
    3 carriers       4%            0%       0%   96%
    1 loader        78%            0%      13%    9%

    No boxes waited in the hallway.
    At most 2 boxes waited at the curb.
    One more packer: same time.
    One more carrier: same time.
    One more loader: 0:01:00 sooner, 1 more stuck.
    One more hallway space: same time.
    No stalls: 0:00:30 sooner, 1 fewer stuck.
    Bottleneck: stalled handoffs.

    den
      stuck at the curb, couldn't be loaded: a
      delivered: b c

    """

  with_plan(plan, () => {
    expect run_command("plan") == CommandResult { exit_code: 1, stdout: expected }
  })
}

test "of two changes that save as much, the earlier line is the bottleneck" with scenarios {
  plan = """
    packers 1
    carriers 3
    loaders 2
    hallway 3
    pack 1m
    carry 1m
    load 3m
    room den a b c d
    """

  expected = """
    Finished at 0:09:00 with 4 boxes: 4 delivered.

    crew        working  hallway full  stalled  idle
    1 packer        44%            0%       0%   56%
    3 carriers      15%            0%       0%   85%
    2 loaders       67%            0%       0%   33%

    No boxes waited in the hallway.
    At most 1 box waited at the curb.
    One more packer: 0:01:00 sooner.
    One more carrier: same time.
    One more loader: 0:01:00 sooner.
    One more hallway space: same time.
    Bottleneck: the packers.

    den
      delivered: a b c d

    """

  with_plan(plan, () => {
    expect run_command("plan") == CommandResult { stdout: expected }
  })
}

test "the carriers are the bottleneck when it takes a whole team to help" with scenarios {
  plan = """
    packers 1
    carriers 2
    loaders 1
    hallway 2
    room hall box*4
    room den sofa*20
    for den carriers 2 carry 10m
    """

  expected = """
    Finished at 3:30:30 with 24 boxes: 24 delivered.

    crew        working  hallway full  stalled  idle
    1 packer        23%           63%       0%   14%
    2 carriers      96%            0%       0%    4%
    1 loader         6%            0%       0%   94%

    The hallway was full 84% of the time, and held at most 2 of 2.
    No boxes waited at the curb.
    One more packer: 0:04:00 sooner.
    One more carrier: same time.
    2 more carriers: 1:38:00 sooner.
    One more loader: same time.
    One more hallway space: same time.
    Bottleneck: the carriers.

    hall
      delivered: box1 box2 box3 box4

    den
      delivered: sofa1 sofa2 sofa3 sofa4 sofa5 sofa6 sofa7 sofa8 sofa9 sofa10 sofa11 sofa12 sofa13 sofa14 sofa15 sofa16 sofa17 sofa18 sofa19 sofa20

    """

  with_plan(plan, () => {
    expect run_command("plan") == CommandResult { stdout: expected }
  })
}

test "a team's saving counts per carrier, and a tie goes to the earlier line" with scenarios {
  plan = """
    packers 1
    carriers 3
    loaders 1
    hallway 2
    room hall box*2
    room den piano*3
    for den carriers 3 carry 6m
    """

  expected = """
    Finished at 0:24:30 with 5 boxes: 5 delivered.

    crew        working  hallway full  stalled  idle
    1 packer        41%            0%       0%   59%
    3 carriers      76%            0%       0%   24%
    1 loader        10%            0%       0%   90%

    The hallway was full 8% of the time, and held at most 2 of 2.
    No boxes waited at the curb.
    One more packer: 0:02:00 sooner.
    One more carrier: same time.
    3 more carriers: 0:06:00 sooner.
    One more loader: same time.
    One more hallway space: same time.
    Bottleneck: the packers.

    hall
      delivered: box1 box2

    den
      delivered: piano1 piano2 piano3

    """

  with_plan(plan, () => {
    expect run_command("plan") == CommandResult { stdout: expected }
  })
}

test "a trial runs past the plan's halt, and may finish later" with scenarios {
  plan = """
    packers 3
    carriers 1
    loaders 2
    hallway 3
    pack 3m
    carry 2m
    load 1m
    room den a b c d
    at 6m cancel den
    at 750s halt
    """

  expected = """
    Finished at 0:12:00 with 4 boxes: 4 left at home.

    crew       working  hallway full  stalled  idle
    3 packers      33%            0%       0%   67%
    1 carrier      75%            0%       0%   25%
    2 loaders       4%            0%       0%   96%

    The hallway was full 0% of the time, and held at most 2 of 3.
    At most 1 box waited at the curb.
    One more packer: 0:02:00 later.
    One more carrier: 0:02:00 sooner.
    One more loader: same time.
    One more hallway space: same time.
    Bottleneck: the carriers.

    den
      back in its room: a b c
      never left its room: d

    """

  with_plan(plan, () => {
    expect run_command("plan") == CommandResult { stdout: expected }
  })
}

test "a trial can't be simulated if it frees a box for a loader who has gone" with scenarios {
  plan = """
    packers 1
    carriers 1
    loaders 1
    hallway 2
    room den a b
    at 0s stall stage den/b forever
    at 4m leave loader 1
    """

  expected = """
    Finished at 0:05:30 with 2 boxes: 1 delivered, 1 stuck.

    crew       working  hallway full  stalled  idle
    1 packer       73%            0%      27%    0%
    1 carrier      18%            0%       0%   82%
    1 loader       13%            0%       0%   88%

    Loader 1 left at 0:04:00.
    No boxes waited in the hallway.
    No boxes waited at the curb.
    One more packer: 0:02:00 sooner.
    One more carrier: same time.
    One more loader: same time.
    One more hallway space: same time.
    No stalls: can't be simulated.
    Bottleneck: the packers.

    den
      delivered: a
      stuck in its room, couldn't be staged: b

    """

  with_plan(plan, () => {
    expect run_command("plan") == CommandResult { exit_code: 1, stdout: expected }
  })
}
