// These tests run the real main on a simulated machine. Those on its report, log and exit codes are
// here, and those on each other subject have a file in command/.
import server/scenarios { CommandResult, run_command }
import ./samples { Instant, Sample }

pub const small_move = """
  packers 1
  carriers 1
  loaders 1
  hallway 1
  pack 10s
  carry 10s
  load 10s
  room den tv books
  room attic trunk lamp

  """

// Runs a scene on a machine that has this text in the file "plan".
pub fn with_plan(text: Str, scene: fn()) {
  scenarios.run(main, autostart: false, files: [("plan", text)], scene)
}

const flat_plan: [u8] = embed "../examples/flat.plan"
const readme: [u8] = embed "../README.md"

// README.md indents what it shows.
fn is_in_readme(text: Str) -> Bool { readme.utf8_lossy().replace("\n    ", "\n").contains(text) }

test "the example prints what README.md shows" with scenarios {
  expected = """
    Finished at 0:17:15 with 11 boxes: 6 delivered, 4 left at home, 1 stuck.

    crew       working  hallway full  stalled  idle
    3 packers      43%           28%       0%   30%
    1 carrier      81%            0%       4%   14%
    1 loader       22%            0%       9%   70%

    The hallway was full 68% of the time, and held at most 2 of 2.
    At most 3 boxes waited at the curb.
    One more packer: same time.
    One more carrier: 0:06:45 sooner.
    One more loader: 0:01:00 sooner.
    One more hallway space: same time.
    No stalls: 0:02:45 sooner, 1 fewer stuck.
    Bottleneck: the carriers.

    kitchen
      delivered: plates pots pans
      stuck at the curb, couldn't be loaded: glasses

    study
      back in its room: desk books files lamp

    bedroom
      delivered: linen coats mirror

    """

  expect is_in_readme(flat_plan.utf8_lossy()) and is_in_readme(expected)
  with_plan(flat_plan.utf8_lossy(), () => {
    expect run_command("plan") == CommandResult { exit_code: 1, stdout: expected }
  })
}

test "a finished move reports every box" with scenarios {
  expected = """
    Finished at 0:01:00 with 4 boxes: 4 delivered.

    crew       working  hallway full  stalled  idle
    1 packer       67%            0%       0%   33%
    1 carrier      67%            0%       0%   33%
    1 loader       67%            0%       0%   33%

    No boxes waited in the hallway.
    No boxes waited at the curb.
    One more packer: same time.
    One more carrier: same time.
    One more loader: same time.
    One more hallway space: same time.
    Bottleneck: none that one change would ease.

    den
      delivered: tv books

    attic
      delivered: trunk lamp

    """

  with_plan(small_move, () => {
    expect run_command("plan") == CommandResult { stdout: expected }
  })
}

test "a move with no boxes gets no analysis" with scenarios {
  plan = """
    packers 1
    carriers 1
    loaders 1
    hallway 2
    room den
    """

  expected = """
    Finished at 0:00:00 with 0 boxes.

    den

    """

  with_plan(plan, () => {
    expect run_command("plan") == CommandResult { stdout: expected }
  })
}

test "a missing plan is reported, and there's help" with scenarios {
  with_plan("", () => {
    expect run_command("x")
      == CommandResult { exit_code: 2, stderr: "crew: \"x\": no such file or folder\n" }
    expect run_command("--help").stdout.contains("usage")
  })
}

test "a stuck box is reported, and the exit code is 1" with scenarios {
  with_plan("{small_move}at 0s stall load den/books forever", () => {
    run = run_command("plan")
    expect run.exit_code == 1
    expect run.stdout.starts_with("Finished at 0:02:30 with 4 boxes: 3 delivered, 1 stuck.\n")
    expect run.stdout.contains("  stuck at the curb, couldn't be loaded: books\n")
  })
}

test "a box counts as stuck whichever handoff was given up" with scenarios {
  (events, label) = each(
    ("at 0s stall stage attic/trunk forever", "stuck in its room, couldn't be staged"),
    ("at 0s stall carry attic/trunk forever", "stuck at the curb, couldn't be handed over"),
    ("at 0s stall return forever\nat 35s cancel attic", "stuck at the curb, couldn't be returned"),
  )

  with_plan("{small_move}{events}", () => {
    run = run_command("plan")
    expect run.exit_code == 1
    expect run.stdout.lines()[0].ends_with(", 1 stuck.")
    expect run.stdout.contains("  {label}: trunk\n")
  })
}

test "a halted move reports where every box is" with scenarios {
  expected = """
    Halted at 0:00:38 with 4 boxes: 1 on the truck, 1 left at home, 2 unfinished.

    crew       working  hallway full  stalled  idle
    1 packer       92%            0%       0%    8%
    1 carrier      74%            0%       0%   26%
    1 loader       47%            0%       0%   53%

    The hallway was full 8% of the time, and held at most 1 of 1.
    No boxes waited at the curb.
    Busiest so far: the packers.

    den
      on the truck: tv
      being loaded (loader 1): books

    attic
      in the hallway, going back (carrier 1): trunk
      never left its room: lamp

    """

  with_plan("{small_move}at 35s cancel attic\nat 38s halt", () => {
    expect run_command("plan") == CommandResult { exit_code: 3, stdout: expected }
  })
}

test "a halted move gets no trials, and names the busiest role" with scenarios {
  plan = """
    packers 1
    carriers 1
    loaders 1
    hallway 1
    pack 10s
    carry 10s
    timeout 5m
    room den a b c
    at 0s stall carry forever
    at 2m halt
    """

  expected = """
    Halted at 0:02:00 with 3 boxes: 3 unfinished.

    crew       working  hallway full  stalled  idle
    1 packer       25%           75%       0%    0%
    1 carrier       8%            0%      83%    8%
    1 loader        0%            0%       0%  100%

    The hallway was full 83% of the time, and held at most 1 of 1.
    No boxes waited at the curb.
    Busiest so far: the carriers, mostly stalled.

    den
      on the way to the curb (carrier 1): a
      in the hallway: b
      being packed (packer 1): c

    """

  with_plan(plan, () => {
    expect run_command("plan") == CommandResult { exit_code: 3, stdout: expected }
  })
}

test "a halt just after a cancel reports the boxes that are waiting to go back" with scenarios {
  plan = """
    packers 1
    carriers 1
    loaders 1
    hallway 1
    pack 3s
    carry 8s
    load 19s
    room den box*9
    at 45s cancel den
    at 46s halt
    """

  expected = """
    Halted at 0:00:46 with 9 boxes: 1 on the truck, 2 left at home, 6 unfinished.

    crew       working  hallway full  stalled  idle
    1 packer       50%           48%       0%    2%
    1 carrier      93%            0%       0%    7%
    1 loader       74%            0%       0%   26%

    The hallway was full 87% of the time, and held at most 1 of 1.
    At most 4 boxes waited at the curb.
    Busiest so far: the carriers.

    den
      on the truck: box1
      at the curb, waiting to go back: box2 box3 box4 box5
      on the way to the curb, waiting to turn back (carrier 1): box6
      in the hallway, waiting to go back: box7
      never left its room: box8 box9

    """

  with_plan(plan, () => {
    expect run_command("plan") == CommandResult { exit_code: 3, stdout: expected }
  })
}

test "a halt decides the exit code, even if a box is stuck" with scenarios {
  with_plan("{small_move}tries 1\nat 0s stall stage den/tv forever\nat 45s halt", () => {
    run = run_command("plan")
    expect run.exit_code == 3
    expect run.stdout.starts_with("Halted at 0:00:45 with 4 boxes: 1 stuck, 3 unfinished.\n")
  })
}

test "the exit code agrees with the report" (sample: Sample, halt_at: Instant?) with scenarios {
  with_plan(sample.text(halt_at), () => {
    run = run_command("plan")
    has_stuck_box = run.stdout.contains("\n  stuck ")
    expect run.exit_code
      == if run.stdout.starts_with("Halted") { 3 } else if has_stuck_box { 1 } else { 0 }
  })
}

test "--log tells the story of the move" with scenarios {
  events = """
    tries 2
    timeout 2s
    at 0s stall stage den/books forever
    at 22s stall return 1m
    at 26s cancel attic
    at 30s halt
    """

  expected = """
    0:00:00  stall stage den/books forever
    0:00:00  den/tv: being packed (packer 1)
    0:00:10  den/tv: in the hallway (packer 1)
    0:00:10  den/tv: on the way to the curb (carrier 1)
    0:00:10  den/books: being packed (packer 1)
    0:00:20  den/tv: at the curb (carrier 1)
    0:00:20  den/tv: being loaded (loader 1)
    0:00:22  stall return 1m0s
    0:00:22  den/books: stage timed out on try 1 (packer 1)
    0:00:24  den/books: stage timed out on try 2 (packer 1)
    0:00:24  den/books: stuck in its room, couldn't be staged (packer 1)
    0:00:24  attic/trunk: being packed (packer 1)
    0:00:26  cancel attic
    0:00:26  attic/trunk: never left its room
    0:00:26  attic/lamp: never left its room
    0:00:30  halt

    Halted at 0:00:30
    """

  with_plan("{small_move}{events}", () => {
    expect run_command("plan --log").stdout.first_bytes(expected.size) == expected
  })
}

test "--log calls a handoff by the plan's word for it" with scenarios {
  with_plan("{small_move}at 0s stall return forever\nat 15s cancel den", () => {
    expect run_command("plan --log").stdout
      .contains("0:00:55  den/tv: return timed out on try 1 (carrier 1)\n")
  })
}

test "--log shows each try at staging a box and at returning one" with scenarios {
  plan = """
    packers 1
    carriers 1
    loaders 1
    hallway 2
    tries 2
    room den a b
    room attic c
    at 0s stall stage attic/c forever
    at 0s stall return den/b forever
    at 4m30s cancel den
    """

  expected = """
    0:00:00  stall stage attic/c forever
    0:00:00  stall return den/b forever
    0:00:00  den/a: being packed (packer 1)
    0:02:00  den/a: in the hallway (packer 1)
    0:02:00  den/a: on the way to the curb (carrier 1)
    0:02:00  den/b: being packed (packer 1)
    0:03:00  den/a: at the curb (carrier 1)
    0:03:00  den/a: being loaded (loader 1)
    0:03:30  den/a: on the truck (loader 1)
    0:04:00  den/b: in the hallway (packer 1)
    0:04:00  den/b: on the way to the curb (carrier 1)
    0:04:00  attic/c: being packed (packer 1)
    0:04:30  cancel den
    0:04:30  den/b: on the way to the curb, waiting to turn back
    0:04:30  den/b: in the hallway, going back (carrier 1)
    0:06:00  den/b: return timed out on try 1 (carrier 1)
    0:06:30  attic/c: stage timed out on try 1 (packer 1)
    0:06:30  den/b: return timed out on try 2 (carrier 1)
    0:06:30  den/b: stuck at the curb, couldn't be returned (carrier 1)
    0:07:00  attic/c: stage timed out on try 2 (packer 1)
    0:07:00  attic/c: stuck in its room, couldn't be staged (packer 1)

    Finished at 0:07:00 with 3 boxes: 1 delivered, 2 stuck.

    crew       working  hallway full  stalled  idle
    1 packer       86%            0%      14%    0%
    1 carrier      36%            0%      14%   50%
    1 loader        7%            0%       0%   93%

    The hallway was full 0% of the time, and held at most 1 of 2.
    No boxes waited at the curb.
    One more packer: 0:00:30 sooner.
    One more carrier: same time.
    One more loader: same time.
    One more hallway space: same time.
    No stalls: 0:00:30 later, 2 fewer stuck.
    Bottleneck: the packers.

    den
      delivered: a
      stuck at the curb, couldn't be returned: b

    attic
      stuck in its room, couldn't be staged: c

    """

  with_plan(plan, () => {
    expect run_command("plan --log") == CommandResult { exit_code: 1, stdout: expected }
  })
}
