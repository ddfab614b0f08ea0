// Runs the command on boxes that take several spaces, or a team of carriers.
import server/scenarios { CommandResult, run_command }
import /src/main { with_plan }

test "a surveyed house is reported, and its trials keep the for lines" with scenarios {
  plan = """
    packers 2
    carriers 2
    loaders 1
    hallway 3
    room den box*3 sofa
    room attic chair*2 trunk
    for den/sofa space 3 carriers 2 pack 5m carry 4m load 2m
    for attic/chair*2 pack 1m
    for attic/trunk carry 5m
    for attic carry 3m
    load 20s
    """

  expected = """
    Finished at 0:18:20 with 7 boxes: 7 delivered.

    crew        working  hallway full  stalled  idle
    2 packers       41%            3%       0%   56%
    2 carriers      60%            0%       0%   40%
    1 loader        22%            0%       0%   78%

    The hallway was full 11% of the time, and held at most 3 of 3.
    At most 1 box waited at the curb.
    One more packer: 0:01:20 sooner.
    One more carrier: 0:04:00 sooner.
    2 more carriers: 0:05:00 sooner.
    One more loader: same time.
    One more hallway space: same time.
    Bottleneck: the carriers.

    den
      delivered: box1 box2 box3 sofa

    attic
      delivered: chair1 chair2 trunk

    """

  with_plan(plan, () => {
    expect run_command("plan") == CommandResult { stdout: expected }
  })
}

test "a small box waits behind a bigger one" with scenarios {
  plan = """
    packers 2
    carriers 1
    loaders 1
    hallway 2
    pack 1m
    carry 3m
    room den box*2 desk lamp
    for den/desk space 2
    """

  expected = """
    0:00:00  den/box1: being packed (packer 1)
    0:00:00  den/box2: being packed (packer 2)
    0:01:00  den/box1: in the hallway (packer 1)
    0:01:00  den/box2: in the hallway (packer 2)
    0:01:00  den/box1: on the way to the curb (carrier 1)
    0:01:00  den/desk: being packed (packer 1)
    0:01:00  den/lamp: being packed (packer 2)
    0:04:00  den/box1: at the curb (carrier 1)
    0:04:00  den/box1: being loaded (loader 1)
    0:04:00  den/box2: on the way to the curb (carrier 1)
    0:04:00  den/desk: in the hallway (packer 1)
    0:04:30  den/box1: on the truck (loader 1)
    0:07:00  den/box2: at the curb (carrier 1)
    0:07:00  den/box2: being loaded (loader 1)
    0:07:00  den/desk: on the way to the curb (carrier 1)
    0:07:00  den/lamp: in the hallway (packer 2)
    0:07:30  den/box2: on the truck (loader 1)
    0:10:00  den/desk: at the curb (carrier 1)
    0:10:00  den/desk: being loaded (loader 1)
    0:10:00  den/lamp: on the way to the curb (carrier 1)
    0:10:30  den/desk: on the truck (loader 1)
    0:13:00  den/lamp: at the curb (carrier 1)
    0:13:00  den/lamp: being loaded (loader 1)
    0:13:30  den/lamp: on the truck (loader 1)

    Finished at 0:13:30 with 4 boxes: 4 delivered.

    crew       working  hallway full  stalled  idle
    2 packers      15%           26%       0%   59%
    1 carrier      89%            0%       0%   11%
    1 loader       15%            0%       0%   85%

    The hallway was full 22% of the time, and held at most 2 of 2.
    No boxes waited at the curb.
    One more packer: same time.
    One more carrier: 0:05:30 sooner.
    One more loader: same time.
    One more hallway space: same time.
    Bottleneck: the carriers.

    den
      delivered: box1 box2 desk lamp

    """

  with_plan(plan, () => {
    expect run_command("plan --log") == CommandResult { stdout: expected }
  })
}

test "a team's job waits for enough carriers, who take no other meanwhile" with scenarios {
  plan = """
    packers 3
    carriers 2
    loaders 1
    hallway 4
    pack 1m
    room den lamp sofa books
    for den/lamp carry 3m
    for den/sofa space 2 carriers 2
    """

  expected = """
    0:00:00  den/lamp: being packed (packer 1)
    0:00:00  den/sofa: being packed (packer 2)
    0:00:00  den/books: being packed (packer 3)
    0:01:00  den/lamp: in the hallway (packer 1)
    0:01:00  den/sofa: in the hallway (packer 2)
    0:01:00  den/books: in the hallway (packer 3)
    0:01:00  den/lamp: on the way to the curb (carrier 1)
    0:04:00  den/lamp: at the curb (carrier 1)
    0:04:00  den/sofa: on the way to the curb (carriers 1+2)
    0:04:00  den/lamp: being loaded (loader 1)
    0:04:30  den/lamp: on the truck (loader 1)
    0:05:00  den/sofa: at the curb (carriers 1+2)
    0:05:00  den/sofa: being loaded (loader 1)
    0:05:00  den/books: on the way to the curb (carrier 1)
    0:05:30  den/sofa: on the truck (loader 1)
    0:06:00  den/books: at the curb (carrier 1)
    0:06:00  den/books: being loaded (loader 1)
    0:06:30  den/books: on the truck (loader 1)

    Finished at 0:06:30 with 3 boxes: 3 delivered.

    crew        working  hallway full  stalled  idle
    3 packers       15%            0%       0%   85%
    2 carriers      46%            0%       0%   54%
    1 loader        23%            0%       0%   77%

    The hallway was full 0% of the time, and held at most 3 of 4.
    No boxes waited at the curb.
    One more packer: same time.
    One more carrier: 0:02:00 sooner.
    2 more carriers: 0:02:00 sooner.
    One more loader: same time.
    One more hallway space: same time.
    Bottleneck: the carriers.

    den
      delivered: lamp sofa books

    """

  with_plan(plan, () => {
    expect run_command("plan --log") == CommandResult { stdout: expected }
  })
}

test "a team leaves a canceled box at the curb, and fetches it once it fits" with scenarios {
  plan = """
    packers 1
    carriers 2
    loaders 1
    hallway 3
    pack 1m
    room den sofa
    room hall box*3
    for den/sofa space 3 carriers 2 carry 3m
    at 2m30s cancel den
    """

  expected = """
    0:00:00  den/sofa: being packed (packer 1)
    0:01:00  den/sofa: in the hallway (packer 1)
    0:01:00  den/sofa: on the way to the curb (carriers 1+2)
    0:01:00  hall/box1: being packed (packer 1)
    0:02:00  hall/box1: in the hallway (packer 1)
    0:02:00  hall/box2: being packed (packer 1)
    0:02:30  cancel den
    0:02:30  den/sofa: on the way to the curb, waiting to turn back
    0:04:00  den/sofa: at the curb, waiting to go back (carriers 1+2)
    0:04:00  hall/box1: on the way to the curb (carrier 1)
    0:05:00  hall/box1: at the curb (carrier 1)
    0:05:00  hall/box1: being loaded (loader 1)
    0:05:00  den/sofa: in the hallway, going back (carriers 1+2)
    0:05:30  hall/box1: on the truck (loader 1)
    0:08:00  den/sofa: back in its room (carriers 1+2)
    0:08:00  hall/box2: in the hallway (packer 1)
    0:08:00  hall/box3: being packed (packer 1)
    0:08:00  hall/box2: on the way to the curb (carrier 1)
    0:09:00  hall/box3: in the hallway (packer 1)
    0:09:00  hall/box2: at the curb (carrier 1)
    0:09:00  hall/box2: being loaded (loader 1)
    0:09:00  hall/box3: on the way to the curb (carrier 2)
    0:09:30  hall/box2: on the truck (loader 1)
    0:10:00  hall/box3: at the curb (carrier 2)
    0:10:00  hall/box3: being loaded (loader 1)
    0:10:30  hall/box3: on the truck (loader 1)

    Finished at 0:10:30 with 4 boxes: 3 delivered, 1 left at home.

    crew        working  hallway full  stalled  idle
    1 packer        38%           48%       0%   14%
    2 carriers      71%            0%       0%   29%
    1 loader        14%            0%       0%   86%

    The hallway was full 29% of the time, and held at most 3 of 3.
    At most 1 box waited at the curb.
    One more packer: 0:01:30 sooner.
    One more carrier: 0:02:30 sooner.
    2 more carriers: 0:02:30 sooner.
    One more loader: same time.
    One more hallway space: 0:02:30 sooner.
    Bottleneck: the carriers.

    den
      back in its room: sofa

    hall
      delivered: box1 box2 box3

    """

  with_plan(plan, () => {
    expect run_command("plan --log") == CommandResult { stdout: expected }
  })
}

test "a team shares one set of tries" with scenarios {
  plan = """
    packers 1
    carriers 3
    loaders 1
    hallway 2
    tries 2
    room den piano
    for den/piano space 2 carriers 3 carry 5m
    at 0s stall carry den/piano forever
    """

  expected = """
    0:00:00  stall carry den/piano forever
    0:00:00  den/piano: being packed (packer 1)
    0:02:00  den/piano: in the hallway (packer 1)
    0:02:00  den/piano: on the way to the curb (carriers 1+2+3)
    0:07:30  den/piano: carry timed out on try 1 (carriers 1+2+3)
    0:08:00  den/piano: carry timed out on try 2 (carriers 1+2+3)
    0:08:00  den/piano: stuck at the curb, couldn't be handed over (carriers 1+2+3)

    Finished at 0:08:00 with 1 box: 1 stuck.

    crew        working  hallway full  stalled  idle
    1 packer        25%            0%       0%   75%
    3 carriers      63%            0%      13%   25%
    1 loader         0%            0%       0%  100%

    No boxes waited in the hallway.
    No boxes waited at the curb.
    One more packer: same time.
    One more carrier: same time.
    3 more carriers: same time.
    One more loader: same time.
    One more hallway space: same time.
    No stalls: 0:00:30 sooner, 1 fewer stuck.
    Bottleneck: stalled handoffs.

    den
      stuck at the curb, couldn't be handed over: piano

    """

  with_plan(plan, () => {
    expect run_command("plan --log") == CommandResult { exit_code: 1, stdout: expected }
  })
}

test "a halted move names the team that has each box" with scenarios {
  plan = """
    packers 2
    carriers 3
    loaders 1
    hallway 5
    pack 1m
    room den lamp sofa bed
    for den space 2 carriers 2 carry 10m
    for den/lamp space 1 carriers 1
    for den/bed space 3
    at 5m halt
    """

  expected = """
    Halted at 0:05:00 with 3 boxes: 3 unfinished.

    crew        working  hallway full  stalled  idle
    2 packers       30%            0%       0%   70%
    3 carriers      80%            0%       0%   20%
    1 loader         0%            0%       0%  100%

    The hallway was full 0% of the time, and held at most 3 of 5.
    No boxes waited at the curb.
    Busiest so far: the carriers.

    den
      on the way to the curb (carrier 1): lamp
      on the way to the curb (carriers 2+3): sofa
      in the hallway: bed

    """

  with_plan(plan, () => {
    expect run_command("plan") == CommandResult { exit_code: 3, stdout: expected }
  })
}
