// Runs the command on plans in which workers go home early, and may leave their role short.
import server/scenarios { CommandResult, run_command }
import /src/main { small_move, with_plan }

test "an idle worker goes at once, and the shares are of the time that they were there"
    with scenarios {
  plan = """
    packers 2
    carriers 2
    loaders 1
    hallway 2
    pack 1m
    carry 2m
    room den box*4
    at 30s leave carrier 1
    """

  expected = """
    0:00:00  den/box1: being packed (packer 1)
    0:00:00  den/box2: being packed (packer 2)
    0:00:30  leave carrier 1
    0:01:00  den/box1: in the hallway (packer 1)
    0:01:00  den/box2: in the hallway (packer 2)
    0:01:00  den/box1: on the way to the curb (carrier 2)
    0:01:00  den/box3: being packed (packer 1)
    0:01:00  den/box4: being packed (packer 2)
    0:02:00  den/box3: in the hallway (packer 1)
    0:03:00  den/box1: at the curb (carrier 2)
    0:03:00  den/box1: being loaded (loader 1)
    0:03:00  den/box2: on the way to the curb (carrier 2)
    0:03:00  den/box4: in the hallway (packer 2)
    0:03:30  den/box1: on the truck (loader 1)
    0:05:00  den/box2: at the curb (carrier 2)
    0:05:00  den/box2: being loaded (loader 1)
    0:05:00  den/box3: on the way to the curb (carrier 2)
    0:05:30  den/box2: on the truck (loader 1)
    0:07:00  den/box3: at the curb (carrier 2)
    0:07:00  den/box3: being loaded (loader 1)
    0:07:00  den/box4: on the way to the curb (carrier 2)
    0:07:30  den/box3: on the truck (loader 1)
    0:09:00  den/box4: at the curb (carrier 2)
    0:09:00  den/box4: being loaded (loader 1)
    0:09:30  den/box4: on the truck (loader 1)

    Finished at 0:09:30 with 4 boxes: 4 delivered.

    crew        working  hallway full  stalled  idle
    2 packers       21%            5%       0%   74%
    2 carriers      80%            0%       0%   20%
    1 loader        21%            0%       0%   79%

    Carrier 1 left at 0:00:30.
    The hallway was full 32% of the time, and held at most 2 of 2.
    No boxes waited at the curb.
    One more packer: same time.
    One more carrier: 0:03:30 sooner.
    One more loader: same time.
    One more hallway space: same time.
    Bottleneck: the carriers.

    den
      delivered: box1 box2 box3 box4

    """

  with_plan(plan, () => {
    expect run_command("plan --log") == CommandResult { stdout: expected }
  })
}

test "a worker who's leaving stays through a wait for space, or a stall" with scenarios {
  plan = """
    packers 2
    carriers 1
    loaders 2
    hallway 1
    pack 1m
    carry 2m
    tries 2
    room den box*5
    at 0s stall load den/box1 forever
    at 3m45s leave loader 1
    at 2m30s leave packer 2
    """

  expected = """
    0:00:00  stall load den/box1 forever
    0:00:00  den/box1: being packed (packer 1)
    0:00:00  den/box2: being packed (packer 2)
    0:01:00  den/box1: in the hallway (packer 1)
    0:01:00  den/box1: on the way to the curb (carrier 1)
    0:01:00  den/box3: being packed (packer 1)
    0:01:00  den/box2: in the hallway (packer 2)
    0:01:00  den/box4: being packed (packer 2)
    0:02:30  leave packer 2
    0:03:00  den/box1: at the curb (carrier 1)
    0:03:00  den/box1: being loaded (loader 1)
    0:03:00  den/box2: on the way to the curb (carrier 1)
    0:03:00  den/box3: in the hallway (packer 1)
    0:03:00  den/box5: being packed (packer 1)
    0:03:45  leave loader 1
    0:04:00  den/box1: load timed out on try 1 (loader 1)
    0:04:30  den/box1: load timed out on try 2 (loader 1)
    0:04:30  den/box1: stuck at the curb, couldn't be loaded (loader 1)
    0:05:00  den/box2: at the curb (carrier 1)
    0:05:00  den/box2: being loaded (loader 2)
    0:05:00  den/box3: on the way to the curb (carrier 1)
    0:05:00  den/box4: in the hallway (packer 2)
    0:05:30  den/box2: on the truck (loader 2)
    0:07:00  den/box3: at the curb (carrier 1)
    0:07:00  den/box3: being loaded (loader 2)
    0:07:00  den/box4: on the way to the curb (carrier 1)
    0:07:00  den/box5: in the hallway (packer 1)
    0:07:30  den/box3: on the truck (loader 2)
    0:09:00  den/box4: at the curb (carrier 1)
    0:09:00  den/box4: being loaded (loader 2)
    0:09:00  den/box5: on the way to the curb (carrier 1)
    0:09:30  den/box4: on the truck (loader 2)
    0:11:00  den/box5: at the curb (carrier 1)
    0:11:00  den/box5: being loaded (loader 2)
    0:11:30  den/box5: on the truck (loader 2)

    Finished at 0:11:30 with 5 boxes: 4 delivered, 1 stuck.

    crew       working  hallway full  stalled  idle
    2 packers      30%           42%       0%   27%
    1 carrier      87%            0%       0%   13%
    2 loaders      16%            0%       6%   78%

    Packer 2 left at 0:05:00.
    Loader 1 left at 0:04:30.
    The hallway was full 70% of the time, and held at most 1 of 1.
    No boxes waited at the curb.
    One more packer: same time.
    One more carrier: 0:04:00 sooner.
    One more loader: same time.
    One more hallway space: same time.
    No stalls: same time, 1 fewer stuck.
    Bottleneck: the carriers.

    den
      stuck at the curb, couldn't be loaded: box1
      delivered: box2 box3 box4 box5

    """

  with_plan(plan, () => {
    expect run_command("plan --log") == CommandResult { exit_code: 1, stdout: expected }
  })
}

test "a carrier who's leaving turns back with a canceled box first" with scenarios {
  plan = """
    packers 1
    carriers 2
    loaders 1
    hallway 2
    pack 1m
    carry 2m
    room den tv
    room hall box*2
    at 90s leave carrier 1
    at 2m cancel den
    """

  expected = """
    0:00:00  den/tv: being packed (packer 1)
    0:01:00  den/tv: in the hallway (packer 1)
    0:01:00  den/tv: on the way to the curb (carrier 1)
    0:01:00  hall/box1: being packed (packer 1)
    0:01:30  leave carrier 1
    0:02:00  cancel den
    0:02:00  den/tv: on the way to the curb, waiting to turn back
    0:02:00  hall/box1: in the hallway (packer 1)
    0:02:00  hall/box1: on the way to the curb (carrier 2)
    0:02:00  hall/box2: being packed (packer 1)
    0:02:00  den/tv: in the hallway, going back (carrier 1)
    0:03:00  hall/box2: in the hallway (packer 1)
    0:04:00  den/tv: back in its room (carrier 1)
    0:04:00  hall/box1: at the curb (carrier 2)
    0:04:00  hall/box1: being loaded (loader 1)
    0:04:00  hall/box2: on the way to the curb (carrier 2)
    0:04:30  hall/box1: on the truck (loader 1)
    0:06:00  hall/box2: at the curb (carrier 2)
    0:06:00  hall/box2: being loaded (loader 1)
    0:06:30  hall/box2: on the truck (loader 1)

    Finished at 0:06:30 with 3 boxes: 2 delivered, 1 left at home.

    crew        working  hallway full  stalled  idle
    1 packer        46%            0%       0%   54%
    2 carriers      67%            0%       0%   33%
    1 loader        15%            0%       0%   85%

    Carrier 1 left at 0:04:00.
    The hallway was full 15% of the time, and held at most 2 of 2.
    No boxes waited at the curb.
    One more packer: 0:01:00 sooner.
    One more carrier: 0:01:00 sooner.
    One more loader: same time.
    One more hallway space: same time.
    Bottleneck: the packers.

    den
      back in its room: tv

    hall
      delivered: box1 box2

    """

  with_plan(plan, () => {
    expect run_command("plan --log") == CommandResult { stdout: expected }
  })
}

test "a team's member goes once the box is down, and telling them again changes nothing"
    with scenarios {
  plan = """
    packers 3
    carriers 3
    loaders 1
    hallway 3
    pack 1m
    room den sofa box*2 bed
    for den/sofa carriers 2 carry 4m
    for den/bed carriers 2 pack 5m carry 2m
    at 2m leave carrier 2
    at 3m leave carrier 2
    """

  expected = """
    0:00:00  den/sofa: being packed (packer 1)
    0:00:00  den/box1: being packed (packer 2)
    0:00:00  den/box2: being packed (packer 3)
    0:01:00  den/sofa: in the hallway (packer 1)
    0:01:00  den/box1: in the hallway (packer 2)
    0:01:00  den/box2: in the hallway (packer 3)
    0:01:00  den/sofa: on the way to the curb (carriers 1+2)
    0:01:00  den/box1: on the way to the curb (carrier 3)
    0:01:00  den/bed: being packed (packer 1)
    0:02:00  leave carrier 2
    0:02:00  den/box1: at the curb (carrier 3)
    0:02:00  den/box1: being loaded (loader 1)
    0:02:00  den/box2: on the way to the curb (carrier 3)
    0:02:30  den/box1: on the truck (loader 1)
    0:03:00  leave carrier 2
    0:03:00  den/box2: at the curb (carrier 3)
    0:03:00  den/box2: being loaded (loader 1)
    0:03:30  den/box2: on the truck (loader 1)
    0:05:00  den/sofa: at the curb (carriers 1+2)
    0:05:00  den/sofa: being loaded (loader 1)
    0:05:30  den/sofa: on the truck (loader 1)
    0:06:00  den/bed: in the hallway (packer 1)
    0:06:00  den/bed: on the way to the curb (carriers 1+3)
    0:08:00  den/bed: at the curb (carriers 1+3)
    0:08:00  den/bed: being loaded (loader 1)
    0:08:30  den/bed: on the truck (loader 1)

    Finished at 0:08:30 with 4 boxes: 4 delivered.

    crew        working  hallway full  stalled  idle
    3 packers       31%            0%       0%   69%
    3 carriers      64%            0%       0%   36%
    1 loader        24%            0%       0%   76%

    Carrier 2 left at 0:05:00.
    The hallway was full 0% of the time, and held at most 1 of 3.
    No boxes waited at the curb.
    One more packer: 0:01:00 sooner.
    One more carrier: same time.
    2 more carriers: same time.
    One more loader: same time.
    One more hallway space: same time.
    Bottleneck: the packers.

    den
      delivered: sofa box1 box2 bed

    """

  with_plan(plan, () => {
    expect run_command("plan --log") == CommandResult { stdout: expected }
  })
}

test "spare carriers make up both of a box's teams when others have left" with scenarios {
  plan = """
    packers 1
    carriers 9
    loaders 1
    hallway 2
    room den sofa
    for den carriers 2
    at 0s leave carrier 1
    at 0s leave carrier 3
    at 0s leave carrier 5
    at 3m10s cancel den
    """

  expected = """
    0:00:00  leave carrier 1
    0:00:00  leave carrier 3
    0:00:00  leave carrier 5
    0:00:00  den/sofa: being packed (packer 1)
    0:02:00  den/sofa: in the hallway (packer 1)
    0:02:00  den/sofa: on the way to the curb (carriers 2+4)
    0:03:00  den/sofa: at the curb (carriers 2+4)
    0:03:00  den/sofa: being loaded (loader 1)
    0:03:10  cancel den
    0:03:10  den/sofa: at the curb, waiting to go back
    0:03:10  den/sofa: in the hallway, going back (carriers 6+7)
    0:04:10  den/sofa: back in its room (carriers 6+7)

    Finished at 0:04:10 with 1 box: 1 left at home.

    crew        working  hallway full  stalled  idle
    1 packer        48%            0%       0%   52%
    9 carriers      16%            0%       0%   84%
    1 loader         4%            0%       0%   96%

    Carrier 1 left at 0:00:00.
    Carrier 3 left at 0:00:00.
    Carrier 5 left at 0:00:00.
    The hallway was full 0% of the time, and held at most 1 of 2.
    No boxes waited at the curb.
    One more packer: same time.
    One more carrier: same time.
    2 more carriers: same time.
    One more loader: same time.
    One more hallway space: same time.
    Bottleneck: none that one change would ease.

    den
      back in its room: sofa

    """

  with_plan(plan, () => {
    expect run_command("plan --log") == CommandResult { stdout: expected }
  })
}

test "a leave that comes after the move has finished is ignored" with scenarios {
  plan = """
    packers 2
    carriers 2
    loaders 1
    hallway 2
    room den box*4
    at 2m leave packer 1
    at 1h leave carrier 2
    """

  expected = """
    Finished at 0:07:30 with 4 boxes: 4 delivered.

    crew        working  hallway full  stalled  idle
    2 packers       84%            0%       0%   16%
    2 carriers      27%            0%       0%   73%
    1 loader        27%            0%       0%   73%

    Packer 1 left at 0:02:00.
    No boxes waited in the hallway.
    At most 1 box waited at the curb.
    One more packer: 0:02:00 sooner.
    One more carrier: same time.
    One more loader: same time.
    One more hallway space: same time.
    Bottleneck: the packers.

    den
      delivered: box1 box2 box3 box4

    """

  with_plan(plan, () => {
    expect run_command("plan") == CommandResult { stdout: expected }
  })
}

test "a halted move lists only those who have gone" with scenarios {
  plan = """
    packers 2
    carriers 2
    loaders 2
    hallway 2
    carry 3m
    room den box*6
    at 1m leave loader 2
    at 3m leave carrier 1
    at 4m halt
    """

  expected = """
    Halted at 0:04:00 with 6 boxes: 6 unfinished.

    crew        working  hallway full  stalled  idle
    2 packers      100%            0%       0%    0%
    2 carriers      50%            0%       0%   50%
    2 loaders        0%            0%       0%  100%

    Loader 2 left at 0:01:00.
    No boxes waited in the hallway.
    No boxes waited at the curb.
    Busiest so far: the packers.

    den
      on the way to the curb (carrier 1): box1
      on the way to the curb (carrier 2): box2
      being packed (packer 1): box3
      being packed (packer 2): box4
      in its room, not packed yet: box5 box6

    """

  with_plan(plan, () => {
    expect run_command("plan") == CommandResult { exit_code: 3, stdout: expected }
  })
}

test "a halted move says that too few loaders are left" with scenarios {
  plan = """
    packers 1
    carriers 1
    loaders 1
    hallway 2
    room den box*20
    at 10m leave loader 1
    at 8h halt
    """

  expected = """
    Halted at 8:00:00 with 20 boxes: 4 on the truck, 16 unfinished.

    crew       working  hallway full  stalled  idle
    1 packer        8%            0%       0%   92%
    1 carrier       4%            0%       0%   96%
    1 loader       20%            0%       0%   80%

    Loader 1 left at 0:10:00.
    Too few loaders are left to finish the move.
    No boxes waited in the hallway.
    At most 16 boxes waited at the curb.
    Busiest so far: the loaders.

    den
      on the truck: box1 box2 box3 box4
      at the curb: box5 box6 box7 box8 box9 box10 box11 box12 box13 box14 box15 box16 box17 box18 box19 box20

    """

  with_plan(plan, () => {
    expect run_command("plan") == CommandResult { exit_code: 3, stdout: expected }
  })
}

test "a role is short of a team, but not of a worker who's leaving and still has a box"
    with scenarios {
  plan = """
    packers 1
    carriers 2
    loaders 1
    hallway 2
    load 10m
    room den a b sofa c
    for den/sofa carriers 2
    at 4m leave loader 1
    at 4m leave carrier 1
    at 7m leave packer 1
    at 9m halt
    """

  expected = """
    Halted at 0:09:00 with 4 boxes: 4 unfinished.

    crew        working  hallway full  stalled  idle
    1 packer       100%            0%       0%    0%
    2 carriers      15%            0%       0%   85%
    1 loader        67%            0%       0%   33%

    Packer 1 left at 0:08:00.
    Carrier 1 left at 0:04:00.
    Too few carriers are left to finish the move.
    The hallway was full 11% of the time, and held at most 2 of 2.
    At most 1 box waited at the curb.
    Busiest so far: the packers.

    den
      being loaded (loader 1): a
      at the curb: b
      in the hallway: sofa c

    """

  with_plan(plan, () => {
    expect run_command("plan") == CommandResult { exit_code: 3, stdout: expected }
  })
}

test "a halted move names all three roles if each is short" with scenarios {
  plan = """
    packers 1
    carriers 2
    loaders 1
    hallway 2
    room den a sofa c
    for den/sofa carriers 2
    at 0s leave loader 1
    at 0s leave carrier 2
    at 3m leave packer 1
    at 10m halt
    """

  expected = """
    Halted at 0:10:00 with 3 boxes: 3 unfinished.

    crew        working  hallway full  stalled  idle
    1 packer       100%            0%       0%    0%
    2 carriers      10%            0%       0%   90%
    1 loader         0%            0%       0%    0%

    Packer 1 left at 0:04:00.
    Carrier 2 left at 0:00:00.
    Loader 1 left at 0:00:00.
    Too few packers are left to finish the move.
    Too few carriers are left to finish the move.
    Too few loaders are left to finish the move.
    The hallway was full 0% of the time, and held at most 1 of 2.
    At most 1 box waited at the curb.
    Busiest so far: the packers.

    den
      at the curb: a
      in the hallway: sofa
      in its room, not packed yet: c

    """

  with_plan(plan, () => {
    expect run_command("plan") == CommandResult { exit_code: 3, stdout: expected }
  })
}

test "a move that's halted at its start names no short role" with scenarios {
  with_plan("{small_move}at 0s leave packer 1\nat 0s halt", () => {
    run = run_command("plan")
    expect run.exit_code == 3 and not run.stdout.contains("Too few")
  })
}
