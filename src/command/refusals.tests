// Runs the command on plans that it has to refuse, and on one that only looks as if it should.
import server/scenarios { CommandResult, run_command }
import /src/main { small_move, with_plan }

test "a plan that can't be run is refused" with scenarios {
  (text, message) = each(
    ("{small_move}room den x", "line 10: the room 'den' is listed twice"),
    ("room den x", "the plan needs a line such as 'packers 2'"),
    (
      small_move.replace("pack 10s", "pack 20000y"),
      "the move would outlast the clock, which runs for 36,000 years",
    ),
  )

  with_plan(text, () => {
    expect run_command("plan") == CommandResult { exit_code: 2, stderr: "crew: {message}\n" }
  })
}

test "a label that begins with # is refused, and drops no boxes" with scenarios {
  message = "a name can't hold a #, and to begin a comment here it needs a space on each side"
  with_plan("packers 1\ncarriers 1\nloaders 1\nhallway 2\nroom den tv #A2 lamp sofa\n", () => {
    expect run_command("plan")
      == CommandResult { exit_code: 2, stderr: "crew: line 5: {message}\n" }
  })
}

test "a page break inside a line is refused, and hides no room or cancel" with scenarios {
  line = each("room den a b # page 1\u{c}room hall c d", "room den a b\u{c}at 1m cancel den")
  stderr = "crew: line 5: a line has to end with LF or CR LF\n"
  with_plan("packers 1\ncarriers 1\nloaders 1\nhallway 2\n{line}\n", () => {
    expect run_command("plan") == CommandResult { exit_code: 2, stderr }
  })
}

test "a page break at either end of a line is harmless, and so are comments" with scenarios {
  plan = """
    #Page one
    packers 1
    carriers 1
    loaders 1
    hallway 2
    room den tv # A2 #lamp\u{c}
    \u{c}
    \u{c}room hall coats #
    """

  expected = """
    Finished at 0:05:30 with 2 boxes: 2 delivered.

    crew       working  hallway full  stalled  idle
    1 packer       73%            0%       0%   27%
    1 carrier      36%            0%       0%   64%
    1 loader       18%            0%       0%   82%

    No boxes waited in the hallway.
    No boxes waited at the curb.
    One more packer: 0:01:00 sooner.
    One more carrier: same time.
    One more loader: same time.
    One more hallway space: same time.
    Bottleneck: the packers.

    den
      delivered: tv

    hall
      delivered: coats

    """

  with_plan(plan, () => {
    expect run_command("plan") == CommandResult { stdout: expected }
  })
}

test "a box that's too big is refused by its line, even if the hallway comes later" with scenarios {
  plan = "packers 1\ncarriers 2\nloaders 1\nroom den lamp sofa\nfor den/sofa space 3\nhallway 2\n"
  stderr = "crew: line 5: it needs 3 spaces, but the hallway has 2\n"
  with_plan(plan, () => {
    expect run_command("plan") == CommandResult { exit_code: 2, stderr }
  })
}

test "a box that needs more carriers than the crew has is refused by its line" with scenarios {
  plan =
    "packers 1\ncarriers 2\nloaders 1\nhallway 4\nroom den lamp piano\nfor den/piano carriers 3\n"
  stderr = "crew: line 6: it needs 3 carriers, but the crew has 2\n"
  with_plan(plan, () => {
    expect run_command("plan") == CommandResult { exit_code: 2, stderr }
  })
}

test "a setting that's given twice is reported before an earlier box that's too big"
    with scenarios {
  plan = """
    packers 1
    carriers 1
    loaders 1
    hallway 2
    room den a b*2
    for den/a space 3
    for den/b2 carry 1s
    for den/b*2 carry 2s
    """

  stderr = "crew: line 8: 'carry' is set twice for 'den/b2'\n"
  with_plan(plan, () => {
    expect run_command("plan") == CommandResult { exit_code: 2, stderr }
  })
}

test "a leave for a worker that the crew doesn't have is refused by its line" with scenarios {
  (worker, message) = each(
    ("carrier 3", "there's no carrier 3, since the crew has 2"),
    ("driver 1", "expected packer, carrier or loader, but got 'driver'"),
  )

  plan = "packers 2\ncarriers 2\nloaders 2\nhallway 2\nroom den box*2\nat 1m leave {worker}\n"
  with_plan(plan, () => {
    expect run_command("plan")
      == CommandResult { exit_code: 2, stderr: "crew: line 6: {message}\n" }
  })
}

test "a plan that would be left with too few workers is refused before any step" with scenarios {
  (role, options) = (each("packer", "carrier", "loader"), each("", " --log", " --live 1"))
  stderr = "crew: line 10: without {role} 1, too few {role}s are left to finish the move\n"
  with_plan("{small_move}at 15s leave {role} 1", () => {
    expect run_command("plan{options}") == CommandResult { exit_code: 2, stderr }
  })
}

test "a plan whose only loader leaves too soon is refused, and logs no step" with scenarios {
  plan = """
    packers 1
    carriers 1
    loaders 1
    hallway 2
    room den box*20
    at 10m leave loader 1
    """

  stderr = "crew: line 6: without loader 1, too few loaders are left to finish the move\n"
  with_plan(plan, () => {
    expect run_command("plan --log") == CommandResult { exit_code: 2, stderr }
  })
}
