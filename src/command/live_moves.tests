// Runs the command with `--live`, and types commands and sends signals as it goes.
import sim
import tasks
import unix
import server/scenarios { run_command, start_command }
import /src/main { small_move, with_plan }
import /src/samples { Instant, Sample }

// Starts this plan with `--live`, and runs a scene in which the test's sleeps are exact.
fn with_live_move(text: Str, speed: Int = 10, scene: fn(scenarios.HostProcess)) {
  sim.set_max_delay(0ms)
  with_plan(text, () => scene(start_command("plan --live {speed}")))
}

test "a live move keeps pace with the clock, even after its input ends" with scenarios {
  with_live_move(small_move, process => {
    process.close_input()
    _ = tasks.sleep(3.5s)
    expect process.stdout().contains("0:00:30  den/tv: on the truck")
    expect not process.stdout().contains("0:00:40")
    expect process.wait_for_exit(3s) == 0
    expect process.stdout() == run_command("plan --log").stdout
  })
}

test "the speed never changes a move" (sample: Sample, halt_at: Instant?) with scenarios {
  // At the last of these, the simulation is always behind the real clock.
  speed = each(1, 7, Int.max_value())
  with_plan(sample.text(halt_at), () => {
    expect run_command("plan --live {speed}") == run_command("plan --log")
  })
}

test "the speed has to be at least 1" with scenarios {
  with_plan(small_move, () => { expect run_command("plan --live 0").exit_code == 2 })
}

test "commands that are typed act like those in a plan" with scenarios {
  with_live_move(small_move, process => {
    _ = tasks.sleep(2.55s)
    process.type_text("stall load den/tv forever\n\ncan")
    _ = tasks.sleep(1s)
    process.type_text("cel attic\n")
    _ = tasks.sleep(3s)
    process.type_text("halt\n")
    expect process.wait_for_exit(1s) == 3

    events = "at 25.5s stall load den/tv forever\nat 35.5s cancel attic\nat 65.5s halt"
    scenarios.write_file("scripted", "{small_move}{events}")
    expect process.stdout() == run_command("scripted --log").stdout
    expect process.stderr() == ""
  })
}

test "no typed command is lost, even if more arrive at once than the inbox holds" with scenarios {
  with_live_move(small_move, process => {
    process.type_text("{"stall return 1s\n".repeat(200)}cancel attic\n")
    expect process.wait_for_exit(1m) == 0
    expect process.stdout().count("stall return 1s\n") == 200
    expect process.stdout().contains("4 boxes: 2 delivered, 2 left at home.")
  })
}

test "a mistyped command is reported, and the move goes on" with scenarios {
  with_live_move(small_move, process => {
    process.type_text("cancel cellar\ncancel attic\n")
    expect process.wait_for_exit(1m) == 0
    expect process.stderr() == "crew: the room 'cellar' hasn't been listed\n"
    expect process.stdout().contains("4 boxes: 2 delivered, 2 left at home.")
  })
}

test "a label that begins with # is a mistake in a typed command" with scenarios {
  with_live_move(small_move, process => {
    process.type_text("cancel den #A2\n#A2\ncancel attic # A2\n")
    expect process.wait_for_exit(1m) == 0
    expect process.stderr()
      == "crew: a name can't hold a #, and to begin a comment here it needs a space on each side\n"
    expect process.stdout().contains("4 boxes: 2 delivered, 2 left at home.")
  })
}

test "the trials get the typed commands, and take no real time" with scenarios {
  with_live_move(small_move, process => {
    _ = tasks.sleep(0.55s)
    process.type_text("stall load den/tv forever\n")
    _ = tasks.sleep(3s)
    process.type_text("cancel attic\n")
    expect process.wait_for_exit(9.6s) == 1  // The move itself ends after 13s.

    events = "at 5.5s stall load den/tv forever\nat 35.5s cancel attic"
    scenarios.write_file("scripted", "{small_move}{events}")
    expect process.stdout() == run_command("scripted --log").stdout
    expect process.stdout().contains("No stalls: 0:01:24 sooner, 1 fewer stuck.\n")
  })
}

test "a command that's typed just after a step gives no trial a head start" with scenarios {
  // Had the cancel come before the handoff at 10s, the box would have stayed in its room.
  with_live_move("packers 1\ncarriers 1\nloaders 1\nhallway 1\npack 10s\nroom den tv", process => {
    _ = tasks.sleep(1s)
    process.type_text("cancel den\n")
    expect process.wait_for_exit(1m) == 0
    expect process.stdout().contains("(carrier 1)\n0:00:10  cancel den\n")
    expect process.stdout().contains("Bottleneck: none that one change would ease.\n")
  })
}

test "a typed leave acts like one in a plan, and a wrong number is reported" with scenarios {
  plan = small_move.replace("packers 1", "packers 2")
  with_live_move(plan, process => {
    _ = tasks.sleep(0.55s)
    process.type_text("leave packer 3\nleave packer 1\n")
    expect process.wait_for_exit(1m) == 0
    expect process.stderr() == "crew: there's no packer 3, since the crew has 2\n"

    scenarios.write_file("scripted", "{plan}at 5.5s leave packer 1")
    expect process.stdout() == run_command("scripted --log").stdout
    expect process.stdout().contains("0:00:05  leave packer 1\n")
  })
}

test "a typed leave is refused just while the move can't do without the worker" with scenarios {
  with_live_move(small_move, process => {
    _ = tasks.sleep(1.55s)
    process.type_text("leave packer 1\n")
    _ = tasks.sleep(1s)
    process.type_text("cancel attic\nleave packer 1\n")
    expect process.wait_for_exit(1m) == 0
    expect process.stderr()
      == "crew: packer 1 can't leave, since too few packers would be left to finish the move\n"

    scenarios.write_file("scripted", "{small_move}at 25.5s cancel attic\nat 25.5s leave packer 1")
    expect process.stdout() == run_command("scripted --log").stdout
    expect process.stdout().contains("\nPacker 1 left at 0:00:25.\n")
  })
}

test "a typed leave isn't blamed for a standstill that was coming anyway" with scenarios {
  plan = """
    packers 2
    carriers 2
    loaders 1
    hallway 2
    room den piano
    for den carriers 2 load 20m
    at 4m leave carrier 2
    at 2h leave packer 1
    """

  with_live_move(plan, speed: 60, process => {
    _ = tasks.sleep(8s)
    process.type_text("cancel den\nleave packer 2\nleave carrier 2\n")
    expect process.wait_for_exit(2m) == 3
    expect process.stderr()
      == "crew: the move was halted, with too few carriers left to finish it\n"

    expect process.stdout().contains("0:08:00  leave packer 2\n0:08:00  leave carrier 2\n")
    expect process.stdout().contains("Packer 2 left at 0:08:00.\nCarrier 2 left at 0:04:00.\n")
  })
}

test "a typed cancel that needs a carrier who has gone halts the move" with scenarios {
  with_live_move("{small_move}at 41s leave carrier 1", process => {
    _ = tasks.sleep(5.55s)
    process.type_text("cancel attic\n")
    expect process.wait_for_exit(1s) == 3
    expect process.stderr()
      == "crew: the move was halted, with too few carriers left to finish it\n"

    expect process.stdout()
      .contains("0:00:55  halt\n\nHalted at 0:00:55 with 4 boxes: 3 on the truck, 1 unfinished.")
    expect process.stdout().contains("\nToo few carriers are left to finish the move.\n")
    expect process.stdout().ends_with("  at the curb, waiting to go back: lamp\n")
  })
}

test "a signal halts the move cleanly" with scenarios {
  (signal, code) =
    each((unix.SignalKind.int, 130), (unix.SignalKind.term, 143), (unix.SignalKind.hup, 129))
  with_live_move(small_move, process => {
    _ = tasks.sleep(2.55s)
    process.signal(signal)
    expect process.wait_for_exit(1s) == code

    scenarios.write_file("scripted", "{small_move}at 25.5s halt")
    expect process.stdout() == run_command("scripted --log").stdout
  })
}

test "a move that's halted by a signal or a typed command names its short role" with scenarios {
  is_signal = each(true, false)
  with_live_move("{small_move}at 0s leave loader 1\nat 1h halt", process => {
    _ = tasks.sleep(2.55s)
    if is_signal { process.signal(:int) } else { process.type_text("halt\n") }
    expect process.wait_for_exit(1s) == if is_signal { 130 } else { 3 }
    expect process.stdout()
      .contains("Loader 1 left at 0:00:00.\nToo few loaders are left to finish the move.\n")
  })
}

test "a reader that goes away ends the command" with scenarios {
  with_live_move(small_move, process => {
    process.close_output()
    expect process.wait_for_exit(2s) == 141
  })
}
