#!/usr/bin/env python3
"""Interrupts the built program, $PROGRAM, with real signals and real pipes."""
import signal
import subprocess

from program import finish, start

CREW = "packers 1\ncarriers 1\nloaders 1\nhallway 1\nroom den tv\nroom attic trunk\n"


def begin_move(lines, *options):
    """Returns the process once it has printed its first step."""
    process = start(CREW + lines, *options, stdin=subprocess.PIPE)
    assert process.stdout.readline().startswith("0:00:00")
    return process


signal.alarm(60)

# This move never waits for real time, and would go on retrying for days.
process = begin_move("timeout 0s\ntries 1000000000000\nat 0s stall stage forever\n", "--log")
process.send_signal(signal.SIGINT)
output, code = finish(process)
assert code == -signal.SIGINT, code
assert output.endswith("attic\n  in its room, not packed yet: trunk\n"), output[-500:]

process = begin_move("pack 1h\n", "--live", "1")
process.stdin.write("cancel attic\nhalt\n")
process.stdin.flush()
output, code = finish(process)
assert code == 3, code
assert output.endswith(
    "den\n  being packed (packer 1): tv\n\nattic\n  never left its room: trunk\n"
), output
