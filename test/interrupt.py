#!/usr/bin/env python3
"""Interrupts the built program, $PROGRAM, with real signals and real pipes."""
import os
import signal
import subprocess

CREW = "packers 1\ncarriers 1\nloaders 1\nhallway 1\nroom den tv\nroom attic trunk\n"


def start(lines, *options):
    """Returns the process once it has printed its first step."""
    with open("plan", "w") as plan:
        plan.write(CREW + lines)
    process = subprocess.Popen(
        [os.environ["PROGRAM"], "plan", *options],
        stdin=subprocess.PIPE,
        stdout=subprocess.PIPE,
        text=True,
    )
    assert process.stdout.readline().startswith("0:00:00")
    return process


def finish(process):
    with process:
        return process.stdout.read(), process.wait()


signal.alarm(60)

# This move never waits for real time, and would go on retrying for days.
process = start("timeout 0s\ntries 1000000000000\nat 0s stall stage forever\n", "--log")
process.send_signal(signal.SIGINT)
output, code = finish(process)
assert code == -signal.SIGINT, code
assert output.endswith("attic\n  in its room, not packed yet: trunk\n"), output[-500:]

process = start("pack 1h\n", "--live", "1")
process.stdin.write("cancel attic\nhalt\n")
process.stdin.flush()
output, code = finish(process)
assert code == 3, code
assert output.endswith(
    "den\n  being packed (packer 1): tv\n\nattic\n  never left its room: trunk\n"
), output
