#!/usr/bin/env python3
"""Runs the built program, $PROGRAM, on a quick move whose first trial would retry for days."""
import os
import signal
import subprocess

# Only a second packer gets the attic's box out in time for it to have to come back.
PLAN = """
packers 1
carriers 1
hallway 1
pack 1m
carry 10s
load 10s
timeout 0s
tries 1000000000000
room den a
room attic b
at 0s stall return forever
at 65s cancel attic
"""


def start(lines, *options):
    with open("plan", "w") as plan:
        plan.write(PLAN + lines)
    command = [os.environ["PROGRAM"], "plan", *options]
    return subprocess.Popen(command, stdin=subprocess.DEVNULL, stdout=subprocess.PIPE, text=True)


def finish(process):
    with process:
        return process.stdout.read(), process.wait()


signal.alarm(60)

output, code = finish(start("loaders 1\n"))
assert code == 0, code
assert "One more packer: can't be simulated.\nOne more carrier: same time.\n" in output, output
