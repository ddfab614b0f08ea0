#!/usr/bin/env python3
"""Runs the built program, $PROGRAM, on a quick move whose first trial would retry for days."""
import signal
import time

from program import finish, start

# Only a second packer gets the attic's box out in time for it to have to come back.
PLAN = """
packers 1
carriers 1
hallway 1
pack 1m
carry 10s
load 10s
timeout 0s
tries 1000000000000
room den a
room attic b
at 0s stall return forever
at 65s cancel attic
"""

signal.alarm(60)

output, code = finish(start(PLAN + "loaders 1\n"))
assert code == 0, code
assert "One more packer: can't be simulated.\nOne more carrier: same time.\n" in output, output

# A large crew slows each try, so this trial is still running long after the move's last step.
cellar = " ".join(f"b{box}" for box in range(20_000))
lines = f"loaders 20000\nroom cellar {cellar}\nat 0s cancel cellar\n"
process = start(PLAN + lines, "--live", "1000")
while "den/a: on the truck" not in process.stdout.readline():
    assert process.poll() is None
time.sleep(0.5)
process.send_signal(signal.SIGTERM)
output, code = finish(process)
assert code == -signal.SIGTERM, code
assert output.startswith("\nFinished at 0:01:20 with 20,002 boxes"), output[:500]
assert "No boxes waited at the curb.\n\nden\n  delivered: a\n" in output, output[:1000]
