"""Runs the built program, $PROGRAM, for the scripts in this folder."""
import os
import subprocess


def start(plan, *options, stdin=subprocess.DEVNULL):
    """Starts the program on a plan that has this text."""
    with open("plan", "w") as file:
        file.write(plan)
    command = [os.environ["PROGRAM"], "plan", *options]
    return subprocess.Popen(command, stdin=stdin, stdout=subprocess.PIPE, text=True)


def finish(process):
    """Waits for the program to end, and returns the rest of its output and its exit code."""
    with process:
        return process.stdout.read(), process.wait()
