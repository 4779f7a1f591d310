"""Runs the built program for the scripts in this folder, and compares what its commands cost."""
import collections
import contextlib
import os
import subprocess

PROGRAM = os.environ["PROGRAM"]

# A writer that waits long for its turn says so, which isn't an error.
WAITING = "waiting for the lock on"

Cost = collections.namedtuple("Cost", "cpu_seconds memory")
Ended = collections.namedtuple("Ended", "printed cost")

# A cost has to be under so many times the usual one. The spare seconds allow for a noisy machine.
Bounds = collections.namedtuple("Bounds", "cpu_times spare_seconds memory_times")


def run(*arguments, rows="", output=None, exit_code=0, errors=""):
    """Runs a command with `rows` as its input. It has to end with this exit code and these errors.

    If `output` names a file, the command prints to that. Use it for anything large, since a
    command's memory is never measured as less than this script's.
    """
    pipe = subprocess.PIPE
    with open(output, "w") if output else contextlib.nullcontext(pipe) as stdout:
        process = subprocess.Popen(
            [PROGRAM, *arguments], stdin=pipe, stdout=stdout, stderr=pipe, text=True
        )

    # `communicate` would wait for the process, and lose its usage.
    with process:
        process.stdin.write(rows)
        process.stdin.close()
        printed = None if output else process.stdout.read()
        said = "".join(line for line in process.stderr if not line.startswith(WAITING))
        _, status, usage = os.wait4(process.pid, 0)
        process.returncode = os.waitstatus_to_exitcode(status)

    assert (process.returncode, said) == (exit_code, errors), (arguments, process.returncode, said)
    return Ended(printed, Cost(usage.ru_utime + usage.ru_stime, usage.ru_maxrss))


def expect_similar(cost, usual, bounds):
    most_seconds = bounds.cpu_times * usual.cpu_seconds + bounds.spare_seconds
    assert cost.cpu_seconds < most_seconds, (cost, usual)
    assert cost.memory < bounds.memory_times * usual.memory, (cost, usual)
