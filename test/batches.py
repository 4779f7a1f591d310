#!/usr/bin/env python3
"""Loads three million scans as one batch, beside a store that gets them by the default batch."""
import collections
import filecmp
import os
import re
import subprocess

PROGRAM = os.environ["PROGRAM"]
SCANS, RUN_SIZE = 3_000_000, 65_536
Cost = collections.namedtuple("Cost", "cpu_seconds memory")


def run(*arguments, output="out"):
    with open(output, "w") as out:
        process = subprocess.Popen([PROGRAM, *arguments], stdout=out)
        _, status, usage = os.wait4(process.pid, 0)
    assert status == 0, arguments
    return Cost(usage.ru_utime + usage.ru_stime, usage.ru_maxrss)


def expect_similar(cost, usual):
    assert cost.cpu_seconds < 2 * usual.cpu_seconds + 0.1, (cost, usual)
    assert cost.memory < 2 * usual.memory, (cost, usual)


with open("scans.csv", "w") as file:
    for n in range(SCANS):
        file.write(f"{n // 1000},2027-01-06T08:00:00.{n % 1000:03}Z,{n},104.5\n")

for store, options in (("usual", []), ("mill", ["--batch", str(SCANS)])):
    run("create", store)
    run("load", store, "scans.csv", *options)

for reel in ("0", "1500", "2900"):
    usual = run("read", "usual", reel, output="expected")
    expect_similar(run("read", "mill", reel), usual)
    assert filecmp.cmp("expected", "out", shallow=False), reel

# Checking the whole store takes as little memory as reading a reel.
assert run("status", "mill").memory < 2 * usual.memory

run("compact", "mill")
run("status", "mill")
with open("out") as file:
    assert sum(map(int, re.findall(r"(\d+) runs?,", file.read()))) >= SCANS / RUN_SIZE

run("read", "usual", output="expected")
run("read", "mill")
assert filecmp.cmp("expected", "out", shallow=False)
