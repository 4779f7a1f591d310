#!/usr/bin/env python3
"""Loads three million scans as one batch, beside a store that gets them by the default batch."""
import filecmp
import re

from program import Bounds, expect_similar, run

SCANS, RUN_SIZE = 3_000_000, 65_536
BOUNDS = Bounds(cpu_times=2, spare_seconds=0.1, memory_times=2)

with open("scans.csv", "w") as file:
    for n in range(SCANS):
        file.write(f"{n // 1000},2027-01-06T08:00:00.{n % 1000:03}Z,{n},104.5\n")

for store, options in (("usual", []), ("mill", ["--batch", str(SCANS)])):
    run("create", store)
    run("load", store, "scans.csv", *options)

for reel in ("0", "1500", "2900"):
    usual = run("read", "usual", reel, output="expected").cost
    expect_similar(run("read", "mill", reel, output="out").cost, usual, BOUNDS)
    assert filecmp.cmp("expected", "out", shallow=False), reel

# Checking the whole store takes as little memory as reading a reel.
assert run("status", "mill").cost.memory < BOUNDS.memory_times * usual.memory

run("compact", "mill")
status = run("status", "mill").printed
assert sum(map(int, re.findall(r"(\d+) runs?,", status))) >= SCANS / RUN_SIZE

run("read", "usual", output="expected")
run("read", "mill", output="out")
assert filecmp.cmp("expected", "out", shallow=False)
