#!/usr/bin/env python3
"""Makes 300 withdrawals by hours from five million scans, beside a store that has none.

It also counts all that they leave, which may cost as much as reading it.
"""
import itertools
import shutil
import time

from program import Bounds, Cost, expect_similar, run

STORED, TOTAL = 5_000_000, 5_600_000
FAULTS, APART, LENGTH = 300, 16_000, 721
ONLY = [[], ["--only", "moisture"], ["--only", "thickness"]]
BOUNDS = Bounds(cpu_times=2, spare_seconds=0.5, memory_times=2)


def total_cost(commands):
    costs = [run(*arguments, output="out").cost for arguments in commands]
    return Cost(sum(cost.cpu_seconds for cost in costs), max(cost.memory for cost in costs))


def time_of(n):
    return time.strftime("%Y-%m-%dT%H:%M:%S.000Z", time.gmtime(1_600_000_000 + 30 * n))


def write_scans(name, numbers):
    with open(name, "w") as file:
        file.writelines(f"{n // 100},{time_of(n)},6.5,104.5\n" for n in numbers)


def withdrawal(fault):
    since, until = time_of(fault * APART), time_of(fault * APART + LENGTH - 1)
    return ["withdraw", "mill", "--since", since, "--until", until, *ONLY[fault % 3]]


def expected_rows():
    yield "reel,time,moisture,thickness\n"
    for n, row in enumerate(itertools.chain(open("old.csv"), open("new.csv"))):
        fault, into = divmod(n, APART)
        if fault >= FAULTS or into >= LENGTH:
            yield row
        elif ONLY[fault % 3]:
            yield row.replace(",6.5" if "moisture" in ONLY[fault % 3] else ",104.5", ",")


def expect_rows():
    run("read", "mill", output="out")
    for found, expected in itertools.zip_longest(open("out"), expected_rows()):
        assert found == expected, (found, expected)


write_scans("old.csv", range(STORED))
write_scans("new.csv", range(STORED, TOTAL))
run("create", "plain")
run("load", "plain", "old.csv")
for store in ("mill", "by_reel"):
    shutil.copytree("plain", store)

by_reel = total_cost(["withdraw", "by_reel", str(fault * 100)] for fault in range(FAULTS))
expect_similar(total_cost(map(withdrawal, range(FAULTS))), by_reel, BOUNDS)

# The withdrawals are in the log before the load, and in the manifest after it.
reads = [("read", ["16000"], 30), ("read", [], 1)]
for command, arguments, repeats in [*reads, ("load", ["new.csv"], 1), *reads]:
    cost = total_cost([[command, "mill", *arguments]] * repeats)
    usual = total_cost([[command, "plain", *arguments]] * repeats)
    expect_similar(cost, usual, BOUNDS)

expect_rows()

# Two in three of the faults took each sensor's readings.
left = TOTAL - FAULTS // 3 * 2 * LENGTH
every_hour = ["--since", time_of(0), "--until", time_of(TOTAL)]
shutil.copytree("mill", "counted")
usual = run("read", "counted", *every_hour, output="out").cost
printed, cost = run("withdraw", "counted", *every_hour, "--count")
expect_similar(cost, usual, BOUNDS)
took = f"took {left:,} moisture readings and {left:,} thickness readings"
assert printed == f"withdrawn\n{took}\n", printed

run("compact", "mill")
status = run("status", "mill").printed
assert f" {TOTAL - FAULTS // 3 * LENGTH:,} scans, 0 withdrawals" in status, status
assert "pending" not in status, status
expect_rows()
