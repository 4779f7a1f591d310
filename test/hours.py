#!/usr/bin/env python3
"""Makes 300 withdrawals by hours from five million scans, beside a store that has none.

It also counts all that they leave, which may cost as much as reading it.
"""
import collections
import itertools
import os
import shutil
import subprocess
import time

PROGRAM = os.environ["PROGRAM"]
STORED, TOTAL = 5_000_000, 5_600_000
FAULTS, APART, LENGTH = 300, 16_000, 721
ONLY = [[], ["--only", "moisture"], ["--only", "thickness"]]
Cost = collections.namedtuple("Cost", "cpu_seconds memory")


def run(*commands):
    cpu_seconds, memory = 0, 0
    for arguments in commands:
        with open("out", "w") as out:
            process = subprocess.Popen([PROGRAM, *arguments], stdout=out)
            _, status, usage = os.wait4(process.pid, 0)
        assert status == 0, arguments
        cpu_seconds += usage.ru_utime + usage.ru_stime
        memory = max(memory, usage.ru_maxrss)
    return Cost(cpu_seconds, memory)


def expect_similar(cost, usual):
    assert cost.cpu_seconds < 2 * usual.cpu_seconds + 0.5, (cost, usual)
    assert cost.memory < 2 * usual.memory, (cost, usual)


def time_of(n):
    return time.strftime("%Y-%m-%dT%H:%M:%S.000Z", time.gmtime(1_600_000_000 + 30 * n))


def write_scans(name, numbers):
    with open(name, "w") as file:
        file.writelines(f"{n // 100},{time_of(n)},6.5,104.5\n" for n in numbers)


def withdrawal(fault):
    since, until = time_of(fault * APART), time_of(fault * APART + LENGTH - 1)
    return ["withdraw", "mill", "--since", since, "--until", until, *ONLY[fault % 3]]


def expected_rows():
    yield "reel,time,moisture,thickness\n"
    for n, row in enumerate(itertools.chain(open("old.csv"), open("new.csv"))):
        fault, into = divmod(n, APART)
        if fault >= FAULTS or into >= LENGTH:
            yield row
        elif ONLY[fault % 3]:
            yield row.replace(",6.5" if "moisture" in ONLY[fault % 3] else ",104.5", ",")


def expect_rows():
    run(["read", "mill"])
    for found, expected in itertools.zip_longest(open("out"), expected_rows()):
        assert found == expected, (found, expected)


write_scans("old.csv", range(STORED))
write_scans("new.csv", range(STORED, TOTAL))
run(["create", "plain"], ["load", "plain", "old.csv"])
for store in ("mill", "by_reel"):
    shutil.copytree("plain", store)

by_reel = run(*(["withdraw", "by_reel", str(fault * 100)] for fault in range(FAULTS)))
expect_similar(run(*map(withdrawal, range(FAULTS))), by_reel)

# The withdrawals are in the log before the load, and in the manifest after it.
reads = [("read", ["16000"], 30), ("read", [], 1)]
for command, arguments, repeats in [*reads, ("load", ["new.csv"], 1), *reads]:
    cost, usual = (run(*[[command, store, *arguments]] * repeats) for store in ("mill", "plain"))
    expect_similar(cost, usual)

expect_rows()

# Two in three of the faults took each sensor's readings.
left = TOTAL - FAULTS // 3 * 2 * LENGTH
every_hour = ["--since", time_of(0), "--until", time_of(TOTAL)]
shutil.copytree("mill", "counted")
usual = run(["read", "counted", *every_hour])
expect_similar(run(["withdraw", "counted", *every_hour, "--count"]), usual)
printed = open("out").read()
took = f"took {left:,} moisture readings and {left:,} thickness readings"
assert printed == f"withdrawn\n{took}\n", printed

run(["compact", "mill"], ["status", "mill"])
status = open("out").read()
assert f" {TOTAL - FAULTS // 3 * LENGTH:,} scans, 0 withdrawals" in status, status
assert "pending" not in status, status
expect_rows()
