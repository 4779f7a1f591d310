#!/usr/bin/env python3
"""Withdraws one reel again and again during a load. Each reading has to be counted just once."""
import concurrent.futures
import re

from program import run

SCANS = 20_000


def withdraw(*options):
    printed = run("withdraw", "db", "7", "--count", *options).printed.replace(",", "")
    pattern = r"withdrawn\ntook (\d+) moisture readings? and (\d+) thickness readings?\n"
    return tuple(map(int, re.fullmatch(pattern, printed).groups()))


def withdraw_until_done(load, options):
    counts = []
    while not load.done():
        counts.append(withdraw(*options))
    return counts


# Every other scan has no thickness.
with open("scans.csv", "w") as file:
    for n in range(SCANS):
        file.write(f"7,2027-01-06T08:00:00.{n:06}Z,6.5,{'104.5' if n % 2 else ''}\n")

run("create", "db", "--run-size", "200", "--growth", "2")
with concurrent.futures.ThreadPoolExecutor(3) as pool:
    load = pool.submit(run, "load", "db", "scans.csv", "--batch", "50")
    rivals = [pool.submit(withdraw_until_done, load, only) for only in ([], ["--only", "moisture"])]
    counts = [count for rival in rivals for count in rival.result()]
    load.result()

counts.append(withdraw())
totals = [sum(numbers) for numbers in zip(*counts)]
assert totals == [SCANS, SCANS // 2], totals
assert run("read", "db").printed == "reel,time,moisture,thickness\n"
print(f"{sum(map(any, counts))} of {len(counts)} withdrawals took something")
