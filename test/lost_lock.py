#!/usr/bin/env python3
"""Loads, withdraws, compacts and checks a store at once, while `lock` keeps being deleted."""
import concurrent.futures
import contextlib
import os
import time

from program import run

REELS = 40


def rows_of(reels):
    times = [f"2027-01-06T08:{minute:02}:00.000Z" for minute in range(50)]
    return "".join(f"{reel},{moment},6.5,104.5\n" for reel in reels for moment in times)


def withdraw_old_reels():
    for reel in range(0, REELS, 2):
        assert "took 50 moisture readings" in run("withdraw", "db", str(reel), "--count").printed


def delete_lock():
    with contextlib.suppress(FileNotFoundError):
        os.remove("db/lock")
    time.sleep(0.002)


def repeat_during(jobs, action):
    while not all(job.done() for job in jobs):
        action()


run("create", "db", "--run-size", "100", "--growth", "2")
run("load", "db", rows=rows_of(range(REELS)))
with concurrent.futures.ThreadPoolExecutor(8) as pool:
    writers = [pool.submit(withdraw_old_reels)] + [
        pool.submit(run, "load", "db", "--batch", "20", rows=rows_of(range(first, first + REELS)))
        for first in (REELS, 2 * REELS)
    ]
    actions = [delete_lock, lambda: run("compact", "db"), lambda: run("status", "db")]
    for job in writers + [pool.submit(repeat_during, writers, action) for action in actions]:
        job.result()

left = [reel for reel in range(3 * REELS) if reel >= REELS or reel % 2]
assert run("read", "db").printed == "reel,time,moisture,thickness\n" + rows_of(left)
