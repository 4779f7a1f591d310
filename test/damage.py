#!/usr/bin/env python3
"""Loads millions of scans past a damaged run, at the default sizes, and puts the run back."""
import collections
import filecmp
import os
import shutil
import subprocess

PROGRAM = os.environ["PROGRAM"]
Ended = collections.namedtuple("Ended", "exit_code errors cpu_seconds memory")


def run(*arguments, output="out"):
    with open(output, "w") as out:
        process = subprocess.Popen([PROGRAM, *arguments], stdout=out, stderr=subprocess.PIPE)
        errors = process.stderr.read().decode()
        _, status, usage = os.wait4(process.pid, 0)
    cpu_seconds = usage.ru_utime + usage.ru_stime
    return Ended(os.waitstatus_to_exitcode(status), errors, cpu_seconds, usage.ru_maxrss)


def succeed(*arguments, output="out"):
    ended = run(*arguments, output=output)
    assert ended[:2] == (0, ""), (arguments, ended)
    return ended


def write_scans(name, first_reel, count):
    with open(name, "w") as file:
        for n in range(count):
            file.write(f"{first_reel + n // 100},2027-01-06T08:00:00.{n % 100:03}Z,{n},104.5\n")


def expect_same_scans(*reels):
    succeed("read", "sound", *reels, output="expected")
    succeed("read", "mill", *reels)
    assert filecmp.cmp("expected", "out", shallow=False), reels


write_scans("old.csv", 1000, 1_000_000)
write_scans("new.csv", 16000, 2_500_000)
write_scans("feed.csv", 50000, 500)

# The damage holds up a merge out of level 1 if the store was compacted, and otherwise level 0's.
for is_compacted in (True, False):
    succeed("create", "sound")
    succeed("load", "sound", "old.csv")
    if is_compacted:
        succeed("compact", "sound")
    shutil.copytree("sound", "mill")
    runs = sorted(name for name in os.listdir("mill") if name.endswith(".run"))
    name = runs[0] if is_compacted else runs[-1]
    shutil.copy(f"mill/{name}", "good_copy")
    with open(f"mill/{name}", "r+b") as file:
        first_byte = file.read(1)[0]
        file.seek(0)
        file.write(bytes([first_byte ^ 1]))

    for store in ("sound", "mill"):
        succeed("withdraw", store, "1005")

    # A load that tried the merge again after each batch would take many times as long.
    for arguments in (["new.csv"], ["feed.csv", "--batch", "1"]):
        sound = succeed("load", "sound", *arguments, output="expected")
        past = run("load", "mill", *arguments)
        assert past[:2] == (3, f"historian: the store's file {name} is damaged or missing\n"), past
        assert filecmp.cmp("expected", "out", shallow=False), "a batch wasn't acknowledged"
        assert past.cpu_seconds < 2 * sound.cpu_seconds + 0.5, (past, sound)
        assert past.memory < 2 * sound.memory, (past, sound)

    expect_same_scans("16000", "50004")
    shutil.copy("good_copy", f"mill/{name}")
    succeed("withdraw", "mill", "1005")
    assert not os.path.exists(f"mill/{name}"), "the merge that was put off is still due"
    expect_same_scans()
    for store in ("sound", "mill"):
        shutil.rmtree(store)
