#!/usr/bin/env python3
"""Loads millions of scans past a damaged run, at the default sizes, and puts the run back."""
import filecmp
import os
import shutil

from program import Bounds, expect_similar, run

BOUNDS = Bounds(cpu_times=2, spare_seconds=0.5, memory_times=2)


def write_scans(name, first_reel, count):
    with open(name, "w") as file:
        for n in range(count):
            file.write(f"{first_reel + n // 100},2027-01-06T08:00:00.{n % 100:03}Z,{n},104.5\n")


def expect_same_scans(*reels):
    run("read", "sound", *reels, output="expected")
    run("read", "mill", *reels, output="out")
    assert filecmp.cmp("expected", "out", shallow=False), reels


write_scans("old.csv", 1000, 1_000_000)
write_scans("new.csv", 16000, 2_500_000)
write_scans("feed.csv", 50000, 500)

# The damage holds up a merge out of level 1 if the store was compacted, and otherwise level 0's.
for is_compacted in (True, False):
    run("create", "sound")
    run("load", "sound", "old.csv")
    if is_compacted:
        run("compact", "sound")
    shutil.copytree("sound", "mill")
    runs = sorted(name for name in os.listdir("mill") if name.endswith(".run"))
    name = runs[0] if is_compacted else runs[-1]
    shutil.copy(f"mill/{name}", "good_copy")
    with open(f"mill/{name}", "r+b") as file:
        first_byte = file.read(1)[0]
        file.seek(0)
        file.write(bytes([first_byte ^ 1]))

    for store in ("sound", "mill"):
        run("withdraw", store, "1005")

    # A load that tried the merge again after each batch would take many times as long.
    warning = f"historian: the store's file {name} is damaged or missing\n"
    for arguments in (["new.csv"], ["feed.csv", "--batch", "1"]):
        sound = run("load", "sound", *arguments)
        past = run("load", "mill", *arguments, exit_code=3, errors=warning)
        assert past.printed == sound.printed, "a batch wasn't acknowledged"
        expect_similar(past.cost, sound.cost, BOUNDS)

    expect_same_scans("16000", "50004")
    shutil.copy("good_copy", f"mill/{name}")
    run("withdraw", "mill", "1005")
    assert not os.path.exists(f"mill/{name}"), "the merge that was put off is still due"
    expect_same_scans()
    for store in ("sound", "mill"):
        shutil.rmtree(store)
