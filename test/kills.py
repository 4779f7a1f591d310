#!/usr/bin/env python3
"""Kills the built program at random moments, and compares what it recovers with a dictionary."""
import random
import subprocess

from program import PROGRAM, run

BATCH = 10
SENSORS = ["moisture", "thickness"]
rng = random.Random(1)


def run_until_killed(seconds, *arguments):
    """Returns the number of acknowledgments that it printed, and whether it was killed."""
    process = subprocess.Popen([PROGRAM, *arguments], stdout=subprocess.PIPE, text=True)
    try:
        process.wait(seconds)
    except subprocess.TimeoutExpired:
        process.kill()
    output, _ = process.communicate()
    assert process.returncode in (0, -9), (arguments, process.returncode)
    return output.count("\n"), process.returncode == -9


def time_of(minute):
    return f"2027-01-06T08:{minute:02}:00.000Z"


def row(key, readings):
    moisture, thickness = (readings.get(sensor, "") for sensor in SENSORS)
    return f"{key[0]},{time_of(key[1])},{moisture},{thickness}\n"


def some_sensors():
    return rng.choice([SENSORS, SENSORS[:1], SENSORS[1:]])


def random_scan(value):
    readings = {"moisture": value, "thickness": -value}
    key = (rng.randrange(30), rng.randrange(60))
    return key, {sensor: readings[sensor] for sensor in some_sensors()}


def after_load(model, scans):
    loaded = dict(model)
    for key, readings in scans:
        loaded[key] = loaded.get(key, {}) | readings
    return loaded


def after_withdrawal(model, keys, sensors):
    left = dict(model)
    for key in keys:
        left[key] = {sensor: value for sensor, value in left[key].items() if sensor not in sensors}
    return {key: readings for key, readings in left.items() if readings}


def printed(scans):
    return "reel,time,moisture,thickness\n" + "".join(row(*scan) for scan in sorted(scans.items()))


run("create", "db", "--run-size", "16", "--growth", "2")
model, kills = {}, 0
for turn in range(300):
    # states[n] is what the store holds once n of the command's writes have been made.
    states = [model]
    kind = rng.choice(["load", "load", "load", "withdraw", "withdraw", "compact"])
    if kind == "load":
        scans = [random_scan(turn * 100 + n) for n in range(100)]
        with open("scans.csv", "w") as file:
            file.writelines(row(*scan) for scan in scans)
        states += [after_load(model, scans[:end]) for end in range(BATCH, 101, BATCH)]
        arguments = ["scans.csv", "--batch", str(BATCH)]
    elif kind == "withdraw" and rng.random() < 0.5:
        since, until = sorted(rng.randrange(60) for _ in range(2))
        keys, sensors = [key for key in model if since <= key[1] <= until], some_sensors()
        states.append(after_withdrawal(model, keys, sensors))
        arguments = ["--since", time_of(since), "--until", time_of(until)]
        arguments += [] if sensors == SENSORS else ["--only", *sensors]
    elif kind == "withdraw":
        reel = rng.randrange(30)
        first, last = sorted((reel + rng.randrange(2), rng.randrange(60)) for _ in range(2))
        states.append({key: value for key, value in model.items() if not first <= key <= last})
        arguments = [f"{reel}@{time_of(minute)}" for reel, minute in (first, last)]
    else:
        arguments = rng.choice([[], ["--level", "0"], ["--level", "1"], ["--level", "2"]])

    acknowledged, was_killed = run_until_killed(0.05 * rng.random() ** 2, kind, "db", *arguments)
    kills += was_killed
    assert was_killed or acknowledged == len(states) - 1, (turn, kind)

    # The write that was under way may have been made too.
    found = run("read", "db").printed
    matches = [state for state in states[acknowledged : acknowledged + 2] if printed(state) == found]
    assert matches, f"turn {turn}: wrong scans after {kind} {arguments}"
    model = matches[0]

assert kills > 0
run("compact", "db")
assert run("read", "db").printed == printed(model)
print(f"{kills} kills")
