#!/usr/bin/env python3
# Checks the built program's peak memory. Each run is compared with a quieter one, so that what the
# program needs just to start on this machine doesn't count.
import json
import os
import subprocess
import sys


def peak_mb(scenario, *options):
    with open("city.json", "w") as file:
        json.dump(scenario, file)
    command = [os.environ["PROGRAM"], "city.json", *options]
    _, status, usage = os.wait4(subprocess.Popen(command, stdout=subprocess.DEVNULL).pid, 0)
    assert status == 0, status
    return usage.ru_maxrss >> (20 if sys.platform == "darwin" else 10)


def city(honest, colluders, tactic):
    offices = [{"name": f"h{n}"} for n in range(honest)]
    offices += [{"name": f"c{n}", "comments": ["x"], "tactic": tactic} for n in range(colluders)]
    return {"offices": offices}


failures = []

# Each honest office refuses each colluder's forgery about ten times.
lossy = ["--loss", "99", "--tries", "1000"]
extra = peak_mb(city(20, 400, "frame"), *lossy) - peak_mb(city(20, 400, "silent"), *lossy)
if extra >= 30:
    failures.append(f"forgeries on a lossy network: {extra} MB")

# However long a chain is, and whatever becomes of it, hearing it again takes very little memory.
# A copy of this chain for each of 5,000 arrivals would take 80 MB.
NAMES = [f"c{number}" for number in range(2000)]
FATES = {
    "accepted": (1, NAMES),
    "too short": (len(NAMES) + 1, NAMES),
    "wrong start": (1, NAMES[::-1]),
    "repeated name": (1, NAMES + ["c0"]),
    "forged": (1, NAMES + ["h0"]),
}
REPEATS = {
    "sent again": (2500, ["--loss", "0"]),
    "sent again, with a trace": (2500, ["--loss", "0", "--trace"]),
    "repeated by the network": (25, ["--loss", "99", "--tries", "1000000"]),
}


def sending(number, endorsers, times):
    to = ["h0", "h1"] * times
    move = {"round": number, "to": to, "sender": "c0", "comments": ["x"], "endorsers": endorsers}
    return {**city(2, len(NAMES), "silent"), "moves": [move]}


for fate, (number, endorsers) in FATES.items():
    once = peak_mb(sending(number, endorsers, 1), "--loss", "0")
    for how, (times, options) in REPEATS.items():
        extra = peak_mb(sending(number, endorsers, times), *options) - once
        if extra >= 30:
            failures.append(f"{fate}, {how}: {extra} MB")

assert not failures, "\n".join(failures)
