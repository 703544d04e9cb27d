#!/usr/bin/env python3
# Checks the built program's peak memory. Each run is compared with a quieter one, so that what the
# program needs just to start on this machine doesn't count.
import json
import os
import subprocess
import sys


def peak_mb(scenario, *options):
    with open("city.json", "w") as file:
        json.dump(scenario, file)
    command = [os.environ["PROGRAM"], "city.json", *options]
    _, status, usage = os.wait4(subprocess.Popen(command, stdout=subprocess.DEVNULL).pid, 0)
    assert status == 0, status
    return usage.ru_maxrss >> (20 if sys.platform == "darwin" else 10)


def city(honest, colluders, tactic):
    offices = [{"name": f"h{n}"} for n in range(honest)]
    offices += [{"name": f"c{n}", "comments": ["x"], "tactic": tactic} for n in range(colluders)]
    return {"offices": offices}


# Each honest office refuses each colluder's forgery about ten times.
lossy = ["--loss", "99", "--tries", "1000"]
extra = peak_mb(city(20, 400, "frame"), *lossy) - peak_mb(city(20, 400, "silent"), *lossy)
assert extra < 60, f"forgeries on a lossy network took {extra} MB"
