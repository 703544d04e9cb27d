#!/usr/bin/env python3
# Runs 300 offices, 280 of them colluding, through the built program, and checks every list.
import json
import os
import subprocess

OFFICES, COLLUDERS = 300, 280
SILENT, FAULTY = "silent, no batch in time", "FAULTY, announced two batches"

# What each tactic should leave in the lists, or None if the batch itself is listed.
TACTICS = [
    ("silent", SILENT),
    ("selfish", None),
    ("two_faced", FAULTY),
    ("last_moment", None),
    ("double_cross", FAULTY),
    ("too_late", SILENT),
    ("frame", SILENT),
]

offices, entries = [], []
for number in range(OFFICES):
    comments = [f"comment {i} of office {number}" for i in range(20)]
    office = {"name": f"office{number}", "comments": comments}
    verdict = None
    if number < COLLUDERS:
        office["tactic"], verdict = TACTICS[number % len(TACTICS)]
    offices.append(office)
    entries.append(f"  office{number}: {verdict or '20 comments'}")
    if verdict is None:
        entries += [f'    "{comment}"' for comment in comments]

scenario = json.dumps({"offices": offices, "rounds": COLLUDERS + 1})
command = [os.environ["PROGRAM"], "-", "--loss", "60"]
output = subprocess.run(command, input=scenario, stdout=subprocess.PIPE, text=True, check=True)

heading, *lists, traffic = output.stdout.split("\n\n")
assert heading == "300 offices, 280 colluders, 281 rounds", heading
assert traffic.startswith("Network: "), traffic
assert len(lists) == OFFICES - COLLUDERS, len(lists)
for number, text in enumerate(lists, start=COLLUDERS):
    assert text.split("\n") == [f"Closing list of office{number}"] + entries, f"office{number}"
