#!/usr/bin/env python3
# Runs large cities through the built program, and checks every list.
import json
import os
import subprocess

OFFICES, COLLUDERS = 300, 280
SILENT, FAULTY = "silent, no batch in time", "FAULTY, announced two batches"

# What each tactic should leave in the lists, or None if the batch itself is listed.
TACTICS = [
    ("silent", SILENT),
    ("selfish", None),
    ("two_faced", FAULTY),
    ("last_moment", None),
    ("double_cross", FAULTY),
    ("too_late", SILENT),
    ("frame", SILENT),
]
WHISPERS = [("whisper", None), ("late_whisper", SILENT)]


def run(scenario, *options):
    command = [os.environ["PROGRAM"], "-", "--loss", "60", *options]
    source = json.dumps(scenario)
    return subprocess.run(command, input=source, stdout=subprocess.PIPE, text=True, check=True).stdout


def check_large_city(tactics, observers, expected_heading):
    """Plays 300 offices, 280 of which collude and take the tactics in turn."""
    offices, entries = [], []
    for number in range(OFFICES):
        comments = [f"comment {i} of office {number}" for i in range(20)]
        office = {"name": f"office{number}", "comments": comments}
        verdict = None
        if number < COLLUDERS:
            office["tactic"], verdict = tactics[number % len(tactics)]
        offices.append(office)
        entries.append(f"  office{number}: {verdict or '20 comments'}")
        if verdict is None:
            entries += [f'    "{comment}"' for comment in comments]
        elif verdict == FAULTY:
            for batch in comments, comments + ["(second version)"]:
                entries.append(f"    not counted: {len(batch)} comments")
                entries += [f'      "{comment}"' for comment in batch]

    scenario = {"offices": offices, "observers": observers, "rounds": COLLUDERS + 1}
    heading, *lists, traffic = run(scenario).split("\n\n")
    assert heading == expected_heading, heading
    assert traffic.startswith("Network: "), traffic

    owners = [f"office{number}" for number in range(COLLUDERS, OFFICES)]
    owners += [f"{name} (observer)" for name in observers]
    assert len(lists) == len(owners), len(lists)
    for owner, text in zip(owners, lists):
        assert text.split("\n") == [f"Closing list of {owner}"] + entries, owner

    last = (observers or owners)[-1]
    assert run(scenario, "--list", last) == lists[-1] + "\n", last


def check_flood_of_batches():
    """Tells each party 500 batches that nobody else is told. They all have to show the same two."""
    honest, observers = [f"office{number}" for number in range(100)], ["clerk", "press"]
    parties = honest + observers
    moves = [
        {"round": 1, "to": [to], "sender": "c", "comments": [f"{number:05}"], "endorsers": ["c"]}
        for number, to in enumerate(parties * 500)
    ]
    offices = [{"name": name} for name in honest] + [{"name": "c", "tactic": "silent"}]
    scenario = {"offices": offices, "observers": observers, "moves": moves[::-1]}
    _, *lists, _ = run(scenario).split("\n\n")

    entries = [f"  {name}: 0 comments" for name in honest]
    entries += ["  c: FAULTY, announced more than two batches"]
    entries += ["    not counted: 1 comment", '      "00000"', "    not counted: 1 comment", '      "00001"']
    entries += ["    first difference: character 5 of comment 1 (U+0030 against U+0031)"]
    assert [text.split("\n")[1:] for text in lists] == [entries] * len(parties)


check_large_city(TACTICS, [], "300 offices, 280 colluders, 281 rounds")
check_large_city(
    TACTICS + WHISPERS,
    [f"observer{number}" for number in range(30)],
    "300 offices, 280 colluders, 281 rounds, 30 observers",
)
check_flood_of_batches()
