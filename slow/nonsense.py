#!/usr/bin/env python3
"""Fills the built server with the costliest nonsense that its quotas allow, and checks that it recovers.

Run this in an empty folder, with the program's path in PROGRAM and a free port in PORT.
"""
import os
import random
import sys
import time

sys.path.insert(0, os.path.join(os.path.dirname(__file__), "..", "test"))
from full_mine import CREWS, LEGS, LOOPS, Handheld, approaches, server, upload_all

rng = random.Random(1)


def readings(max_length):
    return f"{rng.uniform(1, max_length):.2f} {rng.uniform(0, 360):.2f} {rng.uniform(-90, 90):.2f}"


def tangle(crew):
    """One long tunnel, and ties between markers anywhere in the mine."""
    markers = ["adit0"] + [f"{crew}/{index}" for index in range(LEGS - LOOPS)]
    ends = list(zip(markers, markers[1:]))
    ends += [(own, f"{rng.choice(CREWS)}/{rng.randrange(LEGS - LOOPS)}") for own in rng.sample(markers, LOOPS)]
    return [f"ADD {start} {end} {readings(20)}" for start, end in ends if start != end]


def pile(crew):
    """Long stretches that all cross the same space."""
    lines = []
    for index in range(LEGS // 2):
        lines.append(f"ADD adit0 {crew}/{index} {readings(200)}")
        lines.append(f"ADD {crew}/{index} {crew}/{index}b {readings(200)}")
    return lines


def quarrel(crew):
    """A long tunnel whose every stretch was measured twice, with different results."""
    markers = ["adit0"] + [f"{crew}/{index}" for index in range(LEGS // 2)]
    return [f"ADD {start} {end} {readings(20)}" for start, end in 2 * list(zip(markers, markers[1:]))]


for nonsense in [quarrel, tangle, pile]:
    uploads = [nonsense(crew) for crew in CREWS]
    with server() as process:
        started = time.time()
        handhelds = upload_all(uploads)
        line_count = len(handhelds[0].catch_up())
        print(f"{nonsense.__name__}: {line_count} lines after {time.time() - started:.1f} s", flush=True)
        assert handhelds[1].catch_up("WARNINGS") == approaches(Handheld(CREWS[1]).catch_up())

        for handheld, lines in zip(handhelds, uploads):
            assert handheld.upload([line.replace("ADD", "DROP") for line in lines]) == f"OK 0 {len(lines)}"
        assert all(subject[1].startswith("adit") for subject in handhelds[0].catch_up())
        with open(f"/proc/{process.pid}/status") as status:
            print(*(line.strip() for line in status if line.startswith("VmHWM")), flush=True)
