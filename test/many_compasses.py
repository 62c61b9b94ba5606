#!/usr/bin/env python3
"""Surveys a full mine with 8 compasses for each crew, all as far out as their checks allow."""
import random
import time

from full_mine import (
    CREWS, ENTRANCES, Handheld, count_strays, dig, entrances_are_fixed, server, shared_approaches,
    upload_all,
)

COMPASSES = [f"c{i}" for i in range(8)]
TOLERANCE = 2


def as_read(line, compass, correction):
    words = line.split()
    words[4] = f"{(float(words[4]) - correction + TOLERANCE) % 360:.2f}@{compass}"
    return " ".join(words)


rng, truth = random.Random(1), dict(ENTRANCES)
surveys = [dig(rng, truth, number) for number in range(len(CREWS))]
with server():
    uploads = []
    for crew, lines in zip(CREWS, surveys):
        checks = [(compass, rng.randint(-180, 180)) for compass in COMPASSES]
        assert Handheld(crew).upload([f"CHECK {name} {by} {TOLERANCE}" for name, by in checks]) == "OK 8 0"
        uploads.append([as_read(line, *rng.choice(checks)) for line in lines])

    first, second, *_ = upload_all(uploads)
    shown = first.catch_up()
    assert sum(subject[0] == "COMPASS" for subject in shown) == len(CREWS) * len(COMPASSES)

    assert count_strays(shown, truth) == 0
    assert entrances_are_fixed(shown)
    assert shared_approaches(first, second) == shared_approaches(second, first) != {}

    started = time.time()
    assert Handheld(CREWS[-1]).upload(["CHECK {} {} 3".format(*checks[0])]) == "OK 1 0"
    first.catch_up()
    print(f"a full mine's map was redrawn in {time.time() - started:.1f} s, with every compass checked")
    assert first.shown == Handheld(first.crew).catch_up()
