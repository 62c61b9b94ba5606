#!/usr/bin/env python3
"""Surveys a large mine with so many loops and misread legs that they're set aside in bulk."""
import itertools
import random

from full_mine import CREWS, ENTRANCES, Handheld, count_strays, place_of, server, survey

SIZE = (12, 14, 13)  # Junctions along each axis, 40 m apart. Each crew has one slice.
LEGS_PER_TUNNEL = 7
SLIPS = 200  # That's under one leg in 200.


def dig(rng):
    """Returns each marker's true position, and each leg's crew and markers."""
    junctions = {at: "{}/{}-{}".format(CREWS[at[0]], *at[1:]) for at in itertools.product(*map(range, SIZE))}
    junctions[0, 0, 0] = "adit0"
    truth = {name: [a + 40 * b for a, b in zip(ENTRANCES["adit0"], at)] for at, name in junctions.items()}
    legs = []
    for (at, start), axis in itertools.product(junctions.items(), range(3)):
        end = junctions.get(tuple(n + (i == axis) for i, n in enumerate(at)))
        if end is None:
            continue
        crew, markers = CREWS[at[0]], [start]
        for step in range(1, LEGS_PER_TUNNEL):
            markers.append(f"{crew}/{len(truth)}")
            truth[markers[-1]] = [
                a + (b - a) * step / LEGS_PER_TUNNEL + rng.gauss(0, 1) for a, b in zip(truth[start], truth[end])]
        legs += [(crew, *ends) for ends in zip(markers, markers[1:] + [end])]
    return truth, legs


rng = random.Random(1)
truth, legs = dig(rng)
slips = set(rng.sample(legs, SLIPS))
with server():
    for crew in CREWS[:SIZE[0]]:
        lines = [survey(rng, truth, *leg[1:], compass_slip=180 * (leg in slips)) for leg in legs if leg[0] == crew]
        handheld = Handheld(crew)
        for first in range(0, len(lines), 1000):
            assert handheld.upload(lines[first:first + 1000]).startswith("OK")
    shown = handheld.catch_up()

set_aside = sum(detail[0] == "set-aside" for detail in shown.values())
widest = max(place_of(shown, name)[3] for name in truth)
print(f"{set_aside} legs were set aside, and the widest margin is {widest} m")

# A slip in a shaft moves nothing, so not all are noticed. The others are each about 12 m.
assert SLIPS / 2 <= set_aside <= SLIPS and widest < 100
assert count_strays(shown, truth) <= len(truth) / 1000
