#!/usr/bin/env python3
"""Fills the built server to its quotas, and checks the map against the mine that was surveyed."""
import random
import time

from full_mine import (
    CREWS, ENTRANCES, LOOPS, Handheld, approaches, count_strays, dig, entrances_are_fixed, server,
    shared_approaches, upload_all,
)

rng, truth = random.Random(1), dict(ENTRANCES)
uploads = [dig(rng, truth, number) for number in range(len(CREWS))]
with server():
    first, second, *_ = upload_all(uploads)
    assert first.upload(["ADD adit0 crew0/extra 5 0 0"]) == "ERR full"

    shown = first.catch_up()
    strays = count_strays(shown, truth)
    assert strays <= len(truth) / 1000, strays
    assert entrances_are_fixed(shown)

    # One crew's two slips share their loops, so three good legs are blamed in their place. The
    # margins have to cover that, as was checked above.
    slips = {tuple(line.split()[1:3]) for lines in uploads for line in lines[-LOOPS:][:2]}
    set_aside = {subject[2:4] for subject, detail in shown.items() if detail[0] == "set-aside"}
    assert (len(set_aside & slips), len(set_aside - slips)) == (98, 3)

    assert shared_approaches(first, second) == shared_approaches(second, first) != {}

    hurried = Handheld(first.crew)
    assert list(hurried.catch_up("WARNINGS").items()) == list(approaches(shown).items())

    started = time.time()
    assert second.upload([uploads[1][-1].replace("ADD", "DROP")]) == "OK 0 1"
    first.catch_up()
    print(f"a full mine's map was redrawn in {time.time() - started:.1f} s")
    assert first.shown == Handheld(first.crew).catch_up()

    assert hurried.catch_up("WARNINGS") == approaches(first.shown)
    assert hurried.catch_up() == first.shown
    fresh = Handheld(second.crew).catch_up()
    assert approaches(second.catch_up("WARNINGS")) == approaches(fresh)
    assert second.catch_up() == fresh

with server():
    uploads[1].pop()
    again, *_ = upload_all([rng.sample(lines, len(lines)) for lines in uploads])
    assert again.catch_up() == first.shown
