"""Helpers for the scripts that survey a large mine, and upload it to the built server.

The test runner sets PROGRAM and PORT, and starts each script in an empty folder.
"""
import json
import math
import os
import socket
import subprocess
import tempfile
import time
from concurrent.futures import ThreadPoolExecutor
from contextlib import contextmanager

PORT = int(os.environ["PORT"])
CREWS = [f"crew{i}" for i in range(50)]
LEGS, LOOPS = 1000, 100  # For each crew, which is all that the mine allows.

# The entrances are on a grid, at coordinates as large as real UTM ones.
ENTRANCES = {
    f"adit{i}": (211_000 + 200 * (i % 7), 7_828_000 + 200 * (i // 7), 4200) for i in range(50)
}


@contextmanager
def server():
    with tempfile.TemporaryDirectory(dir=".") as folder:
        entrances = {name: dict(zip(["east", "north", "up"], at)) for name, at in ENTRANCES.items()}
        with open(f"{folder}/site.json", "w") as file:
            json.dump({"warning_distance": 10, "nearby_distance": 30, "entrances": entrances}, file)

        tokens = ",".join(f"{crew}:{crew}-0123456789ab" for crew in CREWS)
        process = subprocess.Popen(
            [os.environ["PROGRAM"], "--listen", f"127.0.0.1:{PORT}", "--site", "site.json"],
            cwd=folder, env={**os.environ, "CREWS": tokens}, stdout=subprocess.PIPE)
        try:
            assert process.stdout.readline().startswith(b"listening")
            yield process
        finally:
            process.kill()
            process.wait()


class Handheld:
    def __init__(self, crew):
        self.crew, self.cursor, self.shown = crew, "", {}
        self.file = socket.create_connection(("127.0.0.1", PORT), timeout=300).makefile("rw")
        assert self.ask(f"HELLO {crew}-0123456789ab") == f"OK {crew}"

    def ask(self, request):
        self.file.write(request + "\n")
        self.file.flush()
        return self.file.readline().strip()

    def upload(self, lines):
        return self.ask("\n".join([f"UPLOAD {len(lines)}", *lines]))

    def catch_up(self, request="SYNC"):
        """Asks until the map is current, and returns what's shown."""
        freshness, deadline = "behind", time.time() + 600
        while freshness == "behind":
            assert time.time() < deadline, "the map was never drawn"
            _, self.cursor, scope, freshness, count = self.ask(f"{request} {self.cursor}").split()
            if scope == "full":
                self.shown.clear()
            for _ in range(int(count)):
                words = self.file.readline().split()
                size = {"MARKER": 2, "COMPASS": 3}.get(words[0], 7)
                subject, detail = tuple(words[:size]), words[size:]
                if detail == ["gone"]:
                    self.shown.pop(subject, None)
                else:
                    self.shown[subject] = detail
        return self.shown


def survey(rng, truth, start, end, compass_slip=0):
    east, north, up = (b - a for a, b in zip(truth[start], truth[end]))
    length = max(math.hypot(east, north, up) + rng.gauss(0, 0.05), 0.01)
    bearing = (math.degrees(math.atan2(east, north)) + rng.gauss(compass_slip, 1)) % 360
    slope = math.degrees(math.atan2(up, math.hypot(east, north))) + rng.gauss(0, 1)
    return f"ADD {start} {end} {length:.2f} {bearing:.2f} {min(max(slope, -90), 90):.2f}"


def dig(rng, truth, number):
    """Returns one crew's upload: branching tunnels, and cross-cuts of which two are misread."""
    markers, lines, heading = [f"adit{number}"], [], 0
    for index in range(LEGS - LOOPS):
        start = markers[-1] if rng.random() < 0.9 else rng.choice(markers)
        heading += rng.gauss(0, 0.6)
        east, north, up = truth[start]
        markers.append(f"{CREWS[number]}/{index}")
        truth[markers[-1]] = (
            east + 8 * math.sin(heading), north + 8 * math.cos(heading), up + rng.gauss(0, 3))
        lines.append(survey(rng, truth, start, markers[-1]))

    cuts = set()
    while len(cuts) < LOOPS:
        start, end = sorted(rng.sample(markers, 2))
        if (start, end) not in cuts and 25 < math.dist(truth[start], truth[end]) < 40:
            lines.append(survey(rng, truth, start, end, compass_slip=180 if len(cuts) < 2 else 0))
            cuts.add((start, end))
    return lines


def upload_all(uploads):
    """Has every crew upload at the same time, and returns their handhelds."""
    handhelds = [Handheld(crew) for crew in CREWS]
    with ThreadPoolExecutor(len(CREWS)) as pool:
        replies = list(pool.map(Handheld.upload, handhelds, uploads))
    assert replies == [f"OK {len(lines)} 0" for lines in uploads], replies
    return handhelds


def approaches(shown):
    return {
        subject: detail for subject, detail in shown.items() if subject[0] in ("WARNING", "NEARBY")
    }


def shared_approaches(handheld, other):
    return {
        subject: detail for subject, detail in approaches(handheld.catch_up()).items()
        if {subject[1], subject[4]} == {handheld.crew, other.crew}
    }


def place_of(shown, marker):
    """Returns its east, north, up and margin."""
    return list(map(float, shown["MARKER", marker]))


def count_strays(shown, truth):
    """Returns how many markers are further from their true places than their margins allow."""
    places = {name: place_of(shown, name) for name in truth}
    return sum(math.dist(truth[name], at[:3]) > at[3] for name, at in places.items())


def entrances_are_fixed(shown):
    return all(place_of(shown, name) == [*at, 0] for name, at in ENTRANCES.items())
