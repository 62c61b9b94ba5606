import random
import ./samples { map_of }

test "a corrected bearing wraps at 360°" {
  expect turned(355, 5) == 0 and turned(360, 0.01) == 0.01 and turned(360, 180) == 180
  expect turned(5, -5) == 0 and turned(0, -0.01) == 359.99 and turned(0, -180) == 180
  expect turned(360, 0) == 360
}

const compasses: List<Compass> = [
  Compass { crew: "a", name: "main" },
  Compass { crew: "a", name: "old" },
  Compass { crew: "b", name: "main" },
  Compass { crew: "b", name: "old" },
]

// These mostly disagree, often by equal amounts, so the least thing could change what's blamed.
test "corrected readings give the positions and statuses that the right bearings would" {
  for seed in 0..1_000 {
    var rng = random.new(u64(seed)), right = List<Text>(), as_read = List<Text>()
    corrections = compasses.map(_ => 45 * rng.below(9) - 180)
    var checks = Checks()
    for index, checked in compasses {
      correction = Correction(Degrees.units(100 * corrections[index]))
      checks[checked] = CompassCheck { correction, tolerance: any_tolerance(edit rng) }
    }

    for _ in 0..rng.below(20) {
      ends = rng.sample(["adit", "rosario", "a/1", "a/2", "b/1", "b/2"], 2)
      (index, bearing, slope) = (rng.below(4), 90 * rng.below(4), [0, 0, 0, 90][rng.below(4)])
      Compass { crew, name } = compasses[index]
      start = "{crew} {ends[0]} {ends[1]} {[1, 50, 50][rng.below(3)]}"
      right.push("{start} {bearing} {slope}")
      as_read.push("{start} {(bearing - corrections[index]).floor_mod(360)}@{name} {slope}")
    }

    expect layout(as_read, checks) == layout(right, Map())
  }
}

fn any_tolerance(edit rng: random.Rng) -> Tolerance {
  Tolerance(Degrees.units([0, 50, 200, 200, 1_000][rng.below(5)]))
}

// Each marker's position, and then the status of each line.
fn layout(lines: [Text], checks: Checks) -> List<Text> {
  map = map_of(lines, checks)
  positions = map.markers.map((marker, place) => {
    "{marker} {place.map(it => "{it.east} {it.north} {it.up}") else "unlocated"}"
  })

  positions + samples.measurements(lines).map(measured => {
    "{map.legs.first_where(it => it.measurement == measured)?.status else panic("it isn't listed")}"
  })
}

// The tunnel doubles back, so a steady error cancels if the same compass measured both its legs.
fn margin_after_copy(original: Compass, copier: Compass, its_tolerance: Tolerance) -> Text {
  var checks = Checks()
  checks[original] = CompassCheck { correction: 0, tolerance: 2 }
  checks[copier] = CompassCheck { correction: 10, tolerance: its_tolerance }
  lines = [
    "{original.crew} adit a/1 40 90@{original.name} 0",
    "{original.crew} a/1 a/2 40 270@{original.name} 0",
    "{copier.crew} a/2 a/1 40 80@{copier.name} 0",
  ]

  "{map_of(lines, checks).markers["a/2"]?.margin else panic("unlocated")}"
}

test "copies count as made with the widest compass, or the first of those by crew and name" {
  (original, copier) = (each(0..4), each(0..4))
  if original == copier { return }
  expect margin_after_copy(compasses[original], compasses[copier], each(0, 1.99)) == "3.97"
  expect margin_after_copy(compasses[original], compasses[copier], 2.01) == "6.77"
  expect margin_after_copy(compasses[original], compasses[copier], 2)
    == if original < copier { "3.97" } else { "6.77" }
}
