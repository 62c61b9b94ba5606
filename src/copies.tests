// These tests write a reading in every way that makes a copy of it, and look at the map.
import random
import ./geometry { Vector }
import ./measurement { Bearing, Length, Marker, Measurement, Name, Slope }
import ./mine_map { MineMap, Status }
import ./samples { draw }

fn status_of(map: MineMap, measured: Measurement) -> Status {
  map.legs.first_where(leg => leg.measurement == measured)?.status else panic("it isn't listed")
}

fn positions_on(map: MineMap) -> Map<Marker, Vector?> {
  Map.of_pairs(map.markers.map((marker, place) => (copy marker, place.map(it => it.position()))))
}

// It's often due north or south, or straight up or down.
fn any_reading(edit rng: random.Rng, crew: Str, from: Str, to: Str, length: Int) -> Measurement {
  bearing = ["0", "0.01", "90", "179.99", "180", "270", "359.99", "360"][rng.below(8)]
  slope = ["-90", "-20", "0", "0", "89.99", "90"][rng.below(6)]
  samples.measurements(["{crew} {from} {to} {length} {bearing} {slope}"])[0]
}

fn any_copy(edit rng: random.Rng, original: Measurement, crew: Name) -> Measurement {
  Measurement { from, to, slope, .. } = original
  is_backward = rng.chance(0.5)
  var hundredths = (original.bearing.units + if is_backward { 18_000 } else { 0 }) % 36_000
  if hundredths == 0 and rng.chance(0.5) { hundredths = 36_000 }
  if slope == 90 or slope == -90 { hundredths = rng.below(36_001) }

  bearing = Bearing(measurement.Degrees.units(hundredths))
  if is_backward {
    Measurement { ..original, crew, from: to, to: from, bearing, slope: -slope }
  } else {
    Measurement { ..original, crew, bearing }
  }
}

const crews: List<Name> = ["a", "b", "c"]

test "with any number of copies, the map is what one of them gives alone" {
  var with_other_margins = List<List<Measurement>>()
  for seed in 0..2_000 {
    var rng = random.new(u64(seed)), others = List<Measurement>()
    for index in 0..1 + rng.below(10) {
      ends = rng.sample(["adit", "a/1", "a/2", "b/1"], 2)
      others.push(any_reading(edit rng, crews[index % 3], ends[0], ends[1], 40 + index))
    }

    original = others.remove(0)
    copies = List.filled_by(2 + rng.below(4), i => any_copy(edit rng, original, crews[i % 3]))
    map = draw(others + copies)
    matches = copies.filter(only => {
      alone = draw(others + [only])
      positions_on(alone) == positions_on(map)
        and alone.legs.all(leg => map.legs.has(leg))
        and copies.all(it => status_of(map, it) == status_of(alone, only))
    })

    if matches.any(only => draw(others + [only]).markers == map.markers) { continue }

    // A copy makes the reading its crew's too, which matters if others overrule that crew.
    with_other_margins.push(others + copies)
    expect matches.any(only => {
      one_by_each_crew = copies.first_items(3).filter(it => it.crew != only.crew) + [only]
      draw(others + one_by_each_crew).markers == map.markers
    })
  }

  expect with_other_margins == [samples.measurements(quarrel + copies_in_quarrel)]
}

// This is the one mine above in which the copies change a margin. Crew b's reading from a/2 to a/1
// is set aside, so its own route to b/1 goes by that, unless it has a copy of the leg to a/1.
const quarrel: List<Text> = [
  "b a/2 a/1 41 0 0",
  "c adit a/2 42 179.99 -20",
  "a b/1 a/1 43 360 -90",
  "b adit a/2 44 180 0",
  "c a/2 adit 45 360 0",
  "a a/2 a/1 46 90 0",
  "b a/2 adit 47 0 -20",
  "c a/2 b/1 48 0 89.99",
]

const copies_in_quarrel: List<Text> = [
  "a adit a/1 40 180 0",
  "b adit a/1 40 180 0",
  "c a/1 adit 40 0 0",
  "a adit a/1 40 180 0",
]

test "a copy counts as its crew's own reading, which can decide whether that crew is overruled" {
  alone = copies_in_quarrel.map(only => samples.map_of(quarrel + [only]))
  expect alone.map(it => it.markers["b/1"]?.margin) == [44.04, 27.81, 44.04, 44.04]

  together = samples.map_of(quarrel + copies_in_quarrel)
  expect together.markers["b/1"]?.margin == 5.94
  expect alone.all(it => positions_on(it) == positions_on(together))
}

test "a difference of 0.01 makes a separate reading" {
  (first, second) = each(
    ("adit a/1 40 90 0", "adit a/1 40.01 90 0"),
    ("adit a/1 40 90 0", "a/1 adit 40 270.01 0"),
    ("adit a/1 40 90 0.01", "a/1 adit 40 270 0.01"),
    ("adit a/1 40 360 0", "adit a/1 40 0.01 0"),
    ("adit a/1 40 0 0", "adit a/1 40 359.99 0"),
    ("adit a/1 40 0 90", "adit a/1 40 0 89.99"),
    ("adit a/1 40 0 89.99", "adit a/1 40 0.01 89.99"),
  )
  expect samples.map_of(["a {first}", "a {second}"]).markers["a/1"]?.margin == 1.99
}

test "an outvoted reading is its owner's, whoever else has a copy" (seed: u64) {
  var rng = random.new(seed)
  vote = samples.measurements([
    "a b/1 c/1 40 90 0",
    "a b/1 c/1 40 270 0",
    "a b/1 c/1 40.02 270 0",
    "b adit b/1 1 0 0",
  ])

  // Each crew may copy the outvoted reading, and may copy one that's in use.
  var all = copy vote, is_doubted = false
  for crew in crews {
    (dissents, agrees) = (rng.chance(0.7), rng.chance(0.4))
    if dissents { all.push(any_copy(edit rng, vote[0], crew)) }
    if agrees { all.push(any_copy(edit rng, vote[1], crew)) }
    if crew != "a" and dissents and not agrees { is_doubted = true }
  }

  place = draw(all).markers["c/1"] else panic("unlocated")
  expect place.east == -40.01
  expect if is_doubted { place.margin > 80.01 } else { place.margin < 2.10 }
}

test "how two readings of a leg are copied never decides between them" {
  for seed in 0..2_000 {
    var rng = random.new(u64(seed))
    rivals = List.filled_by(2, _ => {
      length = [10, 40][rng.below(2)]
      any_reading(edit rng, "b", "adit", "b/1", length)
    })

    // The bearing of a vertical one says whether its slope could be a slip, so that may decide.
    var all = copy rivals
    for original in rivals.filter(it => -90 < it.slope < 90) {
      for crew in crews {
        if rng.chance(0.5) { all.push(any_copy(edit rng, original, crew)) }
      }
    }

    expect draw(all).markers == draw(rivals).markers
  }
}
