import random
import ./samples { map_of, place_of }

fn MineMap.at(self, marker: Marker) -> Text {
  place = @markers[marker] else return "unlocated"
  "{place.east} {place.north} {place.up}"
}

test "bearings run clockwise from north, slopes run upward, and a leg may be measured backward" {
  map = map_of([
    "a adit a/1 10 0 0", "a a/1 a/2 10 90 30", "a a/3 a/2 4 123 90", "a a/3 a/4 2 210 0",
  ])
  expect map.at("a/1") == "0.00 10.00 4200.00"
  expect map.at("a/2") == "8.66 10.00 4205.00"
  expect map.at("a/3") == "8.66 10.00 4201.00"
  expect map.at("a/4") == "7.66 8.27 4201.00"
}

test "a small error between two entrances is spread, and neither one moves" {
  map = map_of([
    "a adit a/1 25 90 0",
    "a a/1 a/2 25 90 0",
    "b a/2 b/1 25 90 0",
    "b b/1 rosario 25 92 0",
  ])
  expect map.at("a/1") == "25.00 0.22 4200.00"
  expect map.at("a/2") == "50.01 0.44 4200.00"
  expect map.at("b/1") == "75.01 0.65 4200.00"
  expect place_of(map, "adit") == Place { east: 0, north: 0, up: 4200, margin: 0 }
  expect place_of(map, "rosario") == Place { east: 100, north: 0, up: 4200, margin: 0 }
}

test "a margin grows along a tunnel, and shrinks when a loop is closed" {
  tunnel: List<Text> = ["a adit a/1 40 90 0", "a a/1 a/2 40 90 0"]
  expect place_of(map_of(tunnel), "a/1").margin == 2.81
  expect place_of(map_of(tunnel), "a/2").margin == 3.97
  expect place_of(map_of([tunnel[0], tunnel[1], "a a/2 rosario 20 90 0"]), "a/2").margin == 1.34
}

test "measurements are unlocated until one connects them to an entrance" {
  island = map_of(["a a/1 a/2 10 0 0", "b b/1 a/2 10 90 0"])
  expect ["a/1", "a/2", "b/1"].all(marker => island.at(Marker(marker)) == "unlocated")
  expect island.legs.all(leg => leg.status is :unlocated)

  joined = map_of(["a a/1 a/2 10 0 0", "b b/1 a/2 10 90 0", "b rosario b/1 5 0 0"])
  expect joined.at("a/1") == "110.00 -5.00 4200.00"
  expect joined.legs.all(leg => leg.status is :used)
}

test "with no entrances, everything is unlocated" {
  sealed = Site { ..samples.site(), entrances: Map() }
  map = draw(sealed, samples.measurements(["a a/1 a/2 10 0 0"]), Map())
  expect map.at("a/1") == "unlocated"
  expect draw(sealed, [], Map()).markers.is_empty()
}

// ## Blunders

fn MineMap.set_aside(self) -> List<Text> {
  @legs.filter_map(leg => {
    :set_aside(miss) = leg.status else return none
    "{leg.measurement.from} {leg.measurement.to} {miss}"
  })
}

// A way from one entrance to the other, which lacks the leg from a/1 to a/2. That's `30 90 20`.
fn traverse(missing_leg: Text) -> MineMap {
  map_of([
    "a adit a/1 20 0 0",
    missing_leg,
    "a a/2 a/3 10.26 0 -90",
    "a a/3 rosario 74.54 105.56 0",
  ])
}

test "in a single loop, the leg that one slip explains is set aside, and moves nothing" {
  expect traverse("a a/1 a/2 30 90 20").set_aside() == []

  map = traverse(
    each("a a/1 a/2 30 270 20", "a a/1 a/2 30 90 -20", "a a/1 a/2 3 90 20", "a a/2 a/1 30 90 20")
  )
  expect map.set_aside() is [leg] and leg.contains("a/1") and leg.contains("a/2")
  expect map.at("a/1") == "0.00 20.00 4200.00"
  expect map.at("a/2") == "28.19 20.00 4210.26"
}

test "two readings that agree outvote a third" {
  map = map_of(["a adit a/1 10 0 0", "a a/1 adit 10.02 180 0", "b adit a/1 16 0 0"])
  expect map.set_aside() == ["adit a/1 5.99"]
  expect map.at("a/1") == "0.00 10.01 4200.00"
}

test "a long loop decides between two readings that are far apart" {
  map = map_of([
    "a adit a/1 10 90 0",
    "a adit a/1 12 240 10",  // This was to another marker.
    "a adit a/2 100 0 0",
    "a a/2 a/1 100.5 174.29 0",
  ])
  expect map.set_aside() == ["adit a/1 21.18"]
  expect map.at("a/1") == "10.00 0.00 4200.00"
}

test "a measurement between two entrances is checked against them" {
  // Its standard error is 1.75 m, and five of those are 8.73 m.
  expect map_of(["a adit rosario 100 94.9 0"]).set_aside() == []
  expect map_of(["a adit rosario 100 95.1 0"]).set_aside() == ["adit rosario 8.90"]
}

test "a tie to the wrong marker of another crew doesn't drag either tunnel" {
  map = map_of([
    "a adit a/1 10 0 0",
    "a a/1 a/2 10 0 0",
    "b rosario b/1 10 135 -40",
    "b b/1 a/2 5 10 10",
  ])
  expect map.set_aside() is [leg] and leg.starts_with("b/1 a/2")
  expect map.at("a/2") == "0.00 20.00 4200.00"
}

test "a wrong tie is set aside even if it was measured from both ends, or by both crews" {
  map = map_of([
    "a adit a/1 10 0 0",
    "a a/1 a/2 10 0 0",
    "b rosario b/1 10 135 -40",
    "b b/1 a/2 5 10 10",
    each("b a/2 b/1 5.02 190 -10", "a b/1 a/2 5.02 10 10"),
  ])
  expect map.set_aside() is [first, second] and first.contains("b/1") and second.contains("b/1")
  expect map.at("a/2") == "0.00 20.00 4200.00" and map.at("b/1") == "105.42 -5.42 4193.57"
}

// ## Lengths

test "of a leg's readings, just those with the commonest length are used" (seed: u64) {
  var rng = random.new(seed), lines = List<Text>(), taken = List<F64>(), commonest = 0.0
  most = 2 + rng.below(4)
  for group in 0..2 + rng.below(3) {
    // They're often too close together for the fit to tell apart.
    length = 60.0 + (rng.float() - 0.5) * [8.0, 110.0][rng.below(2)]
    if taken.any(it => (it - length).abs() < 0.6) { continue }
    taken.push(length)
    if group == 0 { commonest = length }
    for index in 0..if group == 0 { most } else { 1 + rng.below(most - 1) } {
      (ends, bearing) = [("adit a/1", 90), ("a/1 adit", 270)][rng.below(2)]
      crew = ["a", "b"][rng.below(2)]
      lines.push("{crew} {ends} {(length + 0.01 * F64(index)).to_fixed(2)} {bearing} 0")
    }
  }

  for leg in map_of(lines).legs {
    expect (leg.status is :used) == ((F64(leg.measurement.length) - commonest).abs() < 0.1)
  }
}

// ## Any measurements

// These are among a few markers, and mostly disagree, often by equal amounts.
fn jumble(edit rng: random.Rng) -> List<Measurement> {
  markers = ["adit", "rosario", "a/1", "a/2", "a/3", "a/4", "b/1", "b/2", "b/3", "b/4"]
  var lines = List<Text>()
  for _ in 0..rng.below(25) {
    ends = rng.sample(markers, 2)
    crew = if rng.chance(0.5) { "a" } else { "b" }
    lines.push("{crew} {ends[0]} {ends[1]} {[1, 50, 50, 200][rng.below(4)]} {90 * rng.below(4)} 0")
  }

  samples.measurements(lines)
}

test "the order of measurements and their repeats make no difference" (seed: u64) {
  var rng = random.new(seed)
  measurements = jumble(edit rng)
  var again = measurements + rng.sample(measurements, measurements.size / 3)
  rng.shuffle(edit again)
  expect draw(samples.site(), again, Map()) == draw(samples.site(), measurements, Map())
}

test "a marker has a place exactly when measurements lead to it from an entrance" (seed: u64) {
  var rng = random.new(seed), reached = Set<Text>.of(["adit", "rosario"])
  measurements = jumble(edit rng)
  for _ in measurements {
    for Measurement { from, to, .. } in measurements {
      if reached.has(from) or reached.has(to) { reached.extend([from, to]) }
    }
  }

  map = draw(samples.site(), measurements, Map())
  for measured in measurements {
    expect (map.markers[measured.from] is not none) == reached.has(measured.from)
    expect (map.markers[measured.to] is not none) == reached.has(measured.to)
    expect map.legs.first_where(leg => leg.measurement == measured) is some(leg)
      and (leg.status is :unlocated) != reached.has(measured.from)
  }
}
