// Most of these tests write out a small survey. The last ones draw a mine whose true shape is
// known.
import random
import vectors
import ./mine_map { MineMap }
import ./samples { count_set_aside, map_of, place_of }
import ./true_mines { any_direction, TrueLeg, TrueMine }

fn margin(map: MineMap, marker: Str) -> F64 { F64(place_of(map, marker).margin) }

test "two readings that disagree leave a doubt at and beyond them, which a third one settles" {
  var lines: List<Text> = [
    "a adit a/0 2 0 0", "a a/0 a/1 3 0 0", "a a/1 a/2 10 0 0", "a a/1 a/2 18 0 0",
    "a a/2 a/3 5 0 0",
  ]
  doubtful = map_of(lines)
  expect margin(doubtful, "a/0") < 1.0
  expect 8.0 < margin(doubtful, "a/1") < 10.0
  expect margin(doubtful, "a/2") > 8.0 and 8.0 < margin(doubtful, "a/3") < 12.0

  lines.push("a a/2 a/1 18.01 180 0")
  settled = map_of(lines)
  expect settled.markers["a/3"]?.north == 28.00
  expect margin(settled, "a/1") < 1.0 and margin(settled, "a/3") < 1.5
}

test "a doubt stays off a loop that closes and leads to an entrance, apart from its own markers" {
  map = map_of([
    "a adit a/1 20 0 0",
    "a a/1 a/2 20 90 0",
    "a a/2 a/3 10 135 0",
    "a a/3 adit 30 244.47 0",
    "a a/1 a/3 28 284.64 0",  // This is a slip for 104.64.
    "a a/2 a/4 5 0 0",
    "a a/3 a/5 5 90 0",
  ])
  expect ["a/1", "a/3", "a/5"].all(marker => margin(map, marker) > 56.0)
  expect margin(map, "a/2") < 2.0 and margin(map, "a/4") < 2.0
}

// This is the example in the comment on `Doubts.add_to_markers`.
test "a doubt begins at the highest markers that no closed loop clears" {
  (ties, cleared): (List<Text>, List<Text>) =
    each(([], []), (["a a/2 a/3 8 180 0"], ["a/1"]), (["a adit a/4 13.6 72.9 0"], ["a/2"]))
  lines: List<Text> = [
    "a adit a/1 5 90 0",
    "a a/1 a/2 5 36.87 0",
    "a a/1 a/3 5 143.13 0",
    "a a/2 a/4 5 90 0",
    "a a/3 a/5 5 90 0",
    "a a/4 a/6 5 90 0",
    "a a/4 a/5 38 180 0",  // This is a slip for 8 m.
  ]

  map = map_of(lines + ties)
  for marker in ["a/1", "a/2", "a/3", "a/4", "a/5", "a/6"] {
    width = margin(map, marker)
    expect if cleared.has(marker) { width < 1.0 } else { 30.0 < width < 35.0 }
  }
}

test "a crew that may have mistaken an entrance has a doubt in just its own tunnels from there" {
  map = map_of([
    "a adit a/1 10 0 0",
    "a adit a/1 30 0 0",
    "a adit a/2 5 90 0",
    "a rosario a/3 5 0 0",
    "b adit b/1 5 270 0",
  ])
  expect margin(map, "a/2") > 20.0
  expect margin(map, "a/3") < 1.0 and margin(map, "b/1") < 1.0 and margin(map, "adit") == 0.0
}

// Whether the marker may be this far due north of the adit.
fn allows(map: MineMap, marker: Str, north: Int) -> Bool {
  place = place_of(map, marker)
  (place.position() - vectors.vec3(0.0, F64(north), 4200.0)).length() <= F64(place.margin)
}

test "if three readings all disagree, the margin allows for any of them being right" {
  lengths = each([10, 13, 40], [10, 33, 40], [40, 10, 13], [10, 40, 13], [40, 10, 33])
  map = map_of([
    "a adit a/1 {lengths[0]} 0 0",
    "b adit a/1 {lengths[1]} 0 0",
    "c adit a/1 {lengths[2]} 0 0",
  ])
  expect map.legs.count(leg => leg.status is :used) == 1
  expect lengths.all(length => allows(map, "a/1", length))
}

test "an outvoted reading leaves a doubt just if a marker's owner has none in use" (seed: u64) {
  var rng = random.new(seed), lines: List<Text> = ["a adit a/1 5 0 0", "b b/1 b/2 5 0 0"]
  crews = ["a", "b", "c", "d"]
  majority = List.filled_by(4, _ => crews[rng.below(4)])
  for index, crew in majority { lines.push("{crew} a/1 b/1 10.0{index} 0 0") }

  var furthest = 10
  for length in rng.sample([20, 40, 60, 80], 1 + rng.below(3)) {
    crew = crews[rng.below(4)]
    lines.push("{crew} b/1 a/1 {length} 180 0")
    if crew is "a" | "b" and not majority.has(crew) { furthest = max(furthest, length) }
  }

  map = map_of(lines)
  expect margin(map, "a/1") < 1.0
  expect allows(map, "b/1", 5 + furthest) and allows(map, "b/2", 10 + furthest)
  expect not allows(map, "b/1", 15 + furthest)
}

test "an outvoted reading leaves a doubt for a crew that's beyond its leg, and no other" {
  (branch, is_beyond) = each(("b/1", false), ("b/2", true), ("b/3", true), ("rosario", false))
  map = map_of([
    "b adit b/1 5 0 0",
    "b b/1 b/2 10 0 0",
    "b b/1 b/2 10.01 0 0",
    "b b/2 b/3 5 0 0",
    "a b/1 b/2 30 0 0",
    "a {branch} a/1 5 0 0",
  ])
  expect margin(map, "b/1") < 1.0
  expect if is_beyond { allows(map, "b/3", 40) } else { margin(map, "b/3") < 1.0 }
}

test "my dissent protects me where I have no own route, since my own rough loop goes round the leg" {
  map = map_of([
    "a adit a/1 10 0 0",
    "a adit a/2 200 0 0",
    "a a/2 a/1 186 180 0",
    "b adit a/1 18 0 0",
    "b adit a/1 18.01 0 0",
  ])
  expect map.markers["a/1"]?.north == 18.00 and allows(map, "a/1", 10)
}

test "my own route protects me where another crew's loop clears the leg of doubt" {
  map = map_of([
    "a adit a/1 10 0 0",
    "b adit a/1 18 0 0",
    "b adit a/1 18.01 0 0",
    "b adit b/1 3 90 0",
    "b b/1 a/1 18.25 350.54 0",
    "b a/1 b/2 5 0 0",
  ])
  expect map.markers["a/1"]?.north == 18.00 and allows(map, "a/1", 10)
  expect margin(map, "b/2") < 1.0
}

test "the doubts along a tunnel add up" {
  other = each(15..20)  // With some of these, both guesses err the same way.
  map = map_of([
    "a adit a/1 10 0 0",
    "a adit a/1 {other} 0 0",
    "a a/1 a/2 10 0 0",
    "a a/1 a/2 {other} 0 0",
  ])
  expect allows(map, "a/2", 10 + 10) and allows(map, "a/2", other + other)
}

test "a loop that's too long to tell two readings apart doesn't settle the doubt" {
  map = map_of([
    "a adit a/1 10 0 0",
    "a adit a/1 18 0 0",
    "a adit a/2 200 0 0",
    "a a/2 a/1 186 180 0",
  ])
  expect allows(map, "a/1", 10) and allows(map, "a/1", 18)
}

test "a doubt reaches a marker that also has a rougher way to the entrance, in fewer legs" {
  map = map_of([
    "a adit a/1 10 0 0",
    "a adit a/1 22 0 0",
    "a a/1 a/2 5 0 0",
    "a a/2 a/3 5 0 0",
    "a adit a/9 150 90 0",
    "a a/9 a/3 152.24 279.83 0",  // This puts a/3 26 m north, give or take 4 m.
  ])
  expect allows(map, "a/3", 20) and allows(map, "a/3", 32)
}

// A straight tunnel from the adit to rosario, whose legs of 5 m are each measured from both ends.
// The one from a/10 really leads to a/11, but is written down as leading to `misnamed`.
fn tunnel_with(misnamed: Str) -> MineMap {
  markers = List<Text>.filled_by(21, i => if i == 20 { "rosario" } else { marker_name(i) })
  var lines = List<Text>()
  for index in 0..20 {
    (from, to) = (markers[index][..], if index == 10 { misnamed } else { markers[index + 1][..] })
    lines.extend(["a {from} {to} 5 90 0", "a {to} {from} 5 270.01 0"])
  }

  map_of(lines)
}

test "a loop that's 5 m out is noticed, even if each leg was measured from both ends" {
  expect tunnel_with("a/11").legs.all(leg => leg.status is :used)
  expect count_set_aside(tunnel_with("a/12")) == 2
}

test "two readings that agree don't clear a leg of having a misnamed marker" {
  map = tunnel_with("a/17")
  for index in 1..20 {
    place = place_of(map, marker_name(index))
    expect (F64(place.east) - 5.0 * F64(index)).abs() <= F64(place.margin)
  }
}

fn marker_name(index: Int) -> Text {
  if index == 0 { "adit" } else { "a/{index}" }
}

// Surveys a winding tunnel that ends where it began, with a few cross-cuts. One leg is misread by
// `blunder_size`.
fn survey_ring(seed: u64, blunder_size: F64) -> (TrueMine, MineMap) {
  var rng = random.new(seed), mine = TrueMine(["adit"])
  for index in 1..30 {
    step = vectors.vec3(6.0 * rng.normal(), 6.0 * rng.normal(), rng.normal())
    mine.markers[marker_name(index)] = mine.markers[marker_name(index - 1)] + step
  }

  mine.legs = List.filled_by(30, index => leg_between(index, (index + 1) % 30))
  bad_leg = rng.below(30)
  mine.legs[bad_leg].mistake = any_direction(edit rng, steepness: 1.0) * blunder_size
  var lines = mine.legs.map(leg => mine.measure(edit rng, leg))
  for _ in 0..rng.below(4) {
    from = rng.below(20)
    cross_cut = leg_between(from, from + 2 + rng.below(8))
    lines.push(mine.measure(edit rng, cross_cut))
  }

  map = map_of(lines)
  (mine, map)
}

fn leg_between(from: Int, to: Int) -> TrueLeg {
  TrueLeg { from: marker_name(from), to: marker_name(to) }
}

test "with ordinary errors, nothing is set aside, and margins cover 999 markers in 1,000" {
  var strays = 0
  for seed in 0..300 {
    (mine, map) = survey_ring(u64(seed), 0.0)
    strays += mine.count_strays(map)
    expect map.legs.all(leg => leg.status is :used)
    expect map.markers.all((marker, _) => margin(map, marker) < 5.0)
  }

  expect strays <= 9
}

test "with a blunder on a loop, one leg is set aside, and margins cover even a wrong guess" {
  var strays = 0
  for seed in 0..300 {
    (mine, map) = survey_ring(u64(seed), 20.0)
    strays += mine.count_strays(map)
    expect count_set_aside(map) == 1
  }

  expect strays <= 9
}
