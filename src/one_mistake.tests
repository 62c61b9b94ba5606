// These tests survey mines of many shapes, most of them exactly but for one mistake. So whatever
// the map gets wrong is due to how it handled that.
import random
import vectors
import ./geometry { Vector }
import ./mine_map { Leg, MineMap }
import ./samples { count_set_aside }

const mine_count = 10_000

// `legs` are what's measured, and may have the same two markers more than once.
data Mine { truth: Map<Text, Vector>, legs: List<(Text, Text)> }

// It branches from two entrances, and has a few cross-cuts. Its legs are of very different lengths,
// so that some loops check much better than others.
fn dig(edit rng: random.Rng) -> Mine {
  var truth = Map<Text, Vector>(), legs = List<(Text, Text)>()
  for name, at in samples.site().entrances {
    truth[name] = vectors.vec3(F64(at.east), F64(at.north), F64(at.up))
  }

  for index in 0..3 + rng.below(20) {
    from = copy truth.key_at(if rng.chance(0.7) { truth.size - 1 } else { rng.below(truth.size) })
    truth["a/{index}"] =
      truth[from] + direction(edit rng) * [4.0, 4.0, 8.0, 20.0, 80.0][rng.below(5)]
    legs.push((from, "a/{index}"))
  }

  for _ in 0..1 + rng.below(5) {
    ends = rng.sample(truth.keys(), 2)
    if (truth[ends[0]] - truth[ends[1]]).length() < 160.0 { legs.push((ends[0], ends[1])) }
  }

  share_measured_twice = [0.0, 0.3, 1.0][rng.below(3)]
  for (from, to) in copy legs {
    if rng.chance(share_measured_twice) { legs.push((to, from)) }
  }

  Mine { truth, legs }
}

fn direction(edit rng: random.Rng) -> Vector {
  vectors.vec3(rng.normal(), rng.normal(), 0.3 * rng.normal()).normalize_or_zero()
}

// It's from 1 m to 32 m long.
fn mistake(edit rng: random.Rng) -> Vector { direction(edit rng) * (3.5 * rng.float()).exp() }

// `errors[i]` is added to the true offset of `legs[i]`. `others` are other crews' measurements.
// With a seed, the legs have ordinary errors too.
fn Mine.map(self, errors: [Vector], others: [Text] = [], seed: u64? = none) -> MineMap {
  noise = if seed is none { 0.0 } else { 1.0 }
  var rng = random.new(seed else 0), lines = copy others
  for index, (from, to) in @legs {
    var offset = @truth[to] - @truth[from] + errors[index]

    // Each time that a leg is measured again, it's a centimetre longer, so as not to be a copy.
    repeats = @legs[..index].count(leg => leg == (from, to) or leg == (to, from))
    offset += offset.normalize_or_zero() * (0.01 * F64(repeats))
    lines.push("a {from} {to} {samples.readings(edit rng, offset, noise)}")
  }

  samples.map_of(lines)
}

fn Mine.map_with_bad_reading(self, edit rng: random.Rng) -> MineMap {
  var errors = @legs.map(_ => Vector.zero())
  errors[rng.below(errors.size)] = mistake(edit rng)
  @map(errors)
}

// Every measurement between two of its markers is out by the same amount, as it is if one of them
// was misnamed.
fn Mine.map_with_bad_leg(self, leg: (Text, Text), error: Vector) -> MineMap {
  @map(@legs.map(it => {
    if it == leg { error } else if (it.1, it.0) == leg { -error } else { Vector.zero() }
  }))
}

test "one bad reading never gets more than one measurement set aside" {
  var noticed = 0, overdone = List<Int>()
  for seed in 0..mine_count {
    var rng = random.new(u64(seed))
    count = count_set_aside(dig(edit rng).map_with_bad_reading(edit rng))
    if count > 0 { noticed += 1 }
    if count > 1 { overdone.push(seed) }
  }

  expect overdone == []
  expect noticed > mine_count / 3
}

// Whether every marker is truly within its margin.
fn Mine.is_covered_by(self, map: MineMap) -> Bool {
  map.markers.all((marker, place) => {
    place is some(it) and (it.position() - @truth[marker]).length() <= F64(it.margin)
  })
}

test "once a bad reading is noticed, margins cover every marker, whatever was set aside" {
  var uncovered = List<Int>()
  for seed in 0..mine_count {
    var rng = random.new(u64(seed))
    mine = dig(edit rng)
    map = mine.map_with_bad_reading(edit rng)
    if count_set_aside(map) > 0 and not mine.is_covered_by(map) { uncovered.push(seed) }
  }

  expect uncovered == []
}

test "once a misnamed marker is noticed, margins cover every marker too" {
  var noticed = 0, uncovered = List<Int>()
  for seed in 0..mine_count {
    var rng = random.new(u64(seed))
    mine = dig(edit rng)
    map = mine.map_with_bad_leg(mine.legs[rng.below(mine.legs.size)], mistake(edit rng))
    if count_set_aside(map) == 0 { continue }
    noticed += 1
    if not mine.is_covered_by(map) { uncovered.push(seed) }
  }

  expect uncovered.size == 0
  expect noticed > mine_count / 4
}

// One marker is written down under another's name, which may be an entrance's. That's on all of its
// legs, or on some of them. Returns the mine as it's written, and the errors that this makes.
fn Mine.misnamed(self, edit rng: random.Rng, marker: Text, name: Text) -> (Mine, List<Vector>) {
  var written = Mine { ..self, legs: [] }, errors = List<Vector>()
  (error, share) = (@truth[marker] - @truth[name], [1.0, 0.7][rng.below(2)])
  for (from, to) in @legs {
    is_misnamed = from != name and to != name and rng.chance(share)
    (leg, its_error) = if is_misnamed and from == marker {
      ((copy name, copy to), -error)
    } else if is_misnamed and to == marker {
      ((copy from, copy name), error)
    } else {
      ((copy from, copy to), Vector.zero())
    }

    written.legs.push(leg)
    errors.push(its_error)
  }

  (written, errors)
}

// Whether a reading is set aside, and most of its own leg's readings don't settle that.
fn has_doubt(map: MineMap) -> Bool {
  map.legs.any(leg => {
    readings = map.legs.filter(it => it.measurement.has_same_ends(leg.measurement))
    leg.status is :set_aside(_) and 2 * readings.count(it => it.status is :used) <= readings.size
  })
}

test "once one name for two places is noticed, margins cover both, and all that they lead to" {
  var noticed = 0, uncovered = List<Int>()
  for seed in 0..mine_count {
    var rng = random.new(u64(seed))
    mine = dig(edit rng)
    [marker, name] = rng.sample(mine.truth.keys(), 2) else panic("there are two")
    (written, errors) = mine.misnamed(edit rng, marker, name)
    var map = written.map(errors)
    if not has_doubt(map) { continue }
    noticed += 1

    // An entrance has no margin, and nor has a marker that the misnaming cut off.
    map.markers.retain((it, place) => it.has('/') and place is not none)
    var other_place = copy mine
    other_place.truth[name] = mine.truth[marker]
    if not mine.is_covered_by(map) or not other_place.is_covered_by(map) { uncovered.push(seed) }
  }

  expect uncovered.size == 0
  expect noticed > mine_count / 2
}

test "measuring every leg from its other end too never hides a misnamed marker" {
  var hidden = List<Int>()
  for seed in 0..mine_count {
    var rng = random.new(u64(seed))
    mine = dig(edit rng)
    (leg, error) = (mine.legs[rng.below(mine.legs.size)], mistake(edit rng))
    if count_set_aside(mine.map_with_bad_leg(leg, error)) == 0 { continue }

    checked = Mine { ..mine, legs: mine.legs + mine.legs.map(it => (copy it.1, copy it.0)) }
    if count_set_aside(checked.map_with_bad_leg(leg, error)) == 0 { hidden.push(seed) }
  }

  expect hidden.size == 0
}

// Other crews measure a leg several times, from either end, and are all out by about as much.
fn Mine.wrong_majority(self, edit rng: random.Rng, from: Text, to: Text) -> List<Text> {
  wrong = @truth[to] - @truth[from] + mistake(edit rng)
  var lines = List<Text>()
  for _ in 0..2 + rng.below(8) {
    (ends, offset) = if rng.chance(0.5) { ("{from} {to}", wrong) } else { ("{to} {from}", -wrong) }
    crew = ["b", "c"][rng.below(2)]
    lines.push("{crew} {ends} {samples.readings(edit rng, offset, noise: 0.2)}")
  }

  lines
}

// The part of the mine that only this leg leads to.
fn Mine.beyond(self, from: Text, to: Text) -> Set<Text> {
  var cut_off = Set.of(@truth.keys().filter(marker => marker.has('/')))
  others = @legs.filter(leg => leg != (from, to) and leg != (to, from))
  while others.first_where(leg => cut_off.has(leg.0) != cut_off.has(leg.1)) is some((a, b)) {
    cut_off.retain(marker => marker != a and marker != b)
  }

  cut_off
}

// Crew a's readings between two markers.
fn own_readings(map: MineMap, from: Text, to: Text) -> List<Leg> {
  map.legs.filter(leg => {
    it = leg.measurement
    it.crew == "a" and [it.from, it.to].all(marker => marker == from or marker == to)
  })
}

test "however many readings of other crews outvote a leg, margins cover all that it leads to" {
  var outvoted = 0, dead_ends = 0, uncovered = List<Int>(), bent_loops = 0
  for seed in 0..mine_count {
    var rng = random.new(u64(seed))
    mine = dig(edit rng)
    (from, to) = mine.legs[rng.below(mine.legs.size)]
    var map = mine.map(mine.legs.map(_ => Vector.zero()), mine.wrong_majority(edit rng, from, to))
    if map.legs.all(leg => leg.measurement.crew != "a" or leg.status is :used) { continue }

    // The majority's lengths can part two of its readings, and the one in use ends its dissent.
    own = own_readings(map, from, to)
    if own.any(leg => leg.status is :used) and own.any(leg => leg.status is not :used) { continue }
    outvoted += 1
    if not mine.is_covered_by(map) { bent_loops += 1 }

    beyond = mine.beyond(from, to)
    if not beyond.is_empty() { dead_ends += 1 }
    map.markers.retain((marker, _) => beyond.has(marker))
    if not mine.is_covered_by(map) { uncovered.push(seed) }
  }

  expect uncovered.size == 0
  expect outvoted > mine_count / 4 and dead_ends > mine_count / 10

  // A loop that's too rough to show the majority's error is bent by it, on both sides of the leg.
  expect bent_loops == 0
}

test "with ordinary errors too, an outvoted leg on a loop seldom leaves a marker outside its margin" {
  var outvoted = 0, uncovered = 0
  for seed in 0..mine_count {
    var rng = random.new(u64(seed))
    mine = dig(edit rng)
    (from, to) = mine.legs[rng.below(mine.legs.size)]
    majority = mine.wrong_majority(edit rng, from, to)
    map = mine.map(mine.legs.map(_ => Vector.zero()), majority, u64(mine_count + seed))
    if own_readings(map, from, to).any(leg => leg.status is :used) { continue }
    outvoted += 1
    if not mine.is_covered_by(map) { uncovered += 1 }
  }

  // Some are outside by chance.
  expect uncovered <= outvoted / 1_000
  expect outvoted > mine_count / 4
}

// Gives each marker to crew a or crew b. Crew a still measures every leg.
fn Mine.shared(self, edit rng: random.Rng) -> Mine {
  names = Map.of(
    @truth.keys(),
    it => (copy it, if rng.chance(0.5) { it.replace("a/", "b/") } else { copy it }),
  )
  Mine {
    truth: Map.of(@truth.keys(), it => (copy names[it], @truth[it])),
    legs: @legs.map(((from, to)) => (copy names[from], copy names[to])),
  }
}

// Other crews put all that a leg leads to in the wrong place, and their readings agree. They
// measure the leg itself, or other ways to those markers, or both.
fn Mine.wrong_story(self, edit rng: random.Rng, from: Text, to: Text) -> List<Text> {
  (beyond, shift) = (@beyond(from, to), mistake(edit rng))
  var legs = List.filled([0, 2, 5][rng.below(3)], (copy from, copy to)), lines = List<Text>()
  for _ in 0..rng.below(8) {
    ends = rng.sample(@truth.keys(), 2)
    if beyond.has(ends[0]) != beyond.has(ends[1]) { legs.grow_by(3, (copy ends[0], copy ends[1])) }
  }

  for (start, end) in legs {
    offset = @truth[end] - @truth[start] + if beyond.has(end) { shift } else { -shift }
    if offset.length() > 190.0 { continue }
    crew = ["b", "c"][rng.below(2)]
    lines.push("{crew} {start} {end} {samples.readings(edit rng, offset, noise: 0.2)}")
  }

  lines
}

test "whoever has a leg's markers and however it's outvoted, margins cover mine that hang from it" {
  var outvoted = 0, uncovered = List<Int>()
  for seed in 0..2 * mine_count {
    var rng = random.new(u64(seed))
    mine = dig(edit rng).shared(edit rng)
    (from, to) = mine.legs[rng.below(mine.legs.size)]
    beyond = mine.beyond(from, to)
    if beyond.is_empty() { continue }

    var map = mine.map(mine.legs.map(_ => Vector.zero()), mine.wrong_story(edit rng, from, to))
    if own_readings(map, from, to).any(leg => leg.status is :used) { continue }
    outvoted += 1
    map.markers.retain((marker, _) => beyond.has(marker) and marker.starts_with("a/"))
    if not mine.is_covered_by(map) { uncovered.push(seed) }
  }

  expect uncovered.size == 0
  expect outvoted > mine_count / 5
}
