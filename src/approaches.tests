import random
import ./geometry { Segment }
import ./measurement { to_metres }
import ./samples

fn Stretch.label(self) -> Text { "{@from}-{@to}" }

fn approaches_in(lines: [Text]) -> List<Text> {
  map = samples.map_of(lines)
  Approaches { stretches, found } = find(map, samples.site())
  found.map(
    it => "{it.gap.level.name} {stretches[it.first].label()} {stretches[it.second].label()} {it.gap.least} {it.gap.mapped}"
  )
}

// The entrances are 100 m apart. The first tunnel's margin is 2.81 m, and the second's grows with
// it.
fn head_on(crew: Str, length: Str) -> List<Text> {
  approaches_in(["a adit a/1 40 90 0", "{crew} rosario {crew}/2 {length} 270 0"])
}

test "a distance counts once the margins bring it within range, and the limit is included" {
  expect head_on("b", "25.38") == []
  expect head_on("b", "25.39") == ["nearby a/1-adit b/2-rosario 30.00 34.61"]
  expect head_on("b", "44.08") == ["nearby a/1-adit b/2-rosario 10.01 15.92"]
  expect head_on("b", "44.09") == ["warning a/1-adit b/2-rosario 10.00 15.91"]
  expect head_on("b", "70") == ["warning a/1-adit b/2-rosario 0.00 0.00"]
}

test "a crew is warned about a separate working of its own, but not about the one that it's in" {
  expect head_on("a", "50") == ["warning a/1-adit a/2-rosario 3.68 10.00"]
  expect approaches_in(["a adit a/1 40 90 0", "a a/1 a/2 2 0 0", "a a/2 a/3 30 270 0"]) == []
}

test "a tunnel that branches from another crew's is warned about all along" {
  found = approaches_in(["a adit a/1 40 90 0", "b adit b/1 5 0 0", "b b/1 b/2 20 90 0"])
  expect found == ["warning a/1-adit adit-b/1 0.00 0.00", "warning a/1-adit b/1-b/2 0.71 5.00"]
}

test "checking another crew's leg, or measuring its next one, warns of nothing" {
  expect approaches_in(["a adit a/1 40 90 0", "b a/1 adit 40.02 270 0", "b a/1 a/2 5 0 0"]) == []
}

test "a stretch that's unlocated is near nothing" {
  expect approaches_in(["a adit a/1 40 90 0", "b b/1 b/2 5 0 0"]) == []
}

test "a stretch whose measurement was set aside still warns" {
  found = approaches_in(["a adit rosario 50 90 0", "b adit b/1 5 0 0"])
  expect found == ["warning adit-rosario adit-b/1 0.00 0.00"]
}

test "distant stretches with huge margins don't hide two that are known to be close" {
  found = approaches_in([
    "a adit a/1 40 90 0",
    "a adit a/2 50 270 0",
    "a a/2 a/3 1 270 0",
    "a a/2 a/3 200 270 0",
    "b rosario b/1 45 270 0",
    "b rosario b/2 50 90 0",
    "b b/2 b/3 1 90 0",
    "b b/2 b/3 200 90 0",
  ])
  expect found.has("warning a/1-adit b/1-rosario 9.03 15.00")
}

// Three crews dig on from any marker, and now and then tie two together at a guess.
fn random_map(seed: u64) -> MineMap {
  var rng = random.new(seed), markers: List<Text> = ["adit", "rosario"], lines = List<Text>()
  for index in 0..rng.below(60) {
    crew = ["a", "b", "c"][rng.below(3)]
    ends = rng.sample(markers, 2)
    if not rng.chance(0.03) { markers.push("{crew}/{index}") }
    to = if markers.has("{crew}/{index}") { "{crew}/{index}" } else { ends[1] }
    lines.push("{crew} {ends[0]} {to} {1 + rng.below(40)} {rng.below(360)} {rng.between(-60, 60)}")
  }

  samples.map_of(lines)
}

fn plain_stretches(map: MineMap) -> List<Stretch> {
  var stretches = Set<Stretch>()
  for leg in map.legs {
    ends = [leg.measurement.from, leg.measurement.to].sorted()
    var crews: List<Name> = ["a", "b", "c"]
    crews.retain(crew => ends.any(end => end.starts_with("{crew}/")))
    if crews.is_empty() or crews.has(leg.measurement.crew) { crews = [leg.measurement.crew] }
    for crew in crews {
      _ = stretches.add(Stretch { crew, from: ends[0], to: ends[1] })
    }
  }

  stretches.keys().sorted()
}

// Labels each stretch with the lowest index that it's joined to by its own crew's stretches.
fn plain_workings(stretches: [Stretch]) -> List<Int> {
  var labels = List.filled_by(stretches.size, i => Int(i))
  for i, a in stretches {
    for j, b in stretches {
      if a.crew != b.crew or not [a.from, a.to].any(end => end == b.from or end == b.to) {
        continue
      }

      (low, high) = (min(labels[i], labels[j]), max(labels[i], labels[j]))
      for edit label in labels {
        if label == high { label = low }
      }
    }
  }

  labels
}

fn plain_gap(map: MineMap, a: Stretch, b: Stretch) -> Gap {
  ends = [a.from, a.to, b.from, b.to].map(marker => map.markers[marker] else panic("unlocated"))
  distance = Segment { start: ends[0].position(), end: ends[1].position() }.distance(Segment {
    start: ends[2].position(),
    end: ends[3].position(),
  })

  mapped = to_metres(distance)
  margins = max(ends[0].margin, ends[1].margin) + max(ends[2].margin, ends[3].margin)
  level: Level = if mapped <= margins + 10 { :warning } else { :nearby }
  Gap { level, mapped, least: max(mapped - margins, 0) }
}

test "it finds just what a comparison of every pair does" (seed: u64) {
  map = random_map(seed)
  Approaches { stretches, found } = find(map, samples.site())
  expect stretches == plain_stretches(map)

  workings = plain_workings(stretches)
  var expected = List<Approach>()
  for i in 0..stretches.size {
    for crew in ["a", "b", "c"] {
      var candidates = List<Approach>()
      for j, other in stretches {
        if other.crew != crew or workings[i] == workings[j] { continue }
        (first, second) = (min(i, j), max(i, j))
        gap = plain_gap(map, stretches[first], stretches[second])
        if gap.least <= 30 { candidates.push(Approach { first, second, gap }) }
      }

      if candidates.min_by(it => (it.gap.least > 10, it.gap.mapped, it.gap.least))
          is some(closest) {
        _ = expected.push_unique(closest)
      }
    }
  }

  expect found == expected
}
