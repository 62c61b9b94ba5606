// In these tests crew a measures a mine, and other crews outvote one of its legs with wrong
// readings.
import random
import ./branching_mines { any_leg, dig, mine_count, survey }
import ./mine_map { Leg, MineMap }
import ./true_mines { any_mistake, main_of, TrueLeg, TrueMine }

// Crew b or crew c measures the leg, with little ordinary error.
fn measure_by_others(edit rng: random.Rng, mine: TrueMine, leg: TrueLeg) -> Text {
  compass = main_of(["b", "c"][rng.below(2)])
  mine.measure(edit rng, TrueLeg { ..leg, compass }, noise: 0.2)
}

// Other crews measure a leg several times, from either end, and are all out by about as much.
fn wrong_majority(edit rng: random.Rng, mine: TrueMine, leg: TrueLeg) -> List<Text> {
  wrong = TrueLeg { ..leg, mistake: any_mistake(edit rng) }
  List.filled_by(2 + rng.below(8), _ => {
    written = if rng.chance(0.5) { copy wrong } else { wrong.reversed() }
    measure_by_others(edit rng, mine, written)
  })
}

// The markers that only this leg leads to.
fn beyond(mine: TrueMine, leg: TrueLeg) -> Set<Text> {
  var cut_off = Set.of(mine.markers.keys().filter(marker => marker.has('/')))
  others = mine.legs.filter(it => not it.has_same_ends(leg))
  while others.first_where(it => cut_off.has(it.from) != cut_off.has(it.to)) is some(way_in) {
    cut_off.retain(marker => marker != way_in.from and marker != way_in.to)
  }

  cut_off
}

// Crew a's readings of the leg.
fn own_readings(map: MineMap, leg: TrueLeg) -> List<Leg> {
  map.legs.filter(listed => {
    it = listed.measurement
    it.crew == "a" and [it.from, it.to].all(marker => marker == leg.from or marker == leg.to)
  })
}

// That takes in all that the leg leads to. It also takes in any loop that's too rough to show the
// majority's error, which bends it on both sides of the leg.
test "however many readings of other crews outvote a leg, margins cover every marker" {
  var outvoted = 0, dead_ends = 0, uncovered = List<Int>()
  for seed in 0..mine_count {
    var rng = random.new(u64(seed))
    mine = dig(edit rng)
    leg = any_leg(edit rng, mine)
    map = survey(mine, wrong_majority(edit rng, mine, leg))
    if map.legs.all(it => it.measurement.crew != "a" or it.status is :used) { continue }

    // The majority's lengths can part two of its readings, and the one in use ends its dissent.
    own = own_readings(map, leg)
    if own.any(it => it.status is :used) and own.any(it => it.status is not :used) { continue }
    outvoted += 1
    if not beyond(mine, leg).is_empty() { dead_ends += 1 }
    if mine.count_strays(map) > 0 { uncovered.push(seed) }
  }

  expect uncovered == []
  expect outvoted > mine_count / 4 and dead_ends > mine_count / 10
}

test "with ordinary errors too, an outvoted leg on a loop seldom leaves a marker outside its margin" {
  var outvoted = 0, uncovered = 0
  for seed in 0..mine_count {
    var rng = random.new(u64(seed))
    mine = dig(edit rng)
    leg = any_leg(edit rng, mine)
    map = survey(mine, wrong_majority(edit rng, mine, leg), u64(mine_count + seed))
    if own_readings(map, leg).any(it => it.status is :used) { continue }
    outvoted += 1
    if mine.count_strays(map) > 0 { uncovered += 1 }
  }

  // Some are outside by chance.
  expect uncovered <= outvoted / 1_000
  expect outvoted > mine_count / 4
}

// Gives each marker to crew a or crew b. Crew a still measures every leg.
fn dig_shared(edit rng: random.Rng) -> TrueMine {
  TrueMine { markers, legs } = dig(edit rng)
  names = Map.of(
    markers.keys(),
    it => (copy it, if rng.chance(0.5) { it.replace("a/", "b/") } else { copy it }),
  )
  TrueMine {
    markers: Map.of(markers.keys(), it => (copy names[it], markers[it])),
    legs: legs.map(it => TrueLeg { from: names[it.from], to: names[it.to] }),
  }
}

// Other crews put all that a leg leads to in the wrong place, and their readings agree. They
// measure the leg itself, or other ways to those markers, or both.
fn wrong_story(edit rng: random.Rng, mine: TrueMine, leg: TrueLeg) -> List<Text> {
  (moved, shift) = (beyond(mine, leg), any_mistake(edit rng))
  var ways = List.filled([0, 2, 5][rng.below(3)], copy leg), lines = List<Text>()
  for _ in 0..rng.below(8) {
    [from, to] = rng.sample(mine.markers.keys(), 2) else panic("there are two")
    if moved.has(from) != moved.has(to) { ways.grow_by(3, TrueLeg { from, to }) }
  }

  for way in ways {
    wrong = TrueLeg { ..way, mistake: if moved.has(way.to) { shift } else { -shift } }
    if mine.offset(wrong).length() <= 190.0 { lines.push(measure_by_others(edit rng, mine, wrong)) }
  }

  lines
}

test "whoever has a leg's markers and however it's outvoted, margins cover mine that hang from it" {
  var outvoted = 0, uncovered = List<Int>()
  for seed in 0..2 * mine_count {
    var rng = random.new(u64(seed))
    var mine = dig_shared(edit rng)
    leg = any_leg(edit rng, mine)
    hanging = beyond(mine, leg)
    if hanging.is_empty() { continue }

    map = survey(mine, wrong_story(edit rng, mine, leg))
    if own_readings(map, leg).any(it => it.status is :used) { continue }
    outvoted += 1
    mine.markers.retain((marker, _) => hanging.has(marker) and marker.starts_with("a/"))
    if mine.count_strays(map) > 0 { uncovered.push(seed) }
  }

  expect uncovered == []
  expect outvoted > mine_count / 5
}
