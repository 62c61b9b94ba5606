// These tests survey mines exactly, but for one mistake. That's a bad reading, a bad leg, or one
// name for two places.
import random
import ./branching_mines { any_leg, dig, mine_count, survey }
import ./measurement { Marker }
import ./mine_map { MineMap }
import ./samples { count_set_aside }
import ./true_mines { any_mistake, TrueLeg, TrueMine }

// ## A bad reading

fn dig_with_bad_reading(edit rng: random.Rng) -> TrueMine {
  var mine = dig(edit rng)
  index = rng.below(mine.legs.size)
  mine.legs[index].mistake = any_mistake(edit rng)
  mine
}

test "one bad reading never gets more than one measurement set aside" {
  var noticed = 0, overdone = List<Int>()
  for seed in 0..mine_count {
    var rng = random.new(u64(seed))
    count = count_set_aside(survey(dig_with_bad_reading(edit rng)))
    if count > 0 { noticed += 1 }
    if count > 1 { overdone.push(seed) }
  }

  expect overdone == []
  expect noticed > mine_count / 3
}

test "once a bad reading is noticed, margins cover every marker, whatever was set aside" {
  var uncovered = List<Int>()
  for seed in 0..mine_count {
    var rng = random.new(u64(seed))
    mine = dig_with_bad_reading(edit rng)
    map = survey(mine)
    if count_set_aside(map) > 0 and mine.count_strays(map) > 0 { uncovered.push(seed) }
  }

  expect uncovered == []
}

// ## A bad leg

fn any_bad_leg(edit rng: random.Rng, mine: TrueMine) -> TrueLeg {
  leg = any_leg(edit rng, mine)
  TrueLeg { ..leg, mistake: any_mistake(edit rng) }
}

// Every reading between the leg's two markers has its mistake, so they agree with each other.
fn with_bad_leg(mine: TrueMine, bad: TrueLeg) -> TrueMine {
  legs = mine.legs.map(leg => {
    if not leg.has_same_ends(bad) { return copy leg }
    if leg.from == bad.from { copy bad } else { bad.reversed() }
  })

  TrueMine { ..mine, legs }
}

test "once a leg whose readings are all out alike is noticed, margins cover every marker too" {
  var noticed = 0, uncovered = List<Int>()
  for seed in 0..mine_count {
    var rng = random.new(u64(seed))
    mine = dig(edit rng)
    map = survey(with_bad_leg(mine, any_bad_leg(edit rng, mine)))
    if count_set_aside(map) == 0 { continue }
    noticed += 1
    if mine.count_strays(map) > 0 { uncovered.push(seed) }
  }

  expect uncovered == []
  expect noticed > mine_count / 4
}

test "measuring every leg from its other end too never hides a bad leg" {
  var hidden = List<Int>()
  for seed in 0..mine_count {
    var rng = random.new(u64(seed))
    mine = dig(edit rng)
    bad = any_bad_leg(edit rng, mine)
    if count_set_aside(survey(with_bad_leg(mine, bad))) == 0 { continue }

    both_ways = TrueMine { ..mine, legs: mine.legs + mine.legs.map(it => it.reversed()) }
    if count_set_aside(survey(with_bad_leg(both_ways, bad))) == 0 { hidden.push(seed) }
  }

  expect hidden == []
}

// ## One name for two places

// Whether a reading is set aside, and most of its own leg's readings don't settle that.
fn has_doubt(map: MineMap) -> Bool {
  map.legs.any(leg => {
    readings = map.legs.filter(it => it.measurement.has_same_ends(leg.measurement))
    leg.status is :set_aside(_) and 2 * readings.count(it => it.status is :used) <= readings.size
  })
}

test "once one name for two places is noticed, margins cover both, and all that they lead to" {
  var noticed = 0, uncovered = List<Int>()
  for seed in 0..mine_count {
    var rng = random.new(u64(seed))
    var mine = dig(edit rng)
    [marker, name] = rng.sample(mine.markers.keys(), 2) else panic("there are two")
    share = [1.0, 0.7][rng.below(2)]  // It's misnamed on all of its legs, or on some of them.
    map = survey(mine.misnamed(marker, name, () => rng.chance(share)))
    if not has_doubt(map) { continue }
    noticed += 1

    for place in [mine.markers[name], mine.markers[marker]] {
      mine.markers[name] = place

      // An entrance has no margin, and nor has a marker that the misnaming cut off.
      mine.markers.retain((it, _) => it.has('/') and map.markers.get(Marker(it)) is some(some(_)))
      if mine.count_strays(map) > 0 { uncovered.push(seed) }
    }
  }

  expect uncovered == []
  expect noticed > mine_count / 2
}
