// These tests survey a mine whose true shape is known, with compasses that each err steadily.
import random
import ./compass { CompassCheck, Correction }
import ./known_escape
import ./measurement { Degrees }
import ./mine_map { MineMap }
import ./samples { count_set_aside, place_of }
import ./site { Site }
import ./true_mines { any_direction, any_size, TrueLeg, TrueMine }

const site_tolerance: Tolerance = 2

// `error` is in degrees, and is what's left once a bearing is corrected.
data Instrument { compass: Compass, check: CompassCheck?, error: F64 }

fn Instrument.tolerance(self) -> F64 { F64(@check?.tolerance else site_tolerance) }

// Most are as far out as their tolerances allow.
fn instruments(edit rng: random.Rng, max_hundredths: Int) -> List<Instrument> {
  names = [("a", "main"), ("a", "old"), ("b", "main"), ("b", "old")]
  rng.sample(names, 1 + rng.below(4)).map(((crew, name)) => {
    var instrument = Instrument { compass: Compass { crew, name }, check: none, error: 0.0 }
    if name != "main" or rng.chance(0.5) {
      instrument.check = CompassCheck {
        correction: Correction(Degrees.units(rng.below(36_001) - 18_000)),
        tolerance: Tolerance(Degrees.units(rng.below(max_hundredths + 1))),
      }
    }

    instrument.error = instrument.tolerance() * (2.0 * rng.normal()).clamp(-1.0, 1.0)
    instrument
  })
}

// Long tunnels that branch, with a few loops, some of which join the two entrances.
fn dig(edit rng: random.Rng, used: [Instrument]) -> TrueMine {
  var mine = TrueMine(["rosario", "adit"])
  for index in 2..60 {
    parent = if rng.chance(0.9) { index - 1 } else { rng.below(index) }
    step = vectors.vec3(2.0 * rng.normal(), 5.0 + rng.float(), rng.normal())
    (to, position) = ("a/{index}", mine.markers.value_at(parent) + step)
    mine.markers[to] = position
    for other in 0..index {
      is_in_reach = (mine.markers.value_at(other) - position).length() < 150.0
      if other == parent or (is_in_reach and rng.chance(0.003)) {
        from = mine.markers.key_at(other)
        mine.legs.push(TrueLeg { from, to, compass: used[rng.below(used.size)].compass })
      }
    }
  }

  mine
}

// The readings are exact, apart from each compass's steady error and any mistake.
fn lines_of(mine: TrueMine, used: [Instrument]) -> List<Text> {
  var rng = random.new(0)
  mine.legs.map(leg => {
    instrument = used.first_where(it => it.compass == leg.compass) else panic("it's one of them")
    turn = instrument.error - F64(instrument.check?.correction else 0)
    mine.measure(edit rng, leg, noise: 0.0, turn)
  })
}

fn survey(mine: TrueMine, used: [Instrument]) -> MineMap {
  var checks = Checks()
  for instrument in used {
    if instrument.check is some(found) { checks[instrument.compass] = found }
  }

  settings = Site { ..samples.site(), compass_tolerance: site_tolerance }
  mine_map.draw(settings, samples.measurements(lines_of(mine, used)), checks)
}

// The same instruments, if they were wrongly believed to have no steady error.
fn trusted(used: [Instrument]) -> List<Instrument> {
  used.map(it => Instrument {
    ..it,
    check: CompassCheck { correction: it.check?.correction else 0, tolerance: 0 },
  })
}

test "with only steady errors within their tolerances, every marker is within its margin" {
  var saved_by_tolerances = 0, with_set_aside = 0
  for seed in 0..1_000 {
    var rng = random.new(u64(seed))
    used = instruments(edit rng, 1_000)
    mine = dig(edit rng, used)
    map = survey(mine, used)
    expect mine.count_strays(map) == 0
    if mine.count_strays(survey(mine, trusted(used))) > 0 { saved_by_tolerances += 1 }
    if map.legs.any(leg => leg.status is :set_aside(_)) { with_set_aside += 1 }
  }

  // The errors are often large enough to escape the other margins, and to get readings set aside.
  expect saved_by_tolerances >= 500 and with_set_aside >= 100
}

// One leg is misread, or one marker is written down under another's name. If that's an entrance's,
// one crew measures all of the marker's legs, since each crew that did so would make a mistake.
fn with_mistake(edit rng: random.Rng, right: TrueMine, used: [Instrument]) -> TrueMine {
  var mine = copy right
  if rng.chance(0.5) {
    direction = any_direction(edit rng)
    mine.legs[rng.below(right.legs.size)].mistake = direction * any_size(edit rng)
    return mine
  }

  [marker, name] = rng.sample(right.markers.keys(), 2) else panic("there are two")
  for edit leg in mine.legs {
    if not name.has('/') and (leg.from == marker or leg.to == marker) {
      leg.compass = used[0].compass
    }
  }

  mine = mine.misnamed(marker, name, () => true)
  if marker.has('/') and mine.legs.all(leg => leg.from != marker and leg.to != marker) {
    mine.markers.retain((it, _) => it != marker)
  }

  mine
}

test "with steady errors and one mistake that's noticed, every marker is within its margin" {
  var noticed = 0, uncovered = List<List<Text>>()
  for seed in 0..4_000 {
    var rng = random.new(u64(seed))
    used = instruments(edit rng, [200, 1_000][rng.below(2)])
    right = dig(edit rng, used)
    mine = with_mistake(edit rng, right, used)
    map = survey(mine, used)
    if count_set_aside(map) <= count_set_aside(survey(right, used)) { continue }
    noticed += 1
    if mine.count_strays(map) > 0 { uncovered.push(lines_of(mine, used).sorted()) }
  }

  expect uncovered == [known_escape.lines.sorted()]
  expect noticed > 2_000
}

test "a margin grows by how far its marker moves, as each compass in turn is out by its tolerance" {
  for seed in 0..200 {
    var rng = random.new(u64(seed))

    // Tolerances this small get nothing set aside, so each map is of the same readings.
    used = instruments(edit rng, 100).map(it => Instrument { ..it, error: 0.0 })
    mine = dig(edit rng, used)
    (map, plain) = (survey(mine, used), survey(mine, trusted(used)))
    turned_maps = List.filled_by(used.size, index => {
      var turned = trusted(used)
      turned[index].error = used[index].tolerance()
      survey(mine, turned)
    })

    expect turned_maps.all(it => it.legs.all(leg => leg.status is :used))
    for marker, _ in mine.markers {
      before = place_of(plain, marker)
      moved = turned_maps.sum(it => (place_of(it, marker).position() - before.position()).length())
      growth = F64(place_of(map, marker).margin - before.margin)
      expect (growth - moved).abs() <= 0.01 + 0.015 * F64(used.size)  // Each map is rounded.
    }
  }
}
