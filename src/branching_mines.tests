// The mines that one_mistake.tests and outvoting.tests survey. They're of many shapes, and are
// usually measured exactly. So whatever the map gets wrong is due to how it handled a mistake.
import random
import ./mine_map { MineMap }
import ./samples
import ./true_mines { any_direction, TrueLeg, TrueMine }

pub const mine_count = 10_000

// It branches from two entrances, and has a few cross-cuts. Its legs are of very different lengths,
// so that some loops show a mistake much better than others. Crew a measures them all.
pub fn dig(edit rng: random.Rng) -> TrueMine {
  var TrueMine { markers, legs } = TrueMine(["adit", "rosario"])
  for index in 0..3 + rng.below(20) {
    parent = if rng.chance(0.7) { markers.size - 1 } else { rng.below(markers.size) }
    step = any_direction(edit rng) * [4.0, 4.0, 8.0, 20.0, 80.0][rng.below(5)]
    markers["a/{index}"] = markers.value_at(parent) + step
    legs.push(TrueLeg { from: markers.key_at(parent), to: "a/{index}" })
  }

  for _ in 0..1 + rng.below(5) {
    [from, to] = rng.sample(markers.keys(), 2) else panic("there are two")
    if (markers[from] - markers[to]).length() < 160.0 { legs.push(TrueLeg { from, to }) }
  }

  share_measured_twice = [0.0, 0.3, 1.0][rng.below(3)]
  for leg in copy legs {
    if rng.chance(share_measured_twice) { legs.push(leg.reversed()) }
  }

  TrueMine { markers, legs }
}

pub fn any_leg(edit rng: random.Rng, mine: TrueMine) -> TrueLeg {
  mine.legs[rng.below(mine.legs.size)]
}

// `others` are other crews' measurements. With a seed, the mine's legs have ordinary errors too.
pub fn survey(mine: TrueMine, others: [Text] = [], seed: u64? = none) -> MineMap {
  noise = if seed is none { 0.0 } else { 1.0 }
  var rng = random.new(seed else 0), lines = copy others
  for index, leg in mine.legs {
    // Each time that a leg is measured again, it's a centimetre longer, so as not to be a copy.
    repeats = mine.legs[..index].count(it => it.has_same_ends(leg))
    extra = mine.offset(leg).normalize_or_zero() * (0.01 * F64(repeats))
    lines.push(mine.measure(edit rng, TrueLeg { ..leg, mistake: leg.mistake + extra }, noise))
  }

  samples.map_of(lines)
}
