import random
import vectors
import ./geometry { Vector }
import ./samples
import ./true_mines { any_direction, main_of, TrueLeg, TrueMine }

const survey: List<Text> = [
  "a adit a/1 40 90 0",
  "b rosario b/1 50 270 0",
  "c rosario c/1 5 0 0",
  "c c/1 rosario 5 180.01 0",
  "c rosario c/1 5 90 0",
  "c c/8 c/9 1 2 -3",
]

fn lines_for(crew: Str) -> List<Text> {
  facts = about(samples.site(), samples.measurements(survey), Map())
  facts.filter_map((subject, fact) => if fact.audience.includes(crew) {
    "{subject} {fact.detail}"
  } else {
    none
  })
}

test "a crew is told its own approaches, closest first, and then the whole map" {
  expect lines_for("b") == [
    "WARNING b b/1 rosario c c/1 rosario 0.00 0.00",
    "WARNING a a/1 adit b b/1 rosario 3.68 10.00",
    "MARKER adit 0.00 0.00 4200.00 0.00",
    "MARKER a/1 40.00 0.00 4200.00 2.81",
    "MARKER rosario 100.00 0.00 4200.00 0.00",
    "MARKER b/1 50.00 0.00 4200.00 3.51",
    "MARKER c/1 100.00 5.00 4200.00 0.30",
    "MARKER c/8 unlocated",
    "MARKER c/9 unlocated",
    "LEG a adit a/1 40.00 90.00 0.00 used",
    "LEG b rosario b/1 50.00 270.00 0.00 used",
    "LEG c c/1 rosario 5.00 180.01 0.00 used",
    "LEG c rosario c/1 5.00 0.00 0.00 used",
    "LEG c rosario c/1 5.00 90.00 0.00 set-aside 7.07",
    "LEG c c/8 c/9 1.00 2.00 -3.00 unlocated",
  ]
}

test "a warning goes to both crews, and to no other" {
  warning = "WARNING a a/1 adit b b/1 rosario 3.68 10.00"
  expect lines_for("a").has(warning) and lines_for("b").has(warning)
  expect not lines_for("c").has(warning)
}

fn all_but_legs(lines: [Text]) -> Map<Text, Fact> {
  var facts = about(samples.site(), samples.measurements(lines), Map())
  facts.retain((subject, _) => not subject.starts_with("LEG"))
  facts
}

test "crews are told the same of their tunnels, whoever measured each leg" (seed: u64) {
  var rng = random.new(seed), by_owners = List<Text>(), by_anyone = List<Text>()
  for crew in ["a", "b", "c"] {
    var markers: List<Text> = ["adit", "rosario"]
    for index in 0..rng.below(8) {
      var ends = [copy markers[rng.below(markers.size)], "{crew}/{index}"]
      rng.shuffle(edit ends)
      markers.push("{crew}/{index}")
      leg = "{ends.join(" ")} {1 + rng.below(40)} {rng.below(360)} {rng.between(-60, 60)}"
      by_owners.push("{crew} {leg}")
      by_anyone.push("{["a", "b", "c", "d"][rng.below(4)]} {leg}")
    }
  }

  expect all_but_legs(by_anyone) == all_but_legs(by_owners)
}

// ## Tunnels whose true shape is known

// `name` is the stretch's in a warning.
data TrueStretch { name: Text, start: Vector, end: Vector }

// This compares points along the two, so that it shares no mistake with the server's geometry.
fn TrueStretch.is_within(self, other: TrueStretch, limit: F64) -> Bool {
  reach = (@end - @start).length() + (other.end - other.start).length() + limit
  if (@start - other.start).length() > reach { return false }
  for i in 0..=10 {
    point = @start.mix(@end, F64(i) / 10.0)
    for j in 0..=10 {
      if (point - other.start.mix(other.end, F64(j) / 10.0)).length() <= limit { return true }
    }
  }

  false
}

// A crew digs a winding tunnel to the middle of the mountain and back to its entrance, and adds its
// survey to `lines`. One leg is misread by `blunder_size`.
fn dig_loop(
  edit rng: random.Rng,
  crew: Str,
  entrance: Name,
  blunder_size: F64,
  edit lines: List<Text>,
) -> List<TrueStretch> {
  var mine = TrueMine([entrance])
  mouth = mine.markers[entrance]
  for index in 1..12 {
    planned = mouth.mix(vectors.vec3(50.0, 0.0, 4200.0), F64(min(index, 12 - index)) / 6.0)
    drift = vectors.vec3(5.0 * rng.normal(), 5.0 * rng.normal(), 2.0 * rng.normal())
    mine.markers["{crew}/{index}"] = planned + drift
  }

  bad_leg = rng.below(12)
  List.filled_by(12, index => {
    (from, to) = (mine.markers.key_at(index), mine.markers.key_at((index + 1) % 12))
    size = if index == bad_leg { blunder_size } else { 0.0 }
    mistake = any_direction(edit rng, steepness: 1.0) * size
    lines.push(mine.measure(edit rng, TrueLeg { from, to, compass: main_of(crew), mistake }))
    name = "{crew} {min(from, to)} {max(from, to)}"
    TrueStretch { name, start: mine.markers[from], end: mine.markers[to] }
  })
}

// Returns the mapped distance in each warning that names the stretch, and goes to both crews.
fn shared_warnings(facts: Map<Text, Fact>, stretch: TrueStretch) -> List<F64> {
  facts.filter_map((subject, fact) => {
    if not subject.starts_with("WARNING") or not "{subject} ".contains(" {stretch.name} ") {
      return none
    }

    if not (fact.audience.includes("a") and fact.audience.includes("b")) { return none }
    (try fact.detail.words().last()).to_float()
  })
}

test "both crews are warned of each stretch that's truly within 10 m of the other's tunnel" {
  blunder_size = each(0.0, 3.0, 20.0)  // One of 3 m is about the most that a loop can hide.
  var close_count = 0, saved_by_margins = 0
  for seed in 0..200 {
    var rng = random.new(u64(seed)), lines = List<Text>()
    west = dig_loop(edit rng, "a", "adit", blunder_size, edit lines)
    east = dig_loop(edit rng, "b", "rosario", 0.0, edit lines)
    facts = about(samples.site(), samples.measurements(lines), Map())
    for (own, others) in [(west[..], east[..]), (east[..], west[..])] {
      for stretch in own {
        if not others.any(other => stretch.is_within(other, 10.0)) { continue }
        distances = shared_warnings(facts, stretch)
        expect not distances.is_empty()
        close_count += 1
        if distances.all(mapped => mapped > 10.0) { saved_by_margins += 1 }
      }
    }
  }

  // The surveys include stretches that look safe on the map.
  expect close_count >= 500 and saved_by_margins >= 10
}
