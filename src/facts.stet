// Puts a map into the lines that handhelds are sent. README.md describes them.
import ./approaches { Approach, Approaches, level_between, pairs, Stretch }
import ./compass { Checks, main_compass }
import ./gaps { Level }
import ./measurement { Marker, Measurement, Name }
import ./mine_map { MineMap, Place, Status }
import ./site { Site }

pub type Audience = everyone | crews(Name, Name)

pub fn Audience.includes(self, crew: Str) -> Bool {
  match self {
    :everyone => true
    :crews(first, second) => crew == first or crew == second
  }
}

// A line is a subject and then a detail. An approach is one fact for both crews, so they can't be
// told different things.
pub data Fact { detail: Text, audience: Audience = :everyone }

pub spec fn is_approach(subject: [u8]) -> Bool {
  subject.starts_with("WARNING ") or subject.starts_with("NEARBY ")
}

// A subject can only ever have one audience, since an approach's names its crews.
pub spec fn Audience.fits(self, subject: [u8]) -> Bool {
  is_public =
    subject.starts_with("MARKER ") or subject.starts_with("LEG ") or subject.starts_with("COMPASS ")
  words = subject.parts(' ')
  match self {
    :everyone => is_public
    :crews(first, second) => not is_public
      and is_approach(subject)
      and words.size == 7
      and words[1] == first.bytes
      and words[4] == second.bytes
  }
}

pub spec fn are_addressed(facts: Map<Text, Fact>) -> Bool {
  every subject, fact in facts { fact.audience.fits(subject) }
}

// Whether a fact for both crews, and at least this urgent, pairs the stretch with that crew's.
spec fn tells_both(facts: Map<Text, Fact>, stretch: Stretch, crew: Name, level: Level) -> Bool {
  level is :far or any subject, fact in facts {
    fact.audience.includes(stretch.crew) and fact.audience.includes(crew) and any pair: Pair {
      pair.level.is_as_urgent_as(level)
        and pairs(pair.first, pair.second, stretch, crew)
        and subject.bytes == pair.spelling()
    }
  }
}

// Returns the facts by subject, with the most urgent first.
pub fn about(site: Site, measurements: [Measurement], checks: Checks) -> Map<Text, Fact> {
  // **Warnings.** If the map has one crew's tunnel in range of another's, one line tells both,
  // whoever measured them.
  claim if mine_map.draw(site, measurements, checks) returns map {
    every own in measurements {
      every other in measurements {
        every a: Stretch {
          every b: Stretch {
            if a.is_made_by(own) and b.is_made_by(other) and a.crew != b.crew {
              tells_both(result, a, b.crew, level_between(a, b, map, site))
            }
          }
        }
      }
    }
  }

  claim are_addressed(result)

  describe(mine_map.draw(site, measurements, checks), site, checks)
}

// **Order.** The same measurements and checks give the same lines, in the same order.
pub proof fn order_is_ignored(site: Site, a: [Measurement], b: [Measurement], checks: Checks) {
  require mine_map.have_same_measurements(a, b)
  claim if about(site, a, checks) returns first {
    if about(site, b, checks) returns second { identical(first, second) }
  }

  mine_map.order_is_ignored(site, a, b, checks)
}

fn describe(map: MineMap, site: Site, checks: Checks) -> Map<Text, Fact> {
  claim are_addressed(result)
  claim every a: Stretch {
    every b: Stretch {
      if a.crew != b.crew and a.is_located_by(map.legs) and b.is_located_by(map.legs) {
        tells_both(result, a, b.crew, level_between(a, b, map, site))
      }
    }
  }

  close = approaches.find(map, site)
  var facts = about_approaches(close)
  add_map(edit facts, map)
  add_checks(edit facts, checks)
  prove every approach in close.found { states(facts, approach, close.stretches) }
  facts
}

// ## Approaches

// What the subject of a WARNING or a NEARBY says.
data Pair { level: Level, first: Stretch, second: Stretch }

spec fn Pair.spelling(self) -> [u8] {
  kind = if @level is :warning { "WARNING" } else { "NEARBY" }
  (a, b) = (@first, @second)
  "{kind} {a.crew} {a.from} {a.to} {b.crew} {b.from} {b.to}"
}

fn Pair.subject(self) -> Text {
  claim result.bytes == @spelling()
  claim @audience().fits(result)

  kind = match @level {
    :warning => "WARNING"
    :nearby => "NEARBY"
    :far => panic("an approach is never far")
  }

  proof has_no_spaces(@first)
  proof has_no_spaces(@second)
  "{kind} {stretch_text(@first)} {stretch_text(@second)}"
}

fn Pair.audience(self) -> Audience { :crews(@first.crew, @second.crew) }

fn stretch_text(stretch: Stretch) -> Text { "{stretch.crew} {stretch.from} {stretch.to}" }

proof fn has_no_spaces(stretch: Stretch) {
  claim not stretch.crew.has(' '), not stretch.from.has(' '), not stretch.to.has(' ')
}

spec fn states(facts: Map<Text, Fact>, approach: Approach, stretches: [Stretch]) -> Bool {
  first = stretches.get(approach.first) else return false
  second = stretches.get(approach.second) else return false
  pair = Pair { level: approach.gap.level, first, second }
  any subject, fact in facts {
    subject.bytes == pair.spelling() and fact.audience == pair.audience()
  }
}

// Every subject is still there, for the same audience.
spec fn keeps(before: Map<Text, Fact>, after: Map<Text, Fact>) -> Bool {
  every subject, fact in before {
    after.get(subject) is some(kept) and kept.audience == fact.audience
  }
}

fn add(edit facts: Map<Text, Fact>, take subject: Text, take fact: Fact) {
  proved require are_addressed(facts) and fact.audience.fits(subject)
  claim are_addressed(facts) and keeps(old facts, facts)
  claim facts.get(old subject) == old fact

  facts[subject] = fact
}

fn about_approaches(close: Approaches) -> Map<Text, Fact> {
  claim are_addressed(result)
  claim every approach in close.found { states(result, approach, close.stretches) }

  var facts = Map<Text, Fact>()
  by_urgency = close.found.sorted_by(it => it.gap.rank())
  for done, Approach { first, second, gap } in by_urgency {
    invariant every earlier in by_urgency[..done] { states(facts, earlier, close.stretches) }

    pair = Pair { level: gap.level, first: close.stretches[first], second: close.stretches[second] }
    add(edit facts, pair.subject(), Fact {
      detail: "{gap.least} {gap.mapped}",
      audience: pair.audience(),
    })
  }

  facts
}

// ## Markers and legs

fn add_map(edit facts: Map<Text, Fact>, map: MineMap) {
  proved require are_addressed(facts)
  claim are_addressed(facts) and keeps(old facts, facts)

  for marker, place in map.markers {
    add(edit facts, "MARKER {marker}", Fact { detail: place_text(place) })
  }

  for leg in map.legs {
    Measurement { crew, from, to, length, slope, .. } = leg.measurement
    subject = "LEG {crew} {from} {to} {length} {bearing_text(leg.measurement)} {slope}"
    add(edit facts, subject, Fact { detail: status_text(leg.status) })
  }
}

fn bearing_text(measured: Measurement) -> Text {
  if measured.compass == main_compass { return "{measured.bearing}" }
  "{measured.bearing}@{measured.compass}"
}

fn place_text(place: Place?) -> Text {
  Place { east, north, up, margin } = place else return "unlocated"
  "{east} {north} {up} {margin}"
}

fn status_text(status: Status) -> Text {
  match status {
    :used => "used"
    :set_aside(miss) => "set-aside {miss}"
    :unlocated => "unlocated"
  }
}

// ## Compasses

fn add_checks(edit facts: Map<Text, Fact>, checks: Checks) {
  proved require are_addressed(facts)
  claim are_addressed(facts) and keeps(old facts, facts)

  for checked, found in checks {
    subject = "COMPASS {checked.crew} {checked.name}"
    add(edit facts, subject, Fact { detail: "{found.correction} {found.tolerance}" })
  }
}
