// Puts a map into the lines that handhelds are sent. README.md describes them.
import ./approaches { Stretch }
import ./measurement { Measurement, Name }
import ./mine_map { MineMap, Place, Status }
import ./site { Site }

pub type Audience = everyone | crews(Name, Name)

pub fn Audience.includes(self, crew: Str) -> Bool {
  match self {
    :everyone => true
    :crews(first, second) => crew == first or crew == second
  }
}

// A line is a subject and then a detail. An approach is one fact for both crews, so they can't be
// told different things. A subject always has the same audience, since it names the crews.
pub data Fact { detail: Text, audience: Audience = :everyone }

// Returns the facts by subject, with the most urgent first.
pub fn about(site: Site, measurements: [Measurement]) -> Map<Text, Fact> {
  describe(mine_map.draw(site.entrances, measurements), site)
}

// **Order.** The same measurements give the same lines and warnings, in the same order.
pub proof fn order_is_ignored(site: Site, a: [Measurement], b: [Measurement]) {
  require mine_map.have_same_measurements(a, b)
  claim if about(site, a) returns first {
    if about(site, b) returns second { identical(first, second) }
  }

  mine_map.order_is_ignored(site.entrances, a, b)
}

fn describe(map: MineMap, site: Site) -> Map<Text, Fact> {
  close = approaches.find(map, site)

  var facts = Map<Text, Fact>()
  for approach in close.found.sorted_by(it => it.gap.rank()) {
    (first, second) = (close.stretches[approach.first], close.stretches[approach.second])
    kind = match approach.gap.level {
      :warning => "WARNING"
      :nearby => "NEARBY"
      :far => panic("an approach is never far")
    }

    facts["{kind} {stretch_text(first)} {stretch_text(second)}"] = Fact {
      detail: "{approach.gap.least} {approach.gap.mapped}",
      audience: :crews(first.crew, second.crew),
    }
  }

  for marker, place in map.markers {
    facts["MARKER {marker}"] = Fact { detail: place_text(place) }
  }

  for leg in map.legs {
    Measurement { crew, from, to, length, bearing, slope } = leg.measurement
    facts["LEG {crew} {from} {to} {length} {bearing} {slope}"] = Fact {
      detail: status_text(leg.status),
    }
  }

  facts
}

fn stretch_text(stretch: Stretch) -> Text { "{stretch.crew} {stretch.from} {stretch.to}" }

fn place_text(place: Place?) -> Text {
  Place { east, north, up, margin } = place else return "unlocated"
  "{east} {north} {up} {margin}"
}

fn status_text(status: Status) -> Text {
  match status {
    :used => "used"
    :set_aside(miss) => "set-aside {miss}"
    :unlocated => "unlocated"
  }
}
