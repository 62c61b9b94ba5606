// Joins measurements into a map. The map is always drawn afresh from all of them, in sorted order,
// so nothing about it can depend on when each one arrived.
import graph
import vectors
import ./blunders
import ./geometry { Vector }
import ./least_squares { ground, Link }
import ./margins
import ./measurement { Marker, Measurement, Metres, Name }
import ./site { Entrance }

// The marker is taken to be anywhere within `margin` of this point.
pub data Place { east: Metres, north: Metres, up: Metres, margin: Metres }

pub fn Place.position(self) -> Vector { vectors.vec3(F64(@east), F64(@north), F64(@up)) }

// A measurement that's set aside doesn't affect any position. `miss` is how far it's out.
pub type Status = used | set_aside(miss: Metres) | unlocated
pub data Leg { measurement: Measurement, status: Status }

// A marker that isn't connected to an entrance has no place.
pub data MineMap { markers: Map<Marker, Place?>, legs: List<Leg> }

pub fn draw(entrances: Map<Name, Entrance>, uploaded: [Measurement]) -> MineMap {
  // **Entrances.** Whatever is measured, each one is exactly where the site file says.
  claim shows_entrances(result.markers, entrances)

  draw_in_order(entrances, in_order(uploaded))
}

spec fn shows_entrances(markers: Map<Marker, Place?>, entrances: Map<Name, Entrance>) -> Bool {
  every name, entrance in entrances {
    markers.get(name) is some(some(place))
      and (place.east, place.north, place.up, place.margin)
        == (entrance.east, entrance.north, entrance.up, 0)
  }
}

// **Order.** The same measurements give the same map, however they're ordered or repeated.
pub proof fn order_is_ignored(entrances: Map<Name, Entrance>, a: [Measurement], b: [Measurement]) {
  require have_same_measurements(a, b)
  claim if draw(entrances, a) returns first {
    if draw(entrances, b) returns second { identical(first, second) }
  }

  prove identical(in_order(a), in_order(b)) by {
    same_members_sorted(in_order(a), in_order(b), (x, y) => x < y)
  }
}

pub spec fn have_same_measurements(a: [Measurement], b: [Measurement]) -> Bool {
  (every measured in a { b.has(measured) }) and (every measured in b { a.has(measured) })
}

fn in_order(uploaded: [Measurement]) -> List<Measurement> {
  claim have_same_measurements(result, uploaded)
  claim result.strictly_sorted((x, y) => x < y)

  var measurements = uploaded.sorted()
  measurements.dedup()
  measurements
}

fn draw_in_order(entrances: Map<Name, Entrance>, measurements: [Measurement]) -> MineMap {
  claim shows_entrances(result.markers, entrances)

  nodes = number_located_markers(entrances, measurements)
  located = measurements.filter(measured => nodes.numbers.has(measured.from))
  links = located.map(measured => link_for(measured, entrances, nodes))
  fit = blunders.fit_without_blunders(nodes.count, links, located)
  node_margins = margins.for_nodes(links, fit)

  var markers = Map<Marker, Place?>(), legs = List<Leg>()
  for index, measured in located {
    miss = to_metres(fit.miss(links[index]))
    status: Status = if fit.checks[index] is none { :set_aside(miss) } else { :used }
    legs.push(Leg { measurement: measured, status })
  }

  for measured in measurements {
    for marker in [measured.from, measured.to] {
      markers[marker] = nodes.numbers.get(marker)
        .map(node => place_at(fit.estimates[node].position, node_margins[node]))
    }

    if not nodes.numbers.has(measured.from) {
      legs.push(Leg { measurement: measured, status: :unlocated })
    }
  }

  place_entrances(edit markers, entrances)
  MineMap { markers, legs }
}

fn place_entrances(edit markers: Map<Marker, Place?>, entrances: Map<Name, Entrance>) {
  claim shows_entrances(markers, entrances)

  for name, Entrance { east, north, up } in entrances {
    markers[name] = Place { east, north, up, margin: 0 }
  }
}

// The node of each marker that's connected to an entrance. Every entrance is the ground, and its
// position goes into the offsets of its links. So no fit can move one.
type Nodes { numbers: Map<Text, Size>, count: Size }

fn number_located_markers(entrances: Map<Name, Entrance>, measurements: [Measurement]) -> Nodes {
  var parts = graph.UnionFind.new(), seen = Map<Text, Bool>()
  for name, _ in entrances { _ = parts.union(0, seen.position_or_insert(name, true) + 1) }
  for measured in measurements {
    from = seen.position_or_insert(measured.from, false)
    to = seen.position_or_insert(measured.to, false)
    _ = parts.union(from + 1, to + 1)
  }

  var nodes = Nodes { numbers: Map(), count: 1 }
  for index in 0..seen.size {
    if seen.value_at(index) {
      nodes.numbers[seen.key_at(index)] = ground
    } else if parts.find(index + 1) == 0 {
      nodes.numbers[seen.key_at(index)] = nodes.count
      nodes.count += 1
    }
  }

  nodes
}

fn link_for(measured: Measurement, entrances: Map<Name, Entrance>, nodes: Nodes) -> Link {
  fixed_offset = origin_of(measured.to, entrances) - origin_of(measured.from, entrances)
  Link {
    from: nodes.numbers[measured.from],
    to: nodes.numbers[measured.to],
    offset: measured.offset() - fixed_offset,
    variance: measured.variance(),
  }
}

// Where a marker is, relative to its node.
fn origin_of(marker: Marker, entrances: Map<Name, Entrance>) -> Vector {
  entrance = entrances.get(Name.of(marker) else return Vector.zero()) else return Vector.zero()
  vectors.vec3(F64(entrance.east), F64(entrance.north), F64(entrance.up))
}

fn place_at(position: Vector, margin: F64) -> Place {
  // The margin is rounded up, and one more centimetre covers the rounding of the position.
  Place {
    east: to_metres(position.x),
    north: to_metres(position.y),
    up: to_metres(position.z),
    margin: to_metres(margin + 0.005) + 0.01,
  }
}

// Rounds to the nearest centimetre. `Metres.from_float` took a quarter of the time to draw a map.
pub fn to_metres(distance: F64) -> Metres {
  Metres.units((distance * 100.0).round_half_even().to_int() else panic("a distance is finite"))
}
