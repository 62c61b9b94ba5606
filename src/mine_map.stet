// Joins measurements into a map. The map is always drawn afresh from all of them, in sorted order,
// so nothing about it can depend on when each one arrived.
import vectors
import ./compass { Checks, corrected }
import ./copies
import ./evidence { Evidence }
import ./geometry { Vector }
import ./least_squares { Fit, Link }
import ./locating { is_island, Nodes }
import ./margins
import ./measurement { checked_metres, Marker, Measurement, Metres, Name, to_metres }
import ./site { Entrance, Site }
import ./survey { Survey }

// The marker is taken to be anywhere within `margin` of this point.
pub data Place { east: Metres, north: Metres, up: Metres, margin: Metres }

pub fn Place.position(self) -> Vector { vectors.vec3(F64(@east), F64(@north), F64(@up)) }

// A measurement that's set aside doesn't affect any position. `miss` is how far it's out.
pub type Status = used | set_aside(miss: Metres) | unlocated
pub data Leg { measurement: Measurement, status: Status }

// A marker that isn't connected to an entrance has no place.
pub data MineMap { markers: Map<Marker, Place?>, legs: List<Leg> }

pub fn draw(site: Site, uploaded: [Measurement], checks: Checks) -> MineMap {
  // **Entrances.** Whatever is measured, each one is exactly where the site file says.
  claim shows_entrances(result.markers, site.entrances)

  // **Unlocated.** A marker that no measurements lead to from an entrance has no place.
  claim every island: Set<Text> {
    if is_island(island, site.entrances, uploaded) { places_none_of(result.markers, island) }
  }

  // Every measurement is shown, even if it's set aside. Its ends both have a place or both lack
  // one, so all that's connected to an entrance has a place.
  claim lists_just(result.legs, uploaded)
  claim every leg in result.legs { shows_ends(result.markers, leg) }

  // **Copies.** Going by their corrected bearings, they all have the same status.
  claim treats_copies_alike(result.legs, checks)

  // **Lengths.** Two readings of one leg that differ by more than 0.50 m are never both used.
  claim uses_like_lengths(result.legs)

  draw_in_order(site, in_order(uploaded), checks)
}

spec fn uses_like_lengths(legs: [Leg]) -> Bool {
  every a in legs {
    every b in legs {
      if a.status is :used and b.status is :used and a.measurement.has_same_ends(b.measurement) {
        a.measurement.length <= b.measurement.length + 0.50
      }
    }
  }
}

spec fn places_none_of(markers: Map<Marker, Place?>, island: Set<Text>) -> Bool {
  every marker, place in markers { place is none or not island.has(marker) }
}

spec fn lists_just(legs: [Leg], measurements: [Measurement]) -> Bool {
  (every measured in measurements {
    any leg in legs { leg.measurement == measured }
  }) and (every leg in legs { measurements.has(leg.measurement) })
}

spec fn treats_copies_alike(legs: [Leg], checks: Checks) -> Bool {
  every a in legs {
    every b in legs {
      a.status == b.status
        or not corrected(a.measurement, checks).is_copy_of(corrected(b.measurement, checks))
    }
  }
}

spec fn shows_ends(markers: Map<Marker, Place?>, leg: Leg) -> Bool {
  markers.get(leg.measurement.from) is some(from)
    and markers.get(leg.measurement.to) is some(to)
    and (from is none) == (leg.status is :unlocated)
    and (to is none) == (leg.status is :unlocated)
}

spec fn shows_entrances(markers: Map<Marker, Place?>, entrances: Map<Name, Entrance>) -> Bool {
  every name, entrance in entrances {
    markers.get(name) is some(some(place))
      and (place.east, place.north, place.up, place.margin)
        == (entrance.east, entrance.north, entrance.up, 0)
  }
}

// **Order.** The same measurements give the same map, however they're ordered or repeated.
pub proof fn order_is_ignored(site: Site, a: [Measurement], b: [Measurement], checks: Checks) {
  require have_same_measurements(a, b)
  claim if draw(site, a, checks) returns first {
    if draw(site, b, checks) returns second { identical(first, second) }
  }

  prove identical(in_order(a), in_order(b)) by {
    same_members_sorted(in_order(a), in_order(b), (x, y) => x < y)
  }
}

// **Corrections.** Each marker is where it would be if the right bearings had been uploaded, with
// no checks, no compass names and no tolerance.
pub proof fn corrections_give_the_right_places(
  site: Site,
  as_read: [Measurement],
  checks: Checks,
  right: [Measurement],
) {
  require are_corrected(right, as_read, checks)
  claim if draw(site, as_read, checks) returns first {
    if draw(Site { ..site, compass_tolerance: 0 }, right, Map()) returns second {
      every measured in as_read {
        place_alike(first, second, measured.from) and place_alike(first, second, measured.to)
      }
    }
  }

  same_readings(as_read, checks, right)
  if draw(site, as_read, checks) returns first {
    if draw(Site { ..site, compass_tolerance: 0 }, right, Map()) returns second {
      prove every measured in right {
        second.markers.has(measured.from) and second.markers.has(measured.to)
      }

      spec survey = Survey.of(site.entrances, right_readings(in_order(as_read), checks))
      prove has_fitted_places(first.markers, survey, site.entrances)
      prove has_fitted_places(second.markers, survey, site.entrances)
      prove every marker: Marker {
        if first.markers.has(marker) and second.markers.has(marker) {
          place_alike(first, second, marker)
        }
      }
    }
  }
}

proof fn same_readings(as_read: [Measurement], checks: Checks, right: [Measurement]) {
  require are_corrected(right, as_read, checks)
  claim identical(right_readings(in_order(as_read), checks), right_readings(in_order(right), Map()))

  spec a = right_readings(in_order(as_read), checks)
  spec b = right_readings(in_order(right), Map())
  prove have_same_measurements(a, right)

  // A right bearing has nothing left to correct.
  prove every measured in right { corrected(measured, Map()) == measured }
  prove are_corrected(b, right, Map())
  prove identical(a, b) by { same_members_sorted(a, b, (x, y) => x < y) }
}

pub spec fn are_corrected(right: [Measurement], as_read: [Measurement], checks: Checks) -> Bool {
  (every measured in as_read { right.has(corrected(measured, checks)) })
    and every reading in right {
      any measured in as_read { corrected(measured, checks) == reading }
    }
}

spec fn place_alike(first: MineMap, second: MineMap, marker: Marker) -> Bool {
  first.markers.get(marker) is some(a)
    and second.markers.get(marker) is some(b)
    and (a?.east, a?.north, a?.up) == (b?.east, b?.north, b?.up)
}

pub spec fn have_same_measurements(a: [Measurement], b: [Measurement]) -> Bool {
  (every measured in a { b.has(measured) }) and (every measured in b { a.has(measured) })
}

fn in_order(uploaded: [Measurement]) -> List<Measurement> {
  claim have_same_measurements(result, uploaded)
  claim result.strictly_sorted((x, y) => x < y)

  var measurements = uploaded.sorted()
  measurements.dedup()
  measurements
}

// Their order can decide which leg is blamed, so it has to go by the corrected bearings too.
fn right_readings(measurements: [Measurement], checks: Checks) -> List<Measurement> {
  claim are_corrected(result, measurements, checks)
  claim result.strictly_sorted((x, y) => x < y)

  in_order(measurements.map(it => corrected(it, checks)))
}

spec fn has_fitted_places(
  markers: Map<Marker, Place?>,
  survey: Survey,
  entrances: Map<Name, Entrance>,
) -> Bool {
  every marker, place in markers {
    is_fitted(place, survey.nodes.numbers.get(marker), survey.fit)
      or any name, _ in entrances { name == marker }
  }
}

spec fn is_fitted(place: Place?, node: Size?, fit: Fit) -> Bool {
  Place { east, north, up, .. } = place else return node is none
  index = node else return false
  at = fit.estimates.get(index)?.position else return false
  checked_metres(at.x) == east and checked_metres(at.y) == north and checked_metres(at.z) == up
}

fn draw_in_order(site: Site, measurements: [Measurement], checks: Checks) -> MineMap {
  claim shows_entrances(result.markers, site.entrances)
  claim every island: Set<Text> {
    if is_island(island, site.entrances, measurements) { places_none_of(result.markers, island) }
  }

  claim lists_just(result.legs, measurements)
  claim every leg in result.legs { shows_ends(result.markers, leg) }
  claim treats_copies_alike(result.legs, checks)
  claim uses_like_lengths(result.legs)

  claim Survey.of(site.entrances, right_readings(measurements, checks)) returns _
  claim if Survey.of(site.entrances, right_readings(measurements, checks)) returns fitted {
    has_fitted_places(result.markers, fitted, site.entrances)
  }

  survey = Survey.of(site.entrances, right_readings(measurements, checks))
  Survey { nodes, readings, links, fit, .. } = survey

  prove every measured in measurements {
    nodes.numbers.has(measured.from) == nodes.numbers.has(measured.to)
  }

  // The prover needs a long search to find this by itself.
  prove every island: Set<Text> {
    if is_island(island, site.entrances, measurements) {
      every marker, _ in nodes.numbers { not island.has(marker) }
    }
  }

  located = measurements.filter(measured => nodes.numbers.has(measured.from))
  link_indexes = copy_positions(located, checks, readings)
  var legs = located_legs(located, link_indexes, links, fit)
  prove treats_copies_alike(legs, checks)
  prove uses_like_lengths(legs)
  unlocated = measurements.filter(measured => not nodes.numbers.has(measured.from))
  legs.append(unlocated.map(measured => Leg { measurement: measured, status: :unlocated }))

  evidence = Evidence(survey, located, link_indexes, checks, site.compass_tolerance)
  var markers = place_markers(measurements, nodes, fit, margins.for_nodes(evidence))
  place_entrances(edit markers, site.entrances)
  prove every marker, place in markers { (place is not none) == nodes.numbers.has(marker) }
  MineMap { markers, legs }
}

// For each measurement, the index of the reading that stands for it.
fn copy_positions(located: [Measurement], checks: Checks, readings: [Measurement]) -> List<Size> {
  claim result.size == located.size
  claim every i, a in located {
    every j, b in located {
      result[i] == result[j] or not corrected(a, checks).is_copy_of(corrected(b, checks))
    }
  }

  claim every i, measured in located {
    readings.get(result[i]) is some(it)
      and it.has_same_ends(measured)
      and it.length == measured.length
  }

  copies.positions(located.map(it => corrected(it, checks)), readings)
}

fn located_legs(
  located: [Measurement],
  link_indexes: [Size],
  links: [Link],
  fit: Fit,
) -> List<Leg> {
  claim lists_just(result, located)
  claim every leg in result { leg.status is not :unlocated }

  List.filled_by(located.size, index => {
    link_index = link_indexes[index]
    miss = to_metres(fit.miss(links[link_index]))
    status: Status = if fit.is_used[link_index] { :used } else { :set_aside(miss) }
    Leg { measurement: located[index], status }
  })
}

fn place_markers(
  measurements: [Measurement],
  nodes: Nodes,
  fit: Fit,
  node_margins: [Metres],
) -> Map<Marker, Place?> {
  claim every measured in measurements { result.has(measured.from) and result.has(measured.to) }
  claim every marker, place in result { (place is not none) == nodes.numbers.has(marker) }
  claim every marker, place in result { is_fitted(place, nodes.numbers.get(marker), fit) }

  var markers = Map<Marker, Place?>()
  for done, measured in measurements {
    // The prover takes many seconds to find this by itself.
    invariant every earlier in measurements[..done] {
      markers.has(earlier.from) and markers.has(earlier.to)
    }

    for marker in [measured.from, measured.to] {
      markers[marker] = nodes.numbers.get(marker)
        .map(node => place_at(fit.estimates[node].position, node_margins[node]))
    }
  }

  markers
}

fn place_entrances(edit markers: Map<Marker, Place?>, entrances: Map<Name, Entrance>) {
  claim shows_entrances(markers, entrances)
  claim every marker: Marker {
    markers.get(marker) == (old markers).get(marker) or any name, _ in entrances { name == marker }
  }

  for name, Entrance { east, north, up } in entrances {
    markers[name] = Place { east, north, up, margin: 0 }
  }
}

fn place_at(position: Vector, margin: Metres) -> Place {
  Place {
    east: to_metres(position.x),
    north: to_metres(position.y),
    up: to_metres(position.z),
    margin,
  }
}
