// Fits the readings that are connected to an entrance, which decides the positions and what's set
// aside. This knows nothing of compasses, so no name or tolerance can move a marker.
import vectors
import ./blunders
import ./bundles { Bundle }
import ./copies
import ./geometry { Vector }
import ./least_squares { Fit, Link, Plan }
import ./lengths
import ./locating { Nodes }
import ./measurement { has_no_copies, Marker, Measurement, Name }
import ./site { Entrance }

// `links[i]` stands for `readings[i]` and its copies.
pub data Survey {
  nodes: Nodes,
  readings: List<Measurement>,
  links: List<Link>,
  bundles: List<Bundle>,
  plan: Plan,
  fit: Fit,
}

// The measurements' bearings have been corrected.
pub fn Survey.of(entrances: Map<Name, Entrance>, measurements: [Measurement]) -> Survey {
  // **Copies.** No reading goes into the fit twice.
  claim before blunders.fit_without_blunders(links: its_links, measurements: fitted) {
    has_no_copies(fitted) and its_links.size == fitted.size
  }

  claim lengths.agree(result.readings, result.fit)

  distinct = copies.one_of_each(measurements)
  nodes = locating.number_located_markers(entrances, distinct)
  readings = distinct.filter(measured => nodes.numbers.has(measured.from))
  links = readings.map(measured => link_for(measured, entrances, nodes))
  by_ends = bundles.of(readings)
  plan = Plan(nodes.count, links)
  fit = blunders.fit_without_blunders(plan, links, readings, by_ends)
  Survey { nodes, readings, links, bundles: by_ends, plan, fit }
}

fn link_for(measured: Measurement, entrances: Map<Name, Entrance>, nodes: Nodes) -> Link {
  fixed_offset = origin_of(measured.to, entrances) - origin_of(measured.from, entrances)
  Link {
    from: nodes.numbers[measured.from],
    to: nodes.numbers[measured.to],
    offset: measured.offset() - fixed_offset,
    variance: measured.variance(),
  }
}

// Where a marker is, relative to its node.
fn origin_of(marker: Marker, entrances: Map<Name, Entrance>) -> Vector {
  entrance = entrances.get(Name.of(marker) else return Vector.zero()) else return Vector.zero()
  vectors.vec3(F64(entrance.east), F64(entrance.north), F64(entrance.up))
}
