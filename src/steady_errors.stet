// Works out how far the compasses' steady errors may have moved each node.
//
// Positions are linear in the offsets. So each compass moves a node independently of the others,
// and the sum of those distances covers any mix of errors, in either direction.
import vectors
import ./compass { Checks, Compass, Tolerance }
import ./geometry { Vector }
import ./least_squares { Fit, Link, Plan }
import ./measurement { Measurement }

// The compass that a reading counts as made with.
pub data Source { compass: Compass, tolerance: Tolerance }

pub fn Source.of(measured: Measurement, checks: Checks, if_unchecked: Tolerance) -> Source {
  used = Compass.of(measured)
  Source { compass: used, tolerance: checks.get(used)?.tolerance else if_unchecked }
}

fn Source.outranks(self, other: Source) -> Bool {
  @tolerance > other.tolerance or (@tolerance == other.tolerance and @compass < other.compass)
}

// Chooses each link's source among those of its copies. `sources[i]` is that of a copy of the link
// at `link_indexes[i]`.
pub fn by_link(sources: [Source], link_indexes: [Size]) -> Map<Size, Source> {
  require sources.size == link_indexes.size

  // A reading has the widest tolerance of its copies, so no crew's copy can lower it.
  claim every index, source in sources {
    link_indexes.get(index) is some(link)
      and source.tolerance <= (result.get(link)?.tolerance else 0)
  }

  var chosen = Map<Size, Source>()
  for index, source in sources {
    if source.tolerance == 0 { continue }  // It moves nothing, and any that does would outrank it.
    edit best = chosen.get_or_insert(link_indexes[index], source)
    if source.outranks(best) { best = source }
  }

  chosen
}

// Returns the metres to add to each node's margin. `links[i]` stands for `readings[i]`.
pub fn for_nodes(
  sources: Map<Size, Source>,
  readings: [Measurement],
  links: [Link],
  plan: Plan,
  fit: Fit,
) -> List<F64> {
  var by_compass = Map<Compass, List<Link>>()
  for index, source in sources {
    if not fit.is_used[index] { continue }

    // The link's own offset won't do, since it includes the positions of entrances.
    offset = change_by_turning(readings[index].offset(), source.tolerance)
    by_compass.get_or_insert(source.compass, []).push(Link { ..links[index], offset })
  }

  var distances = List.filled(fit.estimates.size, 0.0)
  if by_compass.is_empty() { return distances }

  response = plan.response(links, fit.is_used)
  for _, changes in by_compass {
    for node, shift in response.shifts(changes) { distances[node] += shift.length() }
  }

  distances
}

// How an offset changes if the compass with this number is out by its tolerance.
pub data Turn { compass: Size, change: Vector }

// For each reading, whether or not it's in use. One with a tolerance of 0 has none.
pub fn turns(sources: Map<Size, Source>, readings: [Measurement]) -> List<Turn?> {
  var numbers = Map<Compass, Size>(), found = List<Turn?>.filled(readings.size, none)
  for index, source in sources {
    found[index] = Turn {
      compass: numbers.get_or_insert(source.compass, numbers.size),
      change: change_by_turning(readings[index].offset(), source.tolerance),
    }
  }

  found
}

fn change_by_turning(offset: Vector, turn: Tolerance) -> Vector {
  angle = F64(turn).to_radians()
  change = offset.xy().rotate(vectors.vec2(angle.cos(), angle.sin())) - offset.xy()
  vectors.vec3(change.x, change.y, 0.0)
}
