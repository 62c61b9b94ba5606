// Works out how far the compasses' steady errors may have moved each node.
//
// Positions are linear in the offsets. So each compass moves a node independently of the others,
// and the sum of those distances covers any mix of errors, in either direction.
import vectors
import ./compass { Checks, Compass, Tolerance }
import ./geometry { Vector }
import ./least_squares { Fit, Link, Plan }
import ./measurement { Measurement }

// How a reading's offset changes if the compass with this number is out by its tolerance.
pub data Turn { compass: Size, change: Vector }

// Returns each reading's turn by its index, whether or not it's in use. One with a tolerance of 0
// has none. `uploaded[i]` is a copy of the reading at `reading_indexes[i]`.
pub fn turns(
  readings: [Measurement],
  uploaded: [Measurement],
  reading_indexes: [Size],
  checks: Checks,
  if_unchecked: Tolerance,
) -> Map<Size, Turn> {
  compasses = uploaded.map(it => Compass.of(it))
  tolerances = compasses.map(it => checks.get(it)?.tolerance else if_unchecked)
  var numbers = Map<Compass, Size>(), found = Map<Size, Turn>()
  for index, widest in widest_copies(tolerances, compasses, reading_indexes) {
    found[index] = Turn {
      compass: numbers.get_or_insert(compasses[widest], numbers.size),

      // Its link's offset won't do, since that includes the positions of entrances.
      change: change_by_turning(readings[index].offset(), tolerances[widest]),
    }
  }

  found
}

// Chooses the copy whose compass each reading counts as made with. The lists have an item for each
// copy, and the result leads from a reading's index to a copy's.
fn widest_copies(
  tolerances: [Tolerance],
  compasses: [Compass],
  reading_indexes: [Size],
) -> Map<Size, Size> {
  require tolerances.size == reading_indexes.size

  // A reading has the widest tolerance of its copies, so no crew's copy can lower it.
  claim every index, tolerance in tolerances {
    reading_indexes.get(index) is some(reading)
      and tolerance <= if result.get(reading) is some(widest) { tolerances[widest] } else { 0 }
  }

  var chosen = Map<Size, Size>()
  for index, tolerance in tolerances {
    invariant every _, widest in chosen { widest < index }

    if tolerance == 0 { continue }  // It moves nothing, and any that does would be chosen over it.
    edit best = chosen.get_or_insert(reading_indexes[index], index)
    is_first_of_equals = tolerance == tolerances[best] and compasses[index] < compasses[best]
    if tolerance > tolerances[best] or is_first_of_equals { best = index }
  }

  chosen
}

fn change_by_turning(offset: Vector, turn: Tolerance) -> Vector {
  angle = F64(turn).to_radians()
  change = offset.xy().rotate(vectors.vec2(angle.cos(), angle.sin())) - offset.xy()
  vectors.vec3(change.x, change.y, 0.0)
}

// Returns how far each node may have been moved, in metres. `turns` go by the indexes of `links`.
pub fn for_nodes(turns: Map<Size, Turn>, links: [Link], plan: Plan, fit: Fit) -> List<F64> {
  var by_compass = Map<Size, List<Link>>()
  for index, turn in turns {
    if not fit.is_used[index] { continue }
    by_compass.get_or_insert(turn.compass, []).push(Link { ..links[index], offset: turn.change })
  }

  var distances = List.filled(fit.estimates.size, 0.0)
  if by_compass.is_empty() { return distances }

  response = plan.response(links, fit.is_used)
  for _, changes in by_compass {
    for node, shift in response.shifts(changes) { distances[node] += shift.length() }
  }

  distances
}
