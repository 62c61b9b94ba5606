// Keeps other crews from ending my warnings, by getting a reading of mine set aside. They could do
// that in two ways, and each needs its own protection.
//
// - They outvote me on the leg itself, which would settle it. So my *dissent* still leaves a doubt,
//   for everyone's markers beyond the leg. That's all that I have if a rough loop of my own goes
//   round the leg, since I then have no own route.
// - They back their story with loops that close, which clear the leg of any doubt. So my markers'
//   margins also reach to where my *own route* puts them. That's only if none of my readings in use
//   go round the leg, since I'd otherwise be contradicting myself.
import graph
import ./evidence { Evidence, NodesByOwner }
import ./least_squares { Link }
import ./margins { ordinary_error }
import ./measurement { Name }
import ./quota
import ./routes { Branch, cost_of, Routes, Span }

// Returns the indexes of the outvoted readings that still leave a doubt. Those are made by a crew
// that has no reading of the leg in use, and has a marker on or beyond it.
pub fn dissent(evidence: Evidence, routes: Routes, owned: NodesByOwner) -> Set<Size> {
  var found = Set<Size>(), taken_by_crew = Map<Name, Set<Size>>()
  for index, bundle in evidence.bundles {
    if not evidence.is_outvoted(index) { continue }
    agreeing = evidence.agreeing(index)
    Link { from, to, .. } = evidence.links[bundle.members[0].index]
    for member in evidence.set_aside(index) {
      has_dissenter = evidence.crews[member.index].any(crew => {
        nodes = owned.get(crew) else return false
        not agreeing.has(crew)
          and (nodes.has(from)
            or nodes.has(to)
            or taken_by_crew.get_or_insert_by(crew, () => routes.bundles_to(nodes)).has(index))
      })

      if has_dissenter { _ = found.add(member.index) }
    }
  }

  found
}

// A crew's own legs cost 1 each, and another crew's cost more than all of those together. So its
// routes take another crew's leg only where they must.
const cost_of_leaving: u32 = quota.max_measurements_per_crew

// Returns the margin that each node needs, to reach to where its crew's own route puts it. `spans`
// are the bundles in use.
pub fn own_route_margins(evidence: Evidence, spans: [Span], owned: NodesByOwner) -> List<F64> {
  fit = evidence.fit
  var least = fit.estimates.map(_ => 0.0)
  for crew, Work { agreed, overruled } in work_by_crew(evidence) {
    nodes = owned.get(crew) else continue
    if overruled.is_empty() { continue }

    own_spans = spans.filter(it => not overruled.has(it.bundle)) + overruled.values()
    costs = own_spans.map(it => {
      is_own = agreed.has(it.bundle) or overruled.has(it.bundle)
      if is_own { 1 } else { cost_of_leaving + cost_of(it.link.variance) }
    })

    routes = Routes.cheapest(least.size, own_spans, costs)
    var variances = least.map(_ => 0.0), is_beyond = least.map(_ => false)
    for node in routes.order[1..] {
      Branch { parent, span, position, .. } = routes.branches[node]
      variances[node] = variances[parent] + span.link.variance
      is_beyond[node] = is_beyond[parent] or overruled.has(span.bundle)
      if not is_beyond[node] or not nodes.has(node) { continue }
      distance = (position - fit.estimates[node].position).length()
      least[node] = max(least[node], distance + ordinary_error(variances[node]))
    }
  }

  least
}

// What a crew has measured, by the indexes of bundles.
data Work {
  agreed: Set<Size> = Set(),  // It has a reading of these in use.

  // Its readings that are set aside, where none that it has in use contradict them.
  overruled: Map<Size, Span> = Map(),
}

fn work_by_crew(evidence: Evidence) -> Map<Name, Work> {
  var work = Map<Name, Work>(), joined = Map<Name, graph.UnionFind>()
  for index, bundle in evidence.bundles {
    link = evidence.links[bundle.members[0].index]
    for crew in evidence.agreeing(index) {
      _ = work.get_or_insert(crew, Work {}).agreed.add(index)
      _ = joined.get_or_insert(crew, graph.UnionFind.new()).union(link.from, link.to)
    }
  }

  for index in 0..evidence.bundles.size {
    members = evidence.set_aside(index)
    for crew in Set.of(members.flat_map(it => copy evidence.crews[it.index])) {
      span = evidence.furthest(index, members.filter(it => evidence.crews[it.index].has(crew)))
        else panic("the crew has one")

      edit parts = joined.get_or_insert(crew, graph.UnionFind.new())
      if parts.find(span.link.from) != parts.find(span.link.to) {
        work.get_or_insert(crew, Work {}).overruled[index] = span
      }
    }
  }

  work
}
