// Works out where a crew's own readings put its markers, when other crews' have overruled them.
//
// A loop that closes clears its markers of doubt, whoever measured it. So other crews could back a
// wrong reading of my leg with loops of their own, and leave my tunnel with narrow margins.
import graph
import ./evidence { Evidence }
import ./margins { ordinary_error }
import ./measurement { Name }
import ./routes { Branch, cost_of, Routes, Span }

// A crew's own legs cost 1, and it can't have more than this many. So its routes take another
// crew's leg only where they must.
const cost_of_leaving: u32 = 10_000

// Returns the least margin for each node, in metres. `spans` are the bundles in use, and `owned`
// has the nodes of each crew's markers.
pub fn least_margins(evidence: Evidence, spans: [Span], owned: Map<Text, Set<Size>>) -> List<F64> {
  fit = evidence.fit
  var least = fit.estimates.map(_ => 0.0)
  for crew, Work { agreed, overruled } in work_by_crew(evidence) {
    nodes = owned.get(crew) else continue
    if overruled.is_empty() { continue }

    own_spans = spans.filter(it => not overruled.has(it.bundle)) + overruled.values()
    costs = own_spans.map(it => {
      is_own = agreed.has(it.bundle) or overruled.has(it.bundle)
      if is_own { 1 } else { cost_of_leaving + cost_of(it.link.variance) }
    })

    routes = Routes.cheapest(least.size, own_spans, costs)
    var variances = least.map(_ => 0.0), is_beyond = least.map(_ => false)
    for node in routes.order[1..] {
      Branch { parent, span, position, .. } = routes.branches[node]
      variances[node] = variances[parent] + span.link.variance
      is_beyond[node] = is_beyond[parent] or overruled.has(span.bundle)
      if not is_beyond[node] or not nodes.has(node) { continue }
      distance = (position - fit.estimates[node].position).length()
      least[node] = max(least[node], distance + ordinary_error(variances[node]))
    }
  }

  least
}

// What a crew has measured, by the indexes of bundles.
data Work {
  agreed: Set<Size> = Set(),  // It has a reading of these in use.

  // Its readings that are set aside, where none that it has in use contradict them.
  overruled: Map<Size, Span> = Map(),
}

fn work_by_crew(evidence: Evidence) -> Map<Name, Work> {
  var work = Map<Name, Work>(), joined = Map<Name, graph.UnionFind>()
  for index, bundle in evidence.bundles {
    link = evidence.links[bundle.members[0].index]
    for crew in evidence.agreeing(index) {
      _ = work.get_or_insert(crew, Work {}).agreed.add(index)
      _ = joined.get_or_insert(crew, graph.UnionFind.new()).union(link.from, link.to)
    }
  }

  for index in 0..evidence.bundles.size {
    members = evidence.set_aside(index)
    for crew in Set.of(members.flat_map(it => copy evidence.crews[it.index])) {
      span = evidence.furthest(index, members.filter(it => evidence.crews[it.index].has(crew)))
        else panic("the crew has one")

      edit parts = joined.get_or_insert(crew, graph.UnionFind.new())
      if parts.find(span.link.from) != parts.find(span.link.to) {
        work.get_or_insert(crew, Work {}).overruled[index] = span
      }
    }
  }

  work
}
