// Works out how far each node may be from its fitted position, apart from steady compass errors.
//
// Ordinary measuring error is one part of that. The other is the doubt that's left by readings
// which are set aside.
import ./doubts { Dispute, Start }
import ./evidence { Evidence }
import ./least_squares { Link, Plan }
import ./measurement { Measurement, Name, owner }
import ./own_routes
import ./routes { margin_in_errors, Routes }

// Returns each node's margin in metres.
pub fn for_nodes(evidence: Evidence, plan: Plan) -> List<F64> {
  Evidence { links, bundles, fit, .. } = evidence
  var margins = fit.estimates.map(it => margin_in_errors * it.variance.sqrt())
  if not fit.is_used.has(false) { return margins }

  spans = List.filled_by(bundles.size, index => evidence.in_use(index)).filter_map(it => copy it)
  routes = Routes.surest(margins.size, spans)
  owned = evidence.nodes_by_owner()
  disputes = disputes_of(evidence, owned, routes)
  starts = List.filled_by(bundles.size, index => starts_of(index, evidence))
  node_doubts = doubts.for_nodes(disputes, routes, starts)
  for node, doubt in node_doubts { margins[node] += doubt }

  ties = doubtful_ties(disputes, node_doubts, routes)
  if not ties.is_empty() {
    for node, pull in plan.response(links, fit.is_used).shifts(ties) {
      margins[node] += pull.length()
    }
  }

  for node, least in own_routes.least_margins(evidence, spans, owned) {
    margins[node] = max(margins[node], least)
  }

  margins
}

// A majority that's in use settles a leg, except against a crew that has no reading in it and has a
// marker on or beyond the leg. Otherwise other crews could end its warnings.
fn disputes_of(evidence: Evidence, owned: Map<Text, Set<Size>>, routes: Routes) -> List<Dispute> {
  var disputes = List<Dispute>(), taken_by_crew = Map<Name, Set<Size>>()
  for index, bundle in evidence.bundles {
    var unsettled = evidence.set_aside(index)
    is_outvoted = 0 < 2 * unsettled.size < bundle.members.size
    if is_outvoted {
      agreeing = evidence.agreeing(index)
      Link { from, to, .. } = evidence.links[bundle.members[0].index]
      unsettled.retain(member => evidence.crews[member.index].any(crew => {
        nodes = owned.get(crew) else return false
        not agreeing.has(crew)
          and (nodes.has(from)
            or nodes.has(to)
            or taken_by_crew.get_or_insert_by(crew, () => routes.bundles_to(nodes)).has(index))
      }))
    }

    span = evidence.furthest(index, unsettled) else continue
    disputes.push(Dispute { span, miss: evidence.fit.miss(span.link), is_outvoted })
  }

  disputes
}

fn starts_of(bundle: Size, evidence: Evidence) -> List<Start> {
  var starts = Set<Start>()
  for member in evidence.bundles[bundle].members {
    Measurement { crew, from, to, .. } = evidence.readings[member.index]
    if owner(from) is none { _ = starts.add(Start { entrance: from, crew }) }
    if owner(to) is none { _ = starts.add(Start { entrance: to, crew }) }
  }

  starts.keys()
}

// A tie may be passing on an error that its loop is too rough to show, if it's disputed or its ends
// are in different doubt. Returns each such tie, with its loop's failure for its offset.
fn doubtful_ties(disputes: [Dispute], node_doubts: [F64], routes: Routes) -> List<Link> {
  disputed = Set.of(disputes.map(it => it.span.bundle))
  routes.ties
    .filter(it => disputed.has(it.bundle) or node_doubts[it.link.from] != node_doubts[it.link.to])
    .map(it => Link { ..it.link, offset: routes.failure(it.link) })
}
