// Works out how far each node may be from its fitted position, apart from steady compass errors.
//
// Ordinary measuring error is one part of that. The other is the doubt that's left by readings
// which are set aside.
import ./bundles { Bundle }
import ./doubts { Dispute, Start }
import ./least_squares { Fit, Link, Plan }
import ./measurement { Measurement, Name, owner }
import ./routes { margin_in_errors, Span, Tree }
import ./steady_errors { Turn }

// Returns each node's margin in metres. `links[i]` stands for `readings[i]`, and `owners[i]` are
// the crews that measured it and have one of its markers.
pub fn for_nodes(
  links: [Link],
  readings: [Measurement],
  owners: [List<Name>],
  turns: [Turn?],
  bundles: [Bundle],
  plan: Plan,
  fit: Fit,
) -> List<F64> {
  var margins = fit.estimates.map(it => margin_in_errors * it.variance.sqrt())
  disputes = disputes_of(links, owners, turns, bundles, fit)
  if disputes.is_empty() { return margins }

  tree = routes.surest(links, turns, bundles, fit)
  node_doubts = doubts.for_nodes(disputes, tree, bundles.map(it => starts_of(it, readings)))
  for node, doubt in node_doubts { margins[node] += doubt }

  ties = doubtful_ties(disputes, node_doubts, tree)
  if ties.is_empty() { return margins }
  response = plan.response(links, fit.checks.map(it => it is not none))
  for node, pull in response.shifts(ties) { margins[node] += pull.length() }
  margins
}

fn disputes_of(
  links: [Link],
  owners: [List<Name>],
  turns: [Turn?],
  bundles: [Bundle],
  fit: Fit,
) -> List<Dispute> {
  var disputes = List<Dispute>()
  for index, bundle in bundles {
    var unsettled = bundle.members.filter(it => not fit.uses(it.index))

    // A majority that's in use settles the leg, except against an owner that has no reading in it.
    // Otherwise other crews could end its warnings.
    is_outvoted = 0 < 2 * unsettled.size < bundle.members.size
    if is_outvoted {
      agreeing =
        Set.of(bundle.members.filter(it => fit.uses(it.index)).flat_map(it => owners[it.index]))
      unsettled.retain(it => owners[it.index].any(crew => not agreeing.has(crew)))
    }

    // The two markers have only one true offset, so the furthest reading allows for them all.
    furthest = unsettled.max_by(it => fit.miss(links[it.index])) else continue
    link = links[furthest.index]
    span = Span { bundle: index, link, turns: [turns[furthest.index]].filter_map(it => it) }
    disputes.push(Dispute { span, miss: fit.miss(link), is_outvoted })
  }

  disputes
}

fn starts_of(bundle: Bundle, readings: [Measurement]) -> List<Start> {
  var starts = Set<Start>()
  for member in bundle.members {
    Measurement { crew, from, to, .. } = readings[member.index]
    if owner(from) is none { _ = starts.add(Start { entrance: from, crew }) }
    if owner(to) is none { _ = starts.add(Start { entrance: to, crew }) }
  }

  starts.keys()
}

// A tie may be passing on an error that its loop is too rough to show, if it's disputed or its ends
// are in different doubt. Returns each such tie, with its loop's failure for its offset.
fn doubtful_ties(disputes: [Dispute], node_doubts: [F64], tree: Tree) -> List<Link> {
  disputed = Set.of(disputes.map(it => it.span.bundle))
  tree.ties
    .filter(it => disputed.has(it.bundle) or node_doubts[it.link.from] != node_doubts[it.link.to])
    .map(it => Link { ..it.link, offset: tree.failure(it.link) })
}
