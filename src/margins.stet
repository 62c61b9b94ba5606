// Works out each node's margin, which is how far it may be from its fitted position. That's
//
//     max(ordinary error + doubt + pull, own route) + steady error
//
// - *Ordinary error* is what the instruments get wrong at random.
// - *Doubt* is how far a mistake that was noticed may have moved the node (doubts.stet).
// - *Pull* is how much of such a mistake a rough loop may have passed on to it.
// - *Own route* reaches to where its crew put it, if others overruled that crew (overruled.stet).
// - *Steady error* is how far the compasses may have turned it (steady_errors.stet).
//
// Doubt, pull and own route are 0 unless a reading is set aside.
import ./doubts { Dispute }
import ./evidence { Evidence }
import ./least_squares { Link }
import ./measurement { Metres, to_metres }
import ./overruled
import ./routes { Routes }
import ./steady_errors

// This many standard errors cover the true position 999 times in 1,000.
const margin_in_errors = 4.0

pub fn for_nodes(evidence: Evidence) -> List<Metres> {
  Evidence { links, turns, plan, fit, .. } = evidence
  Mistakes { doubt, pull, own_route } = allow_for_mistakes(evidence)
  steady = steady_errors.for_nodes(turns, links, plan, fit)
  List.filled_by(fit.estimates.size, node => {
    ordinary = ordinary_error(fit.estimates[node].variance)
    rounded_up(max(ordinary + doubt[node] + pull[node], own_route[node]) + steady[node])
  })
}

// The most that an offset with this variance is taken to be out by, in metres.
pub fn ordinary_error(variance: F64) -> F64 { margin_in_errors * variance.sqrt() }

// One more centimetre covers the rounding of the position.
fn rounded_up(margin: F64) -> Metres { to_metres(margin + 0.005) + 0.01 }

// The parts that come from readings which are set aside, in metres for each node.
data Mistakes { doubt: List<F64>, pull: List<F64>, own_route: List<F64> }

fn allow_for_mistakes(evidence: Evidence) -> Mistakes {
  zeros = evidence.fit.estimates.map(_ => 0.0)
  if not evidence.fit.is_used.has(false) {
    return Mistakes { doubt: zeros, pull: zeros, own_route: zeros }
  }

  spans = evidence.spans_in_use()
  routes = Routes.surest(zeros.size, spans)
  owned = evidence.nodes_by_owner()
  disputes = doubts.disputes_in(evidence, overruled.dissent(evidence, routes, owned))
  doubt = doubts.for_nodes(disputes, evidence, routes)
  pull = pulls(evidence, routes, disputes, doubt)
  Mistakes { doubt, pull, own_route: overruled.own_route_margins(evidence, spans, owned) }
}

// A tie may be passing on an error that its loop is too rough to show, if it's disputed or its ends
// are in different doubt. Returns how far the failures of those ties' loops have moved each node.
fn pulls(evidence: Evidence, routes: Routes, disputes: [Dispute], doubt: [F64]) -> List<F64> {
  disputed = Set.of(disputes.map(it => it.span.bundle))
  failures = routes.ties
    .filter(it => disputed.has(it.bundle) or doubt[it.link.from] != doubt[it.link.to])
    .map(it => Link { ..it.link, offset: routes.failure(it.link) })

  if failures.is_empty() { return doubt.map(_ => 0.0) }
  Evidence { links, plan, fit, .. } = evidence
  plan.response(links, fit.is_used).shifts(failures).map(it => it.length())
}
