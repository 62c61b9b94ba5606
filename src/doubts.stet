// Works out which nodes a noticed mistake may have moved, and how far.
//
// A loop that doesn't close shows that something on it is wrong, but seldom what. If a good reading
// was set aside, the bad one is still in use, and all that's beyond it is out by as much as the
// loop was. Or every reading is right, and one name stands for two places. Then that marker may be
// at either, and so may the start of any tunnel that goes on from it, however well it was measured.
import graph
import ./evidence { Evidence }
import ./least_squares { ground, Link }
import ./margins { ordinary_error }
import ./measurement { Marker, Measurement, Name, owner }
import ./routes { Loop, Span, Routes }

// A reading that's set aside, but may still be right. `miss` is how far it is from the fit.
pub data Dispute { span: Span, miss: F64, is_outvoted: Bool }

// There's one at most for each bundle. An outvoted reading is settled, unless its index is in
// `dissent`.
pub fn disputes_in(evidence: Evidence, dissent: Set<Size>) -> List<Dispute> {
  var found = List<Dispute>()
  for bundle in 0..evidence.bundles.size {
    var unsettled = evidence.set_aside(bundle)
    is_outvoted = evidence.is_outvoted(bundle)
    if is_outvoted { unsettled.retain(it => dissent.has(it.index)) }
    span = evidence.furthest(bundle, unsettled) else continue
    found.push(Dispute { span, miss: evidence.fit.miss(span.link), is_outvoted })
  }

  found
}

// An entrance never moves, but a crew can mistake another place for it. Then any of the tunnels
// that the crew measured from that entrance may begin at the other place.
data Start { entrance: Marker, crew: Name }

fn starts_of(bundle: Size, evidence: Evidence) -> List<Start> {
  var starts = Set<Start>()
  for member in evidence.bundles[bundle].members {
    Measurement { crew, from, to, .. } = evidence.readings[member.index]
    if owner(from) is none { _ = starts.add(Start { entrance: from, crew }) }
    if owner(to) is none { _ = starts.add(Start { entrance: to, crew }) }
  }

  starts.keys()
}

// Where doubts begin, in metres. A dispute counts once at most for any node.
type Doubts {
  at: List<F64>,      // For just this node.
  beyond: List<F64>,  // For this node, and all whose routes pass through it.
  by_start: Map<Start, F64> = Map(),
}

// Returns each node's doubt, in metres.
pub fn for_nodes(disputes: [Dispute], evidence: Evidence, routes: Routes) -> List<F64> {
  starts = List.filled_by(evidence.bundles.size, bundle => starts_of(bundle, evidence))
  zeros = routes.branches.map(_ => 0.0)
  var doubts = Doubts { at: zeros, beyond: zeros }, closed = ClosedLoops(routes)
  for (dispute, its_loop) in disputes
      .map(it => (it, routes.loop_of(it.span)))
      .sorted_by(it => it.1.failure) {
    // The miss was itself measured around the loop, so the mistake may be larger.
    doubt = max(dispute.miss, its_loop.failure) + ordinary_error(its_loop.variance) + its_loop.drift
    closed.rule_out(its_loop.failure)
    if dispute.is_outvoted {
      doubts.add_to_legs(dispute.span, doubt, closed)
    } else {
      doubts.add_to_markers(dispute.span, doubt, edit closed, starts)
    }
  }

  var Doubts { at, beyond, by_start } = take doubts
  for node in routes.order[1..] {
    branch = routes.branches[node]
    beyond[node] += if branch.parent == ground {
      starts[branch.span.bundle].filter_map(it => by_start.get(it).map(doubt => doubt)).max()
        else 0.0
    } else {
      beyond[branch.parent]
    }
  }

  List.filled_by(at.size, node => at[node] + beyond[node])
}

// The leg's own readings have settled what its markers are. So on each side of it, the doubt begins
// at the highest bundle that could be hiding the error.
fn Doubts.add_to_legs(edit self, span: Span, doubt: F64, closed: ClosedLoops) {
  var suspects: [Size?; 2] = [none, none]
  _ = closed.routes.climb(span.link, (node, side) => {
    if not closed.is_on_loop[node] { suspects[side] = node }
  })

  for suspect in suspects {
    if suspect is some(node) { @beyond[node] += doubt }
  }
}

// Any marker on the span's loop may stand for two places, unless the loop's two legs there are
// known to meet. That allows for a bad leg too, which meets neither of its neighbors. The highest
// suspect on each side covers those below it.
//
// Say that the span is from a/4 to a/5. Its loop has one side through a/2 and the other through
// a/3, and its top is a/1.
//
//                    a/2 ---- a/4 ---- a/6
//                   /          :
//     adit ---- a/1            :
//                   \          :
//                    a/3 ---- a/5
//
// - With no other loop, all five are suspects. The doubt begins at a/1, which covers the rest.
// - A leg from a/2 to a/3 that closes well shows that the two sides meet at a/1, which clears it.
//   The doubt begins at a/2 and at a/3.
// - One from adit to a/4 would clear a/2 instead, and show that its side doesn't move with a/1. So
//   the doubt begins at a/1, for itself and the side through a/3, and again at a/4.
fn Doubts.add_to_markers(
  edit self,
  span: Span,
  doubt: F64,
  edit closed: ClosedLoops,
  starts: [List<Start>],
) {
  routes = closed.routes

  // On each side, the highest suspect so far, and the leg that the climb last took.
  var suspects: [Size?; 2] = [none, none], last_legs: [Size?; 2] = [none, none]
  top = routes.climb(span.link, (node, side) => {
    if not closed.meet(last_legs[side], node) { suspects[side] = node }
    last_legs[side] = node
  })

  is_top_suspect = not closed.meet(last_legs[0], last_legs[1])
  if is_top_suspect and top == ground {
    bundles =
      last_legs.map(it => it.map(node => routes.branches[node].span.bundle) else span.bundle)
    for start in Set.of(starts[bundles[0]] + starts[bundles[1]]) {
      @by_start.get_or_insert(start, 0.0) += doubt
    }

    return
  }

  if is_top_suspect { @add_to_marker(top, doubt, edit closed) }
  for side, suspect in suspects {
    is_covered = is_top_suspect and not closed.meet(last_legs[side], top)
    if not is_covered and suspect is some(node) { @add_to_marker(node, doubt, edit closed) }
  }
}

// A tunnel that goes on from it stays put if it's known to meet the route that leads there.
fn Doubts.add_to_marker(edit self, node: Size, doubt: F64, edit closed: ClosedLoops) {
  routes = closed.routes
  @at[node] += doubt
  for child in routes.children.successors(node) {
    if not closed.meet(Size(child), node) { @beyond[child] += doubt }
  }
}

// Which of the routes' bundles are known to meet where their markers' names say, since loops that
// close well join them. A node stands for the bundle to its parent.
type ClosedLoops {
  routes: read Routes,
  unused: List<(F64, Link)>,  // Each tie and the most that its loop can hide, the roughest first.
  is_on_loop: List<Bool>,
  parts: graph.UnionFind,
}

fn ClosedLoops.new(routes: Routes) -> ClosedLoops {
  // A loop may have a mistake if it's nearer to failing by that much than to closing, or if one of
  // its legs is too poorly pinned down to show it. Steady errors can hide some more.
  ties = routes.ties.map(tie => {
    Loop { failure, drift, largest_hidden, .. } = routes.loop_of(tie)
    (max(2.0 * failure, largest_hidden) + drift, tie.link)
  })

  ClosedLoops {
    routes,
    unused: ties.sorted_by(it => -it.0),
    is_on_loop: routes.branches.map(_ => false),
    parts: graph.UnionFind.new(),
  }
}

// Takes in the loops that would show a mistake of this size, which mustn't be less than the last.
fn ClosedLoops.rule_out(edit self, mistake: F64) {
  while @unused.last() is some((hidden, tie)) and hidden < mistake {
    var first: Size? = none
    edit parts = @parts
    edit is_on_loop = @is_on_loop
    _ = @routes.climb(tie, (node, _) => {
      _ = parts.union(first else node, node)
      first = node
      is_on_loop[node] = true
    })

    _ = @unused.pop()
  }
}

// None stands for a reading that's set aside, which meets nothing.
fn ClosedLoops.meet(edit self, a: Size?, b: Size?) -> Bool {
  a is some(first) and b is some(second) and @parts.find(first) == @parts.find(second)
}
