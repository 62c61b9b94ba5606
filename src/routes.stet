// Gives each node one route from the ground, along spans between markers. Any other link then
// closes just one loop with those routes.
import graph { Graph }
import ./geometry { Vector }
import ./least_squares { ground, Link }
import ./steady_errors { Turn }

// What some readings of the bundle at this index say, as one link.
pub data Span {
  bundle: Size,
  link: Link,
  turns: List<Turn> = [],     // Each reading's share of a change to the link's offset.
  largest_hidden: F64 = 0.0,  // If they're in use, the largest error that wouldn't disagree.
}

// The last step of a node's route. `position` is where its route alone puts it.
pub data Branch { parent: Size, depth: Size, span: Span, position: Vector }

// `order` has each node after its parent. `ties` are the spans that no route takes.
pub data Routes { branches: List<Branch>, children: Graph, order: List<Size>, ties: List<Span> }

// Each node is reached by the route of least variance, which has the most say in its position. On
// another route, a doubtful leg could move a node that isn't beyond it.
pub fn Routes.surest(node_count: Size, spans: [Span]) -> Routes {
  Routes.cheapest(node_count, spans, spans.map(it => cost_of(it.link.variance)))
}

// In square millimetres. It's rounded up, so that a node always costs more than its parent.
pub fn cost_of(variance: F64) -> u32 {
  u32((variance * 1e6).ceil().to_int() else panic("a variance is finite"))
}

// `costs[i]` is that of `spans[i]`, and is at least 1.
pub fn Routes.cheapest(node_count: Size, spans: [Span], costs: [u32]) -> Routes {
  ends = spans.map(it => (Int(it.link.from), Int(it.link.to)))
  network = graph.Network.undirected(node_count, ends) else panic("every link joins two nodes")

  // allow(slow-guard): the list that it checks has one item.
  paths = network.shortest_paths([ground], costs)
  nodes = List<Size>.filled_by(node_count, node => node)
  order = nodes.sorted_by(node => paths.cost(node) else panic("every node is connected"))

  // The ground's span is never used.
  nothing = Link { from: ground, to: ground, offset: Vector.zero(), variance: 0.0 }
  root = Branch {
    parent: ground,
    depth: 0,
    span: Span { bundle: 0, link: nothing },
    position: Vector.zero(),
  }

  var branches = List.filled(node_count, root), is_tie = spans.map(_ => true)
  for node in order[1..] {
    (parent, edge) = paths.last_step(node) else panic("only the ground has no parent")
    (span, above) = (spans[edge], branches[parent])
    step = if span.link.to == node { span.link.offset } else { -span.link.offset }
    branches[node] = Branch {
      parent,
      depth: above.depth + 1,
      span,
      position: above.position + step,
    }

    is_tie[edge] = false
  }

  var ties = List<Span>()
  for edge, span in spans {
    if is_tie[edge] { ties.push(span) }
  }

  edges = order[1..].map(node => (Int(branches[node].parent), Int(node)))
  children = Graph.from_edges(node_count, edges) else panic("each parent is a node")
  Routes { branches, children, order, ties }
}

// The indexes of the bundles that the routes to these nodes take.
pub fn Routes.bundles_to(self, nodes: Set<Size>) -> Set<Size> {
  var taken = Set<Size>()
  for last in nodes {
    var node = last
    while node != ground and taken.add(@branches[node].span.bundle) {
      node = @branches[node].parent
    }
  }

  taken
}

// Climbs from both ends of a link until they meet, and returns where. It visits each node below
// that with its side, which is 0 for the link's `from` and 1 for its `to`.
pub inline fn Routes.climb(self, link: Link, visit: fn(Size, Size)) -> Size {
  var ends = [link.from, link.to]
  while ends[0] != ends[1] {
    side: Size = if @branches[ends[0]].depth >= @branches[ends[1]].depth { 0 } else { 1 }
    visit(ends[side], side)
    ends[side] = @branches[ends[side]].parent
  }

  ends[0]
}

// How the link differs from the routes to its ends.
pub fn Routes.failure(self, link: Link) -> Vector {
  link.offset - (@branches[link.to].position - @branches[link.from].position)
}

// The loop that a span closes with the routes to its ends.
pub data Loop {
  failure: F64,         // How far it is from closing.
  variance: F64,        // That of the ordinary error in its failure.
  drift: F64,           // How much the compasses' steady errors can change its failure.
  largest_hidden: F64,  // That of its roughest span.
}

pub fn Routes.loop_of(self, span: Span) -> Loop {
  var variance = span.link.variance, largest_hidden = span.largest_hidden
  var by_compass = Map<Size, Vector>()
  span.add_turns(1.0, edit by_compass)
  _ = @climb(span.link, (node, side) => {
    step = @branches[node].span
    variance += step.link.variance
    largest_hidden = max(largest_hidden, step.largest_hidden)

    // The loop runs down the side of the span's `from`, and back up the other.
    step.add_turns(if (step.link.to == node) == (side == 0) { 1.0 } else { -1.0 }, edit by_compass)
  })

  Loop {
    failure: @failure(span.link).length(),
    variance,
    drift: by_compass.values().sum(it => it.length()),
    largest_hidden,
  }
}

fn Span.add_turns(self, sign: F64, edit by_compass: Map<Size, Vector>) {
  for turn in @turns {
    by_compass.get_or_insert(turn.compass, Vector.zero()) += turn.change * sign
  }
}
