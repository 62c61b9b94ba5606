// Gives each node one route from the ground, along bundles that are in use. Any other link then
// closes just one loop with those routes.
import graph
import ./blunders
import ./bundles { Average, Bundle }
import ./geometry { Vector }
import ./least_squares { Fit, ground, Link }

// A node's place in a tree of the bundles that are in use.
pub data Branch {
  parent: Size = ground,
  depth: Size = 0,
  variance: F64 = 0.0,           // That of the bundle to the parent.
  largest_hidden: F64 = 0.0,     // The largest error that it could have without disagreeing.
  bend: Vector = Vector.zero(),  // From the fitted position to where the route alone puts the node.
}

// A bundle that's in use but isn't in the tree, so it closes a loop. `link` is its first.
pub data Tie { bundle: Size, link: Link }

// `order` has each node after its parent.
pub data Tree { branches: List<Branch>, order: List<Size>, ties: List<Tie> }

// Each node is reached by the route of least variance, which has the most say in its position. On
// another route, a doubtful leg could move a node that isn't beyond it in the tree.
pub fn surest(links: [Link], bundles: [Bundle], fit: Fit) -> Tree {
  var in_use = List<Tie>(), averages = List<Average>()
  for index, bundle in bundles {
    averages.push(bundle.average(links, fit) else continue)
    in_use.push(Tie { bundle: index, link: links[bundle.members[0].index] })
  }

  node_count = fit.estimates.size
  ends = in_use.map(it => (Int(it.link.from), Int(it.link.to)))
  network = graph.Network.undirected(node_count, ends) else panic("every link joins two nodes")

  // allow(slow-guard): the list that it checks has one item.
  routes = network.shortest_paths([ground], averages.map(it => cost_of(it.variance)))
  nodes = List<Size>.filled_by(node_count, node => node)
  order = nodes.sorted_by(node => routes.cost(node) else panic("every node is connected"))

  var branches = List.filled(node_count, Branch {}), is_tie = in_use.map(_ => true)
  for node in order[1..] {
    (parent, edge) = routes.last_step(node) else panic("only the ground has no parent")
    is_tie[edge] = false
    sign = if in_use[edge].link.to == node { 1.0 } else { -1.0 }
    branches[node] = Branch {
      parent,
      depth: branches[parent].depth + 1,
      variance: averages[edge].variance,
      largest_hidden: blunders.largest_hidden_error(averages[edge]),
      bend: branches[parent].bend + averages[edge].check.residual * sign,
    }
  }

  var ties = List<Tie>()
  for edge, tie in in_use {
    if is_tie[edge] { ties.push(tie) }
  }

  Tree { branches, order, ties }
}

// In square millimetres. It's rounded up, so that a node always costs more than its parent.
fn cost_of(variance: F64) -> u32 {
  u32((variance * 1e6).ceil().to_int() else panic("a variance is finite"))
}

// Climbs from both ends of a link until they meet, and returns where. It visits each node below
// that with its side, which is 0 for the link's `from` and 1 for its `to`.
pub inline fn Tree.climb(self, link: Link, visit: fn(Size, Size)) -> Size {
  var ends = [link.from, link.to]
  while ends[0] != ends[1] {
    side: Size = if @branches[ends[0]].depth >= @branches[ends[1]].depth { 0 } else { 1 }
    visit(ends[side], side)
    ends[side] = @branches[ends[side]].parent
  }

  ends[0]
}
