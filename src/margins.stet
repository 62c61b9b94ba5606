// Works out how far each node may be from its fitted position, apart from steady compass errors.
//
// Ordinary measuring error is one part of that. The other is doubt: a loop that doesn't close shows
// that some leg is wrong, but seldom which. If a good one was set aside, the bad one is still in
// use, and all that's beyond it is out by as much as the loop was.
import graph
import ./blunders
import ./bundles { Average, Bundle, Member }
import ./geometry { Vector }
import ./least_squares { Fit, ground, Link }
import ./measurement { Name }

// This many standard errors cover the true position 999 times in 1,000.
const margin_in_errors = 4.0

// A node's place in a tree of the bundles that are in use.
data Branch {
  parent: Size = ground,
  depth: Size = 0,
  variance: F64 = 0.0,           // That of the bundle to the parent.
  largest_hidden: F64 = 0.0,     // The largest error that it could have without disagreeing.
  bend: Vector = Vector.zero(),  // From the fitted position to where the route alone puts the node.
}

// A bundle that's in use but isn't in the tree, so it closes a loop. `link` is its first.
data Tie { bundle: Size, link: Link }

// `order` has each node after its parent.
data Tree { branches: List<Branch>, order: List<Size>, ties: List<Tie> }

// Returns each node's margin in metres. `owners[i]` are the crews that measured `links[i]` and have
// one of its markers.
pub fn for_nodes(links: [Link], owners: [List<Name>], bundles: [Bundle], fit: Fit) -> List<F64> {
  tree = surest_routes(links, bundles, fit)
  var doubts = List.filled(fit.estimates.size, 0.0), is_disputed = bundles.map(_ => false)
  for index, bundle in bundles {
    unsettled = unsettled_members(bundle, owners, fit).map(it => links[it.index])

    // The two markers have only one true offset, so the furthest reading allows for them all.
    furthest = unsettled.max_by(link => fit.miss(link)) else continue
    tree.add_doubt(furthest, fit.miss(furthest), edit doubts)
    is_disputed[index] = true
  }

  for node in tree.order[1..] { doubts[node] += doubts[tree.branches[node].parent] }

  bends = tree.doubtful_bends(doubts, is_disputed)
  List.filled_by(
    doubts.size,
    node => margin_in_errors * fit.estimates[node].variance.sqrt() + doubts[node] + bends[node],
  )
}

// Returns those that are set aside, but may still be right. A majority that's in use settles that,
// except against an owner that has no reading in it. Otherwise other crews could end its warnings.
fn unsettled_members(bundle: Bundle, owners: [List<Name>], fit: Fit) -> List<Member> {
  var set_aside = List<Member>(), agreeing = Set<Name>()
  for member in bundle.members {
    if fit.checks[member.index] is none {
      set_aside.push(member)
    } else {
      agreeing.extend(owners[member.index])
    }
  }

  is_outvoted = 2 * set_aside.size < bundle.members.size
  if is_outvoted {
    set_aside.retain(it => owners[it.index].any(crew => not agreeing.has(crew)))
  }

  set_aside
}

// Each node is reached by the route of least variance, which has the most say in its position. On
// another route, a doubtful leg could move a node that isn't beyond it in the tree.
fn surest_routes(links: [Link], bundles: [Bundle], fit: Fit) -> Tree {
  var in_use = List<Tie>(), averages = List<Average>()
  for index, bundle in bundles {
    averages.push(bundle.average(links, fit) else continue)
    in_use.push(Tie { bundle: index, link: links[bundle.members[0].index] })
  }

  node_count = fit.estimates.size
  ends = in_use.map(it => (Int(it.link.from), Int(it.link.to)))
  network = graph.Network.undirected(node_count, ends) else panic("every link joins two nodes")

  // allow(slow-guard): the list that it checks has one item.
  routes = network.shortest_paths([ground], averages.map(it => cost_of(it.variance)))
  nodes = List<Size>.filled_by(node_count, node => node)
  order = nodes.sorted_by(node => routes.cost(node) else panic("every node is connected"))

  var branches = List.filled(node_count, Branch {}), is_tie = in_use.map(_ => true)
  for node in order[1..] {
    (parent, edge) = routes.last_step(node) else panic("only the ground has no parent")
    is_tie[edge] = false
    sign = if in_use[edge].link.to == node { 1.0 } else { -1.0 }
    branches[node] = Branch {
      parent,
      depth: branches[parent].depth + 1,
      variance: averages[edge].variance,
      largest_hidden: blunders.largest_hidden_error(averages[edge]),
      bend: branches[parent].bend + averages[edge].check.residual * sign,
    }
  }

  var ties = List<Tie>()
  for edge, tie in in_use {
    if is_tie[edge] { ties.push(tie) }
  }

  Tree { branches, order, ties }
}

// In square millimetres. It's rounded up, so that a node always costs more than its parent.
fn cost_of(variance: F64) -> u32 {
  u32((variance * 1e6).ceil().to_int() else panic("a variance is finite"))
}

// Climbs from both ends of a link until they meet, and returns where. It visits each node below
// that with its side, which is 0 for the link's `from` and 1 for its `to`.
inline fn Tree.climb(self, link: Link, visit: fn(Size, Size)) -> Size {
  var ends = [link.from, link.to]
  while ends[0] != ends[1] {
    side: Size = if @branches[ends[0]].depth >= @branches[ends[1]].depth { 0 } else { 1 }
    visit(ends[side], side)
    ends[side] = @branches[ends[side]].parent
  }

  ends[0]
}

// On each side of a link that was set aside, the doubt begins at the highest bundle that could be
// hiding the error.
fn Tree.add_doubt(self, set_aside: Link, miss: F64, edit doubts: [F64]) {
  var suspects: [Size?; 2] = [none, none], loop_variance = set_aside.variance
  _ = @climb(set_aside, (node, side) => {
    if miss <= @branches[node].largest_hidden { suspects[side] = node }
    loop_variance += @branches[node].variance
  })

  // The miss was itself measured around the loop, so the error may be larger.
  doubt = miss + margin_in_errors * loop_variance.sqrt()
  for suspect in suspects {
    if suspect is some(node) { doubts[node] += doubt }
  }
}

// A tie may be passing on an error that its loop is too rough to show, if it's disputed or leads to
// a more doubtful node. Returns how far such ties have pulled each node from its own route.
fn Tree.doubtful_bends(self, doubts: [F64], is_disputed: [Bool]) -> List<F64> {
  var is_pulled = doubts.map(_ => false), bends = doubts.map(_ => 0.0)
  for Tie { bundle, link } in @ties {
    (from, to) = (doubts[link.from], doubts[link.to])
    if from == to and not is_disputed[bundle] { continue }
    _ = @climb(link, (node, _) => {
      if is_disputed[bundle] or doubts[node] < max(from, to) { is_pulled[node] = true }
    })
  }

  for node in @order[1..] {
    Branch { parent, bend, .. } = @branches[node]
    bends[node] = if is_pulled[node] { bend.length() } else { bends[parent] }
  }

  bends
}
