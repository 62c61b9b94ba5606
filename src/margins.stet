// Works out how far each node may be from its fitted position.
//
// Ordinary measuring error is one part of that. The other is doubt: a loop that doesn't close shows
// that some leg is wrong, but seldom which. If a good one was set aside, the bad one is still in
// use, and all that's beyond it is out by as much as the loop was.
import graph
import ./blunders
import ./least_squares { Fit, ground, Link }

// This many standard errors cover the true position 999 times in 1,000.
const margin_in_errors = 4.0

// A node's place in a tree of the links that are in use.
data Branch {
  parent: Size = ground,
  depth: Size = 0,
  variance: F64 = 0.0,        // That of the link to the parent.
  largest_hidden: F64 = 0.0,  // The largest error which that link could have without disagreeing.
}

// `order` has each node after its parent.
data Tree { branches: List<Branch>, order: List<Size> }

// Returns each node's margin in metres.
pub fn for_nodes(links: [Link], fit: Fit) -> List<F64> {
  tree = spanning_tree(links, fit)
  var doubts = List.filled(fit.estimates.size, 0.0)
  for index, link in links {
    if fit.checks[index] is none { tree.add_doubt(link, fit.miss(link), edit doubts) }
  }

  for node in tree.order[1..] { doubts[node] += doubts[tree.branches[node].parent] }

  List.filled_by(
    doubts.size,
    node => margin_in_errors * fit.estimates[node].variance.sqrt() + doubts[node],
  )
}

fn spanning_tree(links: [Link], fit: Fit) -> Tree {
  node_count = fit.estimates.size
  network = graph.Network.undirected(node_count, links.map(link => (Int(link.from), Int(link.to))))
    else panic("every link joins two nodes")

  var tree = Tree { branches: List.filled(node_count, Branch {}), order: [ground] }, visited = 0
  while visited < tree.order.size {
    parent = tree.order[visited]
    visited += 1
    for position, node in network.successors(parent) {
      index = network.out_edges(parent)[position]
      check = fit.checks[index] else continue
      if node == ground or tree.branches[node].depth > 0 { continue }
      tree.branches[node] = Branch {
        parent,
        depth: tree.branches[parent].depth + 1,
        variance: links[index].variance,
        largest_hidden: blunders.largest_hidden_error(links[index], check),
      }

      tree.order.push(node)
    }
  }

  tree
}

// Climbs from both ends of a link that was set aside, until they meet. On each side, the doubt
// begins at the highest link that could be hiding the error.
fn Tree.add_doubt(self, set_aside: Link, miss: F64, edit doubts: [F64]) {
  var ends = [set_aside.from, set_aside.to], suspects: [Size?; 2] = [none, none]
  var loop_variance = set_aside.variance
  while ends[0] != ends[1] {
    side = if @branches[ends[0]].depth >= @branches[ends[1]].depth { 0 } else { 1 }
    branch = @branches[ends[side]]
    if miss <= branch.largest_hidden { suspects[side] = ends[side] }
    loop_variance += branch.variance
    ends[side] = branch.parent
  }

  // The miss was itself measured around the loop, so the error may be larger.
  doubt = miss + margin_in_errors * loop_variance.sqrt()
  for suspect in suspects {
    if suspect is some(node) { doubts[node] += doubt }
  }
}
