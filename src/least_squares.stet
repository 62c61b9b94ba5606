// Finds the positions that best fit a network of measured offsets, and how sure each one is.
//
// An offset is taken to be equally uncertain along every axis, so one sparse system of equations
// serves all three. It's solved by eliminating one node at a time and linking that node's neighbors
// to each other instead. Tunnels are mostly chains and dead ends, where that adds no links.
import graph { Graph }
import ./geometry { Vector }

// The node that's fixed at zero. Every other node must have a path to it.
pub const ground = 0

// Says that `to` is at `offset` from `from`, with this variance along each axis.
pub data Link { from: Size, to: Size, offset: Vector, variance: F64 }

pub data Estimate { position: Vector, variance: F64 }

pub data Fit {
  estimates: List<Estimate>,    // For each node.
  is_used: List<Bool>,          // For each link, whether it went into the fit.
  offset_variances: List<F64>,  // For each link, that of the offset between its ends' positions.
}

// The link's offset, less the offset between its ends' positions. It needn't have been used.
pub fn Fit.residual(self, link: Link) -> Vector {
  link.offset - (@estimates[link.to].position - @estimates[link.from].position)
}

// How far a link is from what the positions say.
pub fn Fit.miss(self, link: Link) -> F64 { @residual(link).length() }

// For a link that's in use, the share of an error in it that shows in its residual. It's 0 for a
// link that's on no loop, and nears 1 as the other links pin it down better.
pub fn Fit.redundancy(self, links: [Link], index: Size) -> F64 {
  1.0 - @offset_variances[index] / links[index].variance
}

// The order of elimination, which can be reused as links are left out. A node's *step* is its place
// in that order, and the ground's is the last. A *slot* is an index into `neighbors.targets`, and
// so stands for a pair of nodes.
pub type Plan {
  steps: List<Size>,
  neighbors: Graph,  // For each step, the later steps that it's linked to by then, in order.
}

// ## Planning

// Always eliminates a node with the fewest neighbors. The ground is nobody's neighbor.
pub fn Plan.new(node_count: Size, links: [Link]) -> Plan {
  var adjacent = List.filled_by(node_count, _ => Set<Int>())
  for link in links {
    if link.from != ground and link.to != ground {
      _ = adjacent[link.from].add(link.to)
      _ = adjacent[link.to].add(link.from)
    }
  }

  var queue = Heap<(Int, Int)>()
  for node in 1..node_count { queue.push((adjacent[node].size, node), (a, b) => a < b) }

  last_step = node_count - 1
  var steps = List<Size>.filled(node_count, last_step), columns = List<List<Int>>()
  while queue.pop((a, b) => a < b) is some((degree, node)) {
    if steps[node] != last_step or degree != adjacent[node].size { continue }  // It's out of date.
    others = replace(edit adjacent[node], Set()).keys()

    // If even this node is linked to all that remain, so are the others.
    is_complete = degree == last_step - columns.size - 1
    for other in others {
      adjacent[other].swap_remove(node)
      if not is_complete {
        for third in others {
          if third != other { _ = adjacent[other].add(third) }
        }
      }

      queue.push((adjacent[other].size, other), (a, b) => a < b)
    }

    steps[node] = columns.size
    columns.push(others)
  }

  columns.push([])
  neighbors =
    Graph.of(columns, (edges, nodes) => edges.add_all(nodes.map(n => Int(steps[n])).sorted()))
  Plan { steps, neighbors }
}

// Roughly how many operations `fit` spends on pairs of neighbors.
pub fn Plan.work(self) -> Int {
  @neighbors.targets.sum(step => @neighbors.successors(step).size)
}

fn Plan.slot(self, a: Size, b: Size) -> Size {
  (earlier, later) = (min(a, b), max(a, b))
  @neighbors.first_edge(earlier)
    + @neighbors.successors(earlier).partition_point(step => step < later)
}

// For each two neighbors of a step, gives the slots that link it to them, and then the slot that
// links them to each other.
inline fn Plan.each_triangle(self, step: Size, visit: fn(Int, Int, Int)) {
  targets = @neighbors.targets[..]
  end = @neighbors.first_edge(step + 1)
  for first in @neighbors.first_edge(step)..end {
    var between: Int = @neighbors.first_edge(targets[first])
    for second in first + 1..end {
      while targets[between] != targets[second] { between += 1 }
      visit(first, second, between)
    }
  }
}

// ## Fitting

// A weight is the inverse of a variance. Weights are only ever added, so no digits cancel.
type Equations {
  weights: List<F64>,         // By slot.
  ground_weights: List<F64>,  // By step, as are the rest.
  pulls: List<Vector>,        // The weighted offsets that lead to the node.
}

// `links` are the ones that the plan was made for. Those in use must still connect every node.
pub fn Plan.fit(self, links: [Link], take is_used: List<Bool>) -> Fit {
  var equations = @equations(links, is_used)
  totals = @eliminate(edit equations)
  (estimates, covariances) = @substitute(equations, totals)

  offset_variances = links.map(link => {
    (from, to) = (@steps[link.from], @steps[link.to])
    shared = if link.from == ground or link.to == ground {
      0.0
    } else {
      covariances[@slot(from, to)]
    }

    estimates[from].variance + estimates[to].variance - 2.0 * shared
  })

  Fit { estimates: @steps.map(step => estimates[step]), is_used, offset_variances }
}

fn Plan.equations(self, links: [Link], is_used: [Bool]) -> Equations {
  var equations = Equations {
    weights: List.filled(@neighbors.targets.size, 0.0),
    ground_weights: List.filled(@steps.size, 0.0),
    pulls: List.filled(@steps.size, Vector.zero()),
  }

  for index, link in links {
    if not is_used[index] { continue }
    (from, to) = (@steps[link.from], @steps[link.to])
    weight = 1.0 / link.variance
    equations.pulls[to] += link.offset * weight
    equations.pulls[from] -= link.offset * weight
    if link.from == ground or link.to == ground {
      equations.ground_weights[min(from, to)] += weight
    } else {
      equations.weights[@slot(from, to)] += weight
    }
  }

  equations
}

// Passes each node's links on to its neighbors, and returns the total weight that each step had.
fn Plan.eliminate(self, edit equations: Equations) -> List<F64> {
  var totals = List<F64>()
  for step in 0..@steps.size - 1 {
    (start, end) = (@neighbors.first_edge(step), @neighbors.first_edge(step + 1))
    var total = equations.ground_weights[step]
    for slot in start..end { total += equations.weights[slot] }
    if not (total > 0.0) { panic("a node has no path to the ground") }

    for slot in start..end {
      neighbor = @neighbors.targets[slot]
      share = equations.weights[slot] / total
      equations.ground_weights[neighbor] += equations.ground_weights[step] * share
      equations.pulls[neighbor] += equations.pulls[step] * share
    }

    scale = 1.0 / total
    edit weights = equations.weights
    @each_triangle(step, (first, second, between) => {
      weights[between] += weights[first] * weights[second] * scale
    })

    totals.push(total)
  }

  totals
}

// Works back from the last step, placing each node among its neighbors. Returns an estimate for
// each step and a covariance for each slot, by Takahashi's recurrence.
fn Plan.substitute(self, equations: Equations, totals: [F64]) -> (List<Estimate>, List<F64>) {
  var estimates = List.filled(@steps.size, Estimate { position: Vector.zero(), variance: 0.0 })
  var covariances = List.filled(equations.weights.size, 0.0)
  weights = equations.weights[..]
  for step, total in reverse totals {
    scale = 1.0 / total
    @each_triangle(step, (first, second, between) => {
      covariances[first] += covariances[between] * weights[second] * scale
      covariances[second] += covariances[between] * weights[first] * scale
    })

    var estimate = Estimate { position: equations.pulls[step] * scale, variance: scale }
    for slot in @neighbors.first_edge(step)..@neighbors.first_edge(step + 1) {
      neighbor = estimates[@neighbors.targets[slot]]
      share = weights[slot] * scale
      covariances[slot] += neighbor.variance * share
      estimate.position += neighbor.position * share
      estimate.variance += covariances[slot] * share
    }

    estimates[step] = estimate
  }

  (estimates, covariances)
}

// ## Changing the offsets

// Says how a fit would move if its offsets changed. That leaves the weights alone, so they're
// eliminated just once, and each answer costs far less than a fit.
pub type Response { plan: read Plan, weights: List<F64>, totals: List<F64> }

// Takes the same links as `fit`.
pub fn Plan.response(self, links: [Link], is_used: [Bool]) -> Response {
  var equations = @equations(links, is_used)
  totals = @eliminate(edit equations)
  Response { plan: self, weights: equations.weights, totals }
}

// Returns how each node would move. Each change is a link that's in use, but with just the change
// for its offset.
pub fn Response.shifts(self, changes: [Link]) -> List<Vector> {
  Plan { steps, neighbors } = @plan
  var by_step = List.filled(steps.size, Vector.zero())
  for Link { from, to, offset, variance } in changes {
    if to != ground { by_step[steps[to]] += offset * (1.0 / variance) }
    if from != ground { by_step[steps[from]] -= offset * (1.0 / variance) }
  }

  // Each pull is passed on, and becomes the shift that it would cause if the neighbors stood still.
  for step, total in @totals {
    shift = by_step[step] * (1.0 / total)
    by_step[step] = shift
    for slot in neighbors.first_edge(step)..neighbors.first_edge(step + 1) {
      by_step[neighbors.targets[slot]] += shift * @weights[slot]
    }
  }

  for step, total in reverse @totals {
    var pull = Vector.zero()
    for slot in neighbors.first_edge(step)..neighbors.first_edge(step + 1) {
      pull += by_step[neighbors.targets[slot]] * @weights[slot]
    }

    by_step[step] += pull * (1.0 / total)
  }

  steps.map(step => by_step[step])
}
