// Finds where separate workings are close to each other.
//
// A *stretch* is the tunnel between two markers that a crew has measured. A *working* is all the
// stretches of one crew that join up at their markers.
import graph
import ./bounds { Bounds }
import ./geometry { Segment }
import ./measurement { Marker, Metres, Name }
import ./mine_map { MineMap, to_metres }
import ./site { Site }

pub data Stretch { crew: Name, from: Marker, to: Marker }
pub Stretch is Ordered

pub type Level = warning | nearby | far

// `mapped` is the distance on the map, and `least` is how small the real one may be.
pub data Gap { level: Level, mapped: Metres, least: Metres }

// The most urgent gap has the lowest rank. `mapped` counts before `least`, or a distant stretch
// with a huge margin would hide one that's known to be close.
pub type Rank = (Int, Metres, Metres)
pub fn Gap.rank(self) -> Rank { (Int(@level), @mapped, @least) }

// `first` and `second` are indexes of stretches, and `first` is the lower.
pub data Approach { first: Size, second: Size, gap: Gap }
pub data Approaches { stretches: List<Stretch>, found: List<Approach> }

fn gap_between(mapped: Metres, margin: Metres, other_margin: Metres, site: Site) -> Gap {
  // **Warnings.** If the margins let the real distance be within range, that's never played down.
  claim every real: Metres {
    if real >= 0 and real + margin + other_margin >= mapped {
      result.least <= real
        and (real > site.warning_distance or result.level is :warning)
        and (real > site.nearby_distance or result.level is not :far)
    }
  }

  // And there's no warning unless they do.
  claim if result.level is :warning { mapped <= site.warning_distance + margin + other_margin }

  least = max(mapped - margin - other_margin, 0)
  level: Level = if least <= site.warning_distance {
    :warning
  } else if least <= site.nearby_distance {
    :nearby
  } else {
    :far
  }

  Gap { level, mapped, least }
}

// Pairs each stretch with the most urgent one that each crew has in another working, unless it's
// far. Listing all the close pairs would bury a crew in lines that say the same thing.
pub fn find(map: MineMap, site: Site) -> Approaches {
  stretches = located_stretches(map)
  shapes = shapes_of(stretches, map)
  trees = shapes.chunks_by(shape => stretches[shape.index].crew[..]).map(crews => Tree(crews))

  var found = List<Approach>(), paired = Set<(Int, Int)>()
  for shape in shapes {
    for tree in trees {
      var best = no_match
      tree.search(tree.root(), shape, site, edit best)
      if best == no_match { continue }
      (first, second) = (min(shape.index, best.index), max(shape.index, best.index))
      if paired.add((first, second)) {
        found.push(Approach { first, second, gap: shape.gap(shapes[best.index], site) })
      }
    }
  }

  Approaches { stretches, found }
}

// A measurement that was set aside counts too, since its tunnel is no less real.
fn located_stretches(map: MineMap) -> List<Stretch> {
  var stretches = map.legs.filter_map(leg => {
    if leg.status is :unlocated { return none }
    measured = leg.measurement
    Stretch {
      crew: measured.crew,
      from: min(measured.from, measured.to),
      to: max(measured.from, measured.to),
    }
  })

  stretches.sort()
  stretches.dedup()
  stretches
}

// Where the stretch with this index lies.
data Shape { index: Size, working: Size, segment: Segment, bounds: Bounds, margin: Metres }

fn shapes_of(stretches: [Stretch], map: MineMap) -> List<Shape> {
  var workings = graph.UnionFind.new(), first_users = Map<(Name, Marker), Size>()
  for index, stretch in stretches {
    for marker in [stretch.from, stretch.to] {
      _ = workings.union(index, first_users.get_or_insert((stretch.crew, marker), index))
    }
  }

  labels = workings.labels(stretches.size)
  List.filled_by(stretches.size, index => {
    from = map.markers[stretches[index].from] else panic("the stretch is located")
    to = map.markers[stretches[index].to] else panic("the stretch is located")
    segment = Segment { start: from.position(), end: to.position() }
    Shape {
      index,
      working: labels[index],
      segment,
      bounds: Bounds.around(from, to),
      margin: max(from.margin, to.margin),
    }
  })
}

// The two are always taken in the same order, so that rounding can't give them different answers.
fn Shape.gap(self, other: Shape, site: Site) -> Gap {
  distance = if @index < other.index {
    @segment.distance(other.segment)
  } else {
    other.segment.distance(@segment)
  }

  // Segments are never closer than their boxes. The search relies on that, whatever the rounding.
  mapped = max(to_metres(distance), @bounds.distance(other.bounds))
  gap_between(mapped, @margin, other.margin, site)
}

// ## Searching one crew's stretches

// A tie goes to the lower index, so that a warning doesn't hop between two stretches as the tree
// around them changes.
data Match { rank: Rank, index: Size }
Match is Ordered

// Only a gap that isn't far is better than this.
const no_match = Match { rank: Gap { level: :far, mapped: 0, least: 0 }.rank(), index: 0 }

// Sums up the shapes below it. `working` is none if they're in several.
data Node {
  bounds: Bounds,
  widest_margin: Metres,
  lowest_index: Size,
  working: Size?,
  below: Below,
}

type Below = shape(Size) | halves(Size, Size)

type Tree { shapes: List<Shape>, nodes: List<Node> = [] }

fn Tree.new(shapes: [Shape]) -> Tree {
  var tree = Tree { shapes: copy shapes }
  _ = tree.add_nodes(0, shapes.size)
  tree
}

fn Tree.root(self) -> read Node { @nodes[@nodes.size - 1] }

// Returns the index of the node that covers these shapes, which is added last.
fn Tree.add_nodes(edit self, start: Size, end: Size) -> Size {
  first = copy @shapes[start]
  var node = Node {
    bounds: first.bounds,
    widest_margin: first.margin,
    lowest_index: first.index,
    working: first.working,
    below: :shape(start),
  }

  for shape in @shapes[start + 1..end] {
    node.bounds = node.bounds.union(shape.bounds)
    node.widest_margin = max(node.widest_margin, shape.margin)
    node.lowest_index = min(node.lowest_index, shape.index)
    if shape.working != first.working { node.working = none }
  }

  if end - start > 1 {
    axis = node.bounds.widths().dominant_axis()
    @shapes[start..end].sort_by(shape => (shape.segment.start + shape.segment.end).component(axis))
    middle = start + (end - start) / 2

    // allow(may-not-terminate): each call has half as many shapes.
    node.below = :halves(@add_nodes(start, middle), @add_nodes(middle, end))
  }

  @nodes.push(node)
  @nodes.size - 1
}

// No shape below the node matches better than this.
fn Node.best_case(self, query: Shape, site: Site) -> Match {
  distance = @bounds.distance(query.bounds)
  Match {
    rank: gap_between(distance, query.margin, @widest_margin, site).rank(),
    index: @lowest_index,
  }
}

fn Tree.search(self, node: Node, query: Shape, site: Site, edit best: Match) {
  if node.working == query.working { return }
  match node.below {
    :shape(at) => best =
      min(best, Match { rank: query.gap(@shapes[at], site).rank(), index: @shapes[at].index })
    :halves(left, right) => {
      var halves = [
        (@nodes[left].best_case(query, site), left),
        (@nodes[right].best_case(query, site), right),
      ]
      if halves[1] < halves[0] { halves.swap(0, 1) }
      for (best_case, half) in halves {
        // allow(may-not-terminate): each call goes one level down a balanced tree.
        if best_case < best { @search(@nodes[half], query, site, edit best) }
      }
    }
  }
}
