// Finds the most urgent of one crew's stretches, without measuring the gap to each.
import ./bounds { Bounds }
import ./gaps { Gap, gap_between, Level, Outline, Rank }
import ./measurement { Metres }
import ./site { Site }

// Where the stretch with this index lies.
pub data Shape { index: Size, working: Size, outline: Outline }

pub spec fn Shape.level(self, other: Shape, site: Site) -> Level {
  if @index < other.index {
    @outline.level(other.outline, site)
  } else {
    other.outline.level(@outline, site)
  }
}

// The two are always taken in the same order, so that rounding can't give them different answers.
pub fn Shape.gap(self, other: Shape, site: Site) -> Gap {
  claim result.level == @level(other, site)
  claim result.mapped >= 0 and result.least >= 0

  if @index < other.index {
    @outline.gap(other.outline, site)
  } else {
    other.outline.gap(@outline, site)
  }
}

// A tie goes to the lower index, so that a warning doesn't hop between two stretches as the tree
// around them changes.
data Match { rank: Rank, index: Size }
Match is Ordered

// Only a gap that isn't far is better than this.
const no_match = Match { rank: Gap { level: :far, mapped: 0, least: 0 }.rank(), index: 0 }

// ## Summaries

// Sums up some shapes. `working` is none if they're in several.
data Summary { bounds: Bounds, widest_margin: Metres, lowest_index: Size, working: Size? }

spec fn Summary.covers(self, shape: Shape) -> Bool {
  @bounds.contains(shape.outline.bounds)
    and @widest_margin >= shape.outline.margin
    and (@working is none or @working == shape.working)
}

fn Summary.of(shapes: [Shape]) -> Summary {
  claim every shape in shapes { result.covers(shape) }

  first = shapes[0]
  var summary = Summary {
    bounds: first.outline.bounds,
    widest_margin: first.outline.margin,
    lowest_index: first.index,
    working: first.working,
  }

  for shape in shapes {
    summary.bounds = summary.bounds.union(shape.outline.bounds)
    summary.widest_margin = max(summary.widest_margin, shape.outline.margin)
    summary.lowest_index = min(summary.lowest_index, shape.index)
    if summary.working != shape.working { summary.working = none }
  }

  summary
}

// None of the shapes matches better than this.
fn Summary.best_case(self, query: Shape, site: Site) -> Match {
  claim every shape: Shape {
    if @covers(shape) { result.rank.0 <= Int(query.level(shape, site)) }
  } by {
    bounds.larger_is_no_further(@bounds, shape.outline.bounds, query.outline.bounds)
    bounds.distance_is_mutual(shape.outline.bounds, query.outline.bounds)
  }

  distance = @bounds.distance(query.outline.bounds)
  Match {
    rank: gap_between(distance, query.outline.margin, @widest_margin, site).rank(),
    index: @lowest_index,
  }
}

// ## The tree

pub type Tree { summary: Summary, below: Below }
  claim every shape: Shape {
    if @below.has(shape) { @summary.covers(shape) }
  }

type Below = shape(Frozen<Shape>) | halves(Tree, Tree)

spec fn Below.has(self, shape: Shape) -> Bool {
  match self {
    :shape(only) => identical(only.value, shape)
    :halves(left, right) => left.below.has(shape) or right.below.has(shape)
  }
}

pub spec fn Tree.has(self, shape: Shape) -> Bool { @below.has(shape) }

pub spec fn is_among(shape: Shape, shapes: [Shape]) -> Bool {
  any other in shapes { identical(other, shape) }
}

pub fn Tree.new(take shapes: List<Shape>) -> Tree {
  claim every shape: Shape { result.has(shape) == is_among(shape, old shapes) }

  summary = Summary.of(shapes)
  if shapes.size == 1 { return Tree { summary, below: :shape(Frozen.of(shapes[0])) } }

  (left, right) = split(shapes, summary.bounds)

  // allow(may-not-terminate): each call has half as many shapes.
  Tree { summary, below: :halves(Tree(left), Tree(right)) }
}

fn split(take shapes: List<Shape>, around: Bounds) -> (List<Shape>, List<Shape>) {
  claim every shape: Shape {
    is_among(shape, old shapes) == (is_among(shape, result.0) or is_among(shape, result.1))
  }

  axis = around.widths().dominant_axis()
  shapes.sort_by(it => (it.outline.segment.start + it.outline.segment.end).component(axis))
  right = shapes.split_off(shapes.size / 2)
  (shapes, right)
}

// Returns the index of the best match in another working, or none if those are all far.
pub fn Tree.most_urgent(self, query: Shape, site: Site) -> Size? {
  claim if result is some(index) {
    any found: Shape {
      @has(found)
        and found.index == index
        and query.level(found, site) is not :far
        and @has_none_above(Int(query.level(found, site)), query, site)
    }
  } else {
    @has_none_above(Int(Level.far), query, site)
  }

  var best = no_match
  @search(query, site, edit best)
  if best == no_match { none } else { best.index }
}

// No shape in another working has a more urgent level than this.
pub spec fn Tree.has_none_above(self, level: Int, query: Shape, site: Site) -> Bool {
  every shape: Shape {
    if @has(shape) and shape.working != query.working { level <= Int(query.level(shape, site)) }
  }
}

fn Tree.search(self, query: Shape, site: Site, edit best: Match) {
  claim @has_none_above(best.rank.0, query, site)
  claim best <= old best
  claim best == old best or any found: Shape {
    @has(found)
      and found.index == best.index
      and Int(query.level(found, site)) == best.rank.0
      and best.rank.1 >= 0
      and best.rank.2 >= 0
  }

  if @summary.working == query.working { return }
  match @below {
    :shape(shape) =>
      best = min(best, Match { rank: query.gap(shape, site).rank(), index: shape.index })
    :halves(left, right) => {
      (on_left, on_right) =
        (left.summary.best_case(query, site), right.summary.best_case(query, site))
      if on_left <= on_right {
        if on_left < best { left.search(query, site, edit best) }
        if on_right < best { right.search(query, site, edit best) }
      } else {
        if on_right < best { right.search(query, site, edit best) }
        if on_left < best { left.search(query, site, edit best) }
      }
    }
  }
}
