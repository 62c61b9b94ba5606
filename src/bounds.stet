// Boxes around stretches. They're in whole centimetres, so that no rounding can make a search skip
// a box that has something close in it.
import vectors
import ./geometry { Vector }
import ./measurement { Metres }
import ./mine_map { Place }

// Along any axis, boxes count as no more centimetres apart than this, so that squares fit in an
// Int.
const max_gap = 1_000_000_000

// No marker is nearly this far out, and the difference of two such numbers fits in an Int.
const max_coordinate = 1 << 60
type Centimetres = Int where -max_coordinate <= it <= max_coordinate

data Interval { low: Centimetres, high: Centimetres }

fn Interval.around(a: Metres, b: Metres) -> Interval {
  Interval {
    low: min(a, b).units.clamp(-max_coordinate, max_coordinate),
    high: max(a, b).units.clamp(-max_coordinate, max_coordinate),
  }
}

fn Interval.union(self, other: Interval) -> Interval {
  Interval { low: min(@low, other.low), high: max(@high, other.high) }
}

fn Interval.width(self) -> F64 { F64(@high - @low) }

spec fn Interval.contains(self, other: Interval) -> Bool {
  @low <= other.low and other.high <= @high
}

fn Interval.squared_gap(self, other: Interval) -> Int {
  claim 0 <= result <= max_gap * max_gap

  gap = max(@low - other.high, other.low - @high).clamp(0, max_gap)
  gap * gap
}

// Its sides are parallel to the axes.
pub type Bounds { east: Interval, north: Interval, up: Interval }

pub fn Bounds.around(a: Place, b: Place) -> Bounds {
  Bounds {
    east: Interval.around(a.east, b.east),
    north: Interval.around(a.north, b.north),
    up: Interval.around(a.up, b.up),
  }
}

pub fn Bounds.widths(self) -> Vector { vectors.vec3(@east.width(), @north.width(), @up.width()) }

pub spec fn Bounds.contains(self, other: Bounds) -> Bool {
  @east.contains(other.east) and @north.contains(other.north) and @up.contains(other.up)
}

pub fn Bounds.union(self, other: Bounds) -> Bounds {
  Bounds {
    east: @east.union(other.east),
    north: @north.union(other.north),
    up: @up.union(other.up),
  }
}

// To the nearest centimetre, nothing in one box is closer than this to anything in the other.
pub inline fn Bounds.distance(self, other: Bounds) -> Metres {
  Metres.units(rounded_root(@squared_distance(other)))
}

pub proof fn distance_is_mutual(a: Bounds, b: Bounds) { claim a.distance(b) == b.distance(a) }

pub proof fn larger_is_no_further(outer: Bounds, inner: Bounds, other: Bounds) {
  require outer.contains(inner)
  claim outer.distance(other) <= inner.distance(other)

  prove outer.east.squared_gap(other.east) <= inner.east.squared_gap(other.east)
  prove outer.north.squared_gap(other.north) <= inner.north.squared_gap(other.north)
  prove outer.up.squared_gap(other.up) <= inner.up.squared_gap(other.up)
}

fn Bounds.squared_distance(self, other: Bounds) -> Int {
  @east.squared_gap(other.east) + @north.squared_gap(other.north) + @up.squared_gap(other.up)
}

fn rounded_root(square: Int) -> Int {
  if square == 0 { return 0 }  // Boxes often overlap, and a root is slow.
  root = square.isqrt()
  if square - root * root > root { root + 1 } else { root }
}
