// Distances between straight segments.
import vectors { Vec3 }

pub type Vector = Vec3<F64>

pub data Segment { start: Vector, end: Vector }

// The nearest points are at an end of one segment, or else where their two lines pass closest.
pub fn Segment.distance(self, other: Segment) -> F64 {
  nearest = min(
    min(@distance_to_point(other.start), @distance_to_point(other.end)),
    min(other.distance_to_point(@start), other.distance_to_point(@end)),
  )

  (along, other_along) = (@end - @start, other.end - other.start)
  normal = along.cross(other_along)
  if normal.length_squared() == 0.0 { return nearest }  // They're parallel.
  share = (other.start - @start).cross(other_along).dot(normal) / normal.length_squared()
  min(nearest, other.distance_to_point(@start + along * share.clamp(0.0, 1.0)))
}

fn Segment.distance_to_point(self, point: Vector) -> F64 {
  (along, toward) = (@end - @start, point - @start)
  if along.length_squared() == 0.0 { return toward.length() }
  share = toward.dot(along) / along.length_squared()
  (toward - along * share.clamp(0.0, 1.0)).length()
}
