// So few values make many segments parallel, crossing or just a point.
type Small = Int where -3 <= it <= 3

fn segment(ends: [Small; 6]) -> Segment {
  Segment {
    start: vectors.vec3(F64(ends[0]), F64(ends[1]), F64(ends[2])),
    end: vectors.vec3(F64(ends[3]), F64(ends[4]), F64(ends[5])),
  }
}

// One passes over the other, far from all four ends.
expect segment([-3, 0, 0, 3, 0, 0]).distance(segment([0, -3, 1, 0, 3, 1])) == 1.0

fn Segment.points(self) -> List<Vector> {
  List.filled_by(101, i => @start.mix(@end, F64(i) / 100.0))
}

test "a distance matches a search of points along both segments" (a: [Small; 6], b: [Small; 6]) {
  (first, second) = (segment(a), segment(b))
  var nearest = F64.infinity()
  others = second.points()
  for point in first.points() {
    for other in others { nearest = min(nearest, (point - other).length()) }
  }

  // No point of a segment is more than 0.052 from one of those.
  expect nearest - 0.104 <= first.distance(second) <= nearest + 1e-9
}
