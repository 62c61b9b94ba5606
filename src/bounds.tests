import ./geometry { Segment }
import ./measurement { to_metres }

// So few values make many boxes flat, touching or just a point.
type Small = Int where -3 <= it <= 3

fn place(point: [Small; 3], step: Metres) -> Place {
  Place { east: step * point[0], north: step * point[1], up: step * point[2], margin: 0 }
}

test "two boxes are no further apart than the segments in them" (points: [[Small; 3]; 4]) {
  steps: [Metres; 3] = [0.01, 1, 3_000_000]
  for step in steps {
    ends = points.map(point => place(point, step))
    first = Segment { start: ends[0].position(), end: ends[1].position() }
    second = Segment { start: ends[2].position(), end: ends[3].position() }
    expect Bounds.around(ends[0], ends[1]).distance(Bounds.around(ends[2], ends[3]))
      <= to_metres(first.distance(second))
  }
}

test "the boxes around two points are as far apart as they are" (a: [Small; 3], b: [Small; 3]) {
  (first, second) = (place(a, 1), place(b, 1))
  expect Bounds.around(first, first).distance(Bounds.around(second, second))
    == to_metres((first.position() - second.position()).length())
}
