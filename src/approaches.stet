// Finds where separate workings are close to each other.
//
// A *stretch* is the tunnel between two markers that a crew has measured. A *working* is all the
// stretches of one crew that join up at their markers.
import graph
import ./gaps { Gap, Level, Outline }
import ./measurement { Marker, Name }
import ./mine_map { MineMap }
import ./search { Shape, Tree }
import ./site { Site }

pub data Stretch { crew: Name, from: Marker, to: Marker }
pub Stretch is Ordered

// `first` and `second` are indexes of stretches, and `first` is the lower.
pub data Approach { first: Size, second: Size, gap: Gap }
pub data Approaches { stretches: List<Stretch>, found: List<Approach> }

// Pairs each stretch with the most urgent one that each crew has in another working, unless it's
// far. Listing all the close pairs would bury a crew in lines that say the same thing.
pub fn find(map: MineMap, site: Site) -> Approaches {
  stretches = located_stretches(map)
  shapes = shapes_of(stretches, map)
  trees = shapes.chunks_by(shape => stretches[shape.index].crew[..]).map(crews => Tree(crews))

  var found = List<Approach>(), paired = Set<(Int, Int)>()
  for shape in shapes {
    for tree in trees {
      other = tree.most_urgent(shape, site) else continue
      (first, second) = (min(shape.index, other), max(shape.index, other))
      if paired.add((first, second)) {
        found.push(Approach { first, second, gap: shape.gap(shapes[other], site) })
      }
    }
  }

  Approaches { stretches, found }
}

// A measurement that was set aside counts too, since its tunnel is no less real.
fn located_stretches(map: MineMap) -> List<Stretch> {
  var stretches = map.legs.filter_map(leg => {
    if leg.status is :unlocated { return none }
    measured = leg.measurement
    Stretch {
      crew: measured.crew,
      from: min(measured.from, measured.to),
      to: max(measured.from, measured.to),
    }
  })

  stretches.sort()
  stretches.dedup()
  stretches
}

fn shapes_of(stretches: [Stretch], map: MineMap) -> List<Shape> {
  var workings = graph.UnionFind.new(), first_users = Map<(Name, Marker), Size>()
  for index, stretch in stretches {
    for marker in [stretch.from, stretch.to] {
      _ = workings.union(index, first_users.get_or_insert((stretch.crew, marker), index))
    }
  }

  labels = workings.labels(stretches.size)
  List.filled_by(stretches.size, index => {
    from = map.markers[stretches[index].from] else panic("the stretch is located")
    to = map.markers[stretches[index].to] else panic("the stretch is located")
    Shape { index, working: labels[index], outline: Outline.between(from, to) }
  })
}
