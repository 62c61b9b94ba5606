// Finds where separate workings are close to each other.
//
// A *stretch* is a crew's tunnel between two markers, whoever measured it. A *working* is all the
// stretches of one crew that join up at their markers.
import graph
import ./gaps { Gap, Level, Outline }
import ./measurement { Marker, Measurement, Name }
import ./mine_map { Leg, MineMap }
import ./search { is_among, Shape, Tree }
import ./site { Site }

pub data Stretch { crew: Name, from: Marker, to: Marker }
pub Stretch is Ordered

pub spec fn Stretch.is_made_by(self, measured: Measurement) -> Bool {
  measured.is_tunnel_of(@crew)
    and @from == min(measured.from, measured.to)
    and @to == max(measured.from, measured.to)
}

fn stretches_made_by(measured: Measurement) -> List<Stretch> {
  claim every stretch: Stretch { result.has(stretch) == stretch.is_made_by(measured) }

  Measurement { from, to, .. } = measured
  measured.tunnel_owners().map(crew => Stretch { crew, from: min(from, to), to: max(from, to) })
}

// A measurement that was set aside counts too, since its tunnel is no less real.
pub spec fn Stretch.is_located_by(self, legs: [Leg]) -> Bool {
  any leg in legs {
    leg.status is not :unlocated and @is_made_by(leg.measurement)
  }
}

// Returns none if it's unlocated.
fn Stretch.outline(self, map: MineMap) -> Outline? {
  Outline.between(try try map.markers.get(@from), try try map.markers.get(@to))
}

// What two stretches rate, going by their places and margins on the map.
pub spec fn level_between(a: Stretch, b: Stretch, map: MineMap, site: Site) -> Level {
  first = a.outline(map) else return :far
  second = b.outline(map) else return :far
  if a < b { first.level(second, site) } else { second.level(first, site) }
}

// `first` and `second` are indexes of stretches, and `first` is the lower.
pub data Approach { first: Size, second: Size, gap: Gap }
pub data Approaches { stretches: List<Stretch>, found: List<Approach> }

// Whether one of `a` and `b` is this stretch, and the other is that crew's.
pub spec fn pairs(a: Stretch, b: Stretch, stretch: Stretch, crew: Name) -> Bool {
  (a == stretch and b.crew == crew) or (b == stretch and a.crew == crew)
}

// Whether an approach that's at least this urgent pairs the stretch with one of that crew's.
pub spec fn reports(
  found: [Approach],
  stretches: [Stretch],
  stretch: Stretch,
  crew: Name,
  level: Level,
) -> Bool {
  level is :far or any approach in found {
    approach.gap.level.is_as_urgent_as(level)
      and approach.first < stretches.size
      and approach.second < stretches.size
      and pairs(stretches[approach.first], stretches[approach.second], stretch, crew)
  }
}

// Pairs each stretch with the most urgent one that each crew has in another working, unless it's
// far. Listing all the close pairs would bury a crew in lines that say the same thing.
pub fn find(map: MineMap, site: Site) -> Approaches {
  // **Warnings.** No stretch that's in range of another crew's is missed.
  claim every a: Stretch {
    every b: Stretch {
      if a.crew != b.crew and a.is_located_by(map.legs) and b.is_located_by(map.legs) {
        reports(result.found, result.stretches, a, b.crew, level_between(a, b, map, site))
      }
    }
  }

  // And what's reported has the level that its own two stretches rate.
  claim every approach in result.found {
    result.stretches.get(approach.first) is some(a)
      and result.stretches.get(approach.second) is some(b)
      and approach.gap.level == level_between(a, b, map, site)
      and approach.gap.level is not :far
  }

  // No crew is given a stretch of a tunnel that isn't its own.
  claim every stretch in result.stretches { stretch.is_located_by(map.legs) }

  stretches = located_stretches(map)
  shapes = shapes_of(stretches, map)
  prove every i, a in stretches {
    every j, b in stretches {
      shapes[i].level(shapes[j], site) == level_between(a, b, map, site)
    }
  }

  found = pair_up(stretches, shapes, site)
  Approaches { stretches, found }
}

fn located_stretches(map: MineMap) -> List<Stretch> {
  claim every stretch: Stretch { result.has(stretch) == stretch.is_located_by(map.legs) }
  claim result.strictly_sorted((a, b) => a < b)

  var stretches = List<Stretch>()
  for done, leg in map.legs {
    invariant every it: Stretch { stretches.has(it) == it.is_located_by(map.legs[..done]) }

    if leg.status is not :unlocated { stretches.append(stretches_made_by(leg.measurement)) }
  }

  stretches.sort()
  stretches.dedup()
  stretches
}

// Each stretch has a shape, and no working spans two crews.
spec fn are_shapes_of(shapes: [Shape], stretches: [Stretch]) -> Bool {
  shapes.size == stretches.size and every index, shape in shapes {
    shape.index == index
      and shape.working < stretches.size
      and stretches[shape.working].crew == stretches[index].crew
  }
}

fn shapes_of(stretches: [Stretch], map: MineMap) -> List<Shape> {
  claim are_shapes_of(result, stretches)
  claim every index, shape in result {
    stretches[index].outline(map) is some(outline) and identical(shape.outline, outline)
  }

  workings = workings_of(stretches)
  List.filled_by(stretches.size, index => {
    outline = stretches[index].outline(map) else panic("the stretch is located")
    Shape { index, working: workings[index], outline }
  })
}

// Labels each stretch with the index of the first one in its working.
fn workings_of(stretches: [Stretch]) -> List<Size> {
  claim result.size == stretches.size
  claim every index, first in result {
    first < stretches.size and stretches[first].crew == stretches[index].crew
  }

  var workings = graph.UnionFind.new(), first_users = Map<(Name, Marker), Size>()
  for index, stretch in stretches {
    invariant keeps_crews_apart(workings, first_users, stretches)

    for marker in [stretch.from, stretch.to] {
      _ = workings.union(index, first_users.get_or_insert((stretch.crew, marker), index))
    }
  }

  workings.labels(stretches.size)
}

spec fn keeps_crews_apart(
  workings: graph.UnionFind,
  first_users: Map<(Name, Marker), Size>,
  stretches: [Stretch],
) -> Bool {
  (every key, user in first_users { user < stretches.size and stretches[user].crew == key.0 })
    and every index, stretch in stretches {
      first = workings.smallest_in_set(index)
      0 <= first < stretches.size and stretches[first].crew == stretch.crew
    }
}

// ## Pairing

// The tree has just the shapes of that crew's stretches.
spec fn is_tree_of(tree: Tree, crew: Name, stretches: [Stretch], shapes: [Shape]) -> Bool {
  every shape: Shape {
    tree.has(shape) == (is_among(shape, shapes) and stretches.get(shape.index)?.crew == crew)
  }
}

fn trees_by_crew(stretches: [Stretch], shapes: [Shape]) -> List<(Name, Tree)> {
  proved require are_shapes_of(shapes, stretches)
  claim every (crew, tree) in result { is_tree_of(tree, crew, stretches, shapes) }
  claim every stretch in stretches {
    any (crew, _) in result { crew == stretch.crew }
  }

  var crews = stretches.map(stretch => copy stretch.crew)
  crews.dedup()
  crews.map(crew => (copy crew, Tree(shapes.filter(shape => stretches[shape.index].crew == crew))))
}

spec fn are_real(found: [Approach], shapes: [Shape], site: Site) -> Bool {
  every approach in found {
    approach.first < shapes.size
      and approach.second < shapes.size
      and approach.gap.level == shapes[approach.first].level(shapes[approach.second], site)
      and approach.gap.level is not :far
  }
}

// Collects approaches, and has each pair of stretches once.
type Pairing { found: List<Approach> = [], paired: Set<(Int, Int)> = Set() }
  claim every pair in @paired {
    any it in @found { it.first == pair.0 and it.second == pair.1 }
  }

fn Pairing.add(edit self, own: Size, other: Size, shapes: [Shape], site: Site) {
  claim (old @found).is_prefix_of(@found)
  claim any it in @found { it.first == min(own, other) and it.second == max(own, other) }
  claim if are_real(old @found, shapes, site)
      and own < shapes.size
      and other < shapes.size
      and shapes[min(own, other)].level(shapes[max(own, other)], site) is not :far {
    are_real(@found, shapes, site)
  }

  (first, second) = (min(own, other), max(own, other))
  if @paired.add((first, second)) {
    @found.push(Approach { first, second, gap: shapes[first].gap(shapes[second], site) })
  }
}

// All that the stretch at `own` rates with any stretch of that crew is reported.
spec fn is_settled(
  found: [Approach],
  own: Int,
  crew: Name,
  stretches: [Stretch],
  shapes: [Shape],
  site: Site,
) -> Bool {
  0 <= own < stretches.size and shapes.size == stretches.size and every index, other in stretches {
    if other.crew == crew and stretches[own].crew != crew {
      reports(found, stretches, stretches[own], crew, shapes[own].level(shapes[index], site))
    }
  }
}

fn pair_up(stretches: [Stretch], shapes: [Shape], site: Site) -> List<Approach> {
  proved require are_shapes_of(shapes, stretches)
  claim are_real(result, shapes, site)
  claim every own in 0..stretches.size {
    every other in stretches { is_settled(result, own, other.crew, stretches, shapes, site) }
  }

  trees = trees_by_crew(stretches, shapes)
  var pairing = Pairing {}
  for own, shape in shapes {
    // Each earlier stretch is settled with every crew, and stays so, since pairs are only added.
    invariant every earlier in 0..own {
      every (crew, _) in trees {
        is_settled(pairing.found, earlier, crew, stretches, shapes, site)
      }
    }

    spec before = pairing.found
    for done, (_, tree) in trees {
      invariant are_real(pairing.found, shapes, site) and before.is_prefix_of(pairing.found)
      invariant every (crew, _) in trees[..done] {
        is_settled(pairing.found, own, crew, stretches, shapes, site)
      }

      if tree.most_urgent(shape, site) is some(other) { pairing.add(own, other, shapes, site) }
    }
  }

  pairing.found
}
