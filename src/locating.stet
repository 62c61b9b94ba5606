// Finds the markers that measurements connect to an entrance, and numbers them for the fit.
import graph
import ./least_squares { ground }
import ./measurement { Measurement, Name }
import ./site { Entrance }

// An island is some markers that include no entrance, and that no measurement leads away from.
pub spec fn is_island(
  island: Set<Text>,
  entrances: Map<Name, Entrance>,
  measurements: [Measurement],
) -> Bool {
  (every name, _ in entrances { not island.has(name) })
    and (every measured in measurements { island.has(measured.from) == island.has(measured.to) })
}

// The node of each marker that's connected to an entrance. Every entrance is the ground, and its
// position goes into the offsets of its links. So no fit can move one.
pub data Nodes { numbers: Map<Text, Size>, count: Size }

pub fn number_located_markers(
  entrances: Map<Name, Entrance>,
  measurements: [Measurement],
) -> Nodes {
  claim every name, _ in entrances { result.numbers.has(name) }
  claim every measured in measurements {
    result.numbers.has(measured.from) == result.numbers.has(measured.to)
  }

  claim every island: Set<Text> {
    if is_island(island, entrances, measurements) {
      every marker, _ in result.numbers { not island.has(marker) }
    }
  }

  var joins = Joins()
  for name, _ in entrances {
    invariant every island: Set<Text> {
      if is_island(island, entrances, measurements) { joins.keeps_apart(island) }
    }

    joins.add_entrance(name)
  }

  for done, measured in measurements {
    invariant every name, _ in entrances { joins.is_located(name) }
    invariant every earlier in measurements[..done] { joins.are_joined(earlier.from, earlier.to) }
    invariant every island: Set<Text> {
      if is_island(island, entrances, measurements) { joins.keeps_apart(island) }
    }

    joins.join(measured.from, measured.to)
  }

  joins.nodes()
}

// Which markers are joined. `seen` says whether each is an entrance. In `parts`, the ground is 0,
// and a marker is one more than its position in `seen`.
type Joins { parts: graph.UnionFind, seen: Map<Text, Bool> }

spec fn Joins.part_of(self, marker: Text) -> Int? {
  @parts.smallest_in_set((try @seen.position(marker)) + 1)
}

spec fn Joins.is_located(self, marker: Text) -> Bool { @part_of(marker) == 0 }

spec fn Joins.are_joined(self, a: Text, b: Text) -> Bool {
  @seen.has(a) and @part_of(a) == @part_of(b)
}

spec fn is_on(island: Set<Text>, seen: Map<Text, Bool>, number: Int) -> Bool {
  1 <= number <= seen.size and island.has(seen.key_at(number - 1))
}

// Nothing on the island is joined to anything off it, and no unused number is joined at all.
spec fn Joins.keeps_apart(self, island: Set<Text>) -> Bool {
  every number: Int {
    part = @parts.smallest_in_set(number)
    if 0 <= number <= @seen.size {
      0 <= part <= number and is_on(island, @seen, part) == is_on(island, @seen, number)
    } else {
      part == number
    }
  }
}

fn Joins.new() -> Joins {
  claim every island: Set<Text> { result.keeps_apart(island) }

  Joins { parts: graph.UnionFind.new(), seen: Map() }
}

fn Joins.number(edit self, marker: Text, is_entrance: Bool) -> Size {
  claim @seen.position(marker) == result - 1
  claim every other: Text {
    if (old self).seen.has(other) { @seen.position(other) == (old self).seen.position(other) }
  }

  claim identical(@parts, old @parts)
  claim every island: Set<Text> {
    if (old self).keeps_apart(island) { @keeps_apart(island) }
  }

  @seen.position_or_insert(marker, is_entrance) + 1
}

fn Joins.add_entrance(edit self, name: Text) {
  claim @is_located(name)
  claim every other: Text {
    if (old self).is_located(other) { @is_located(other) }
  }

  claim every island: Set<Text> {
    if (old self).keeps_apart(island) and not island.has(name) { @keeps_apart(island) }
  }

  number = @number(name, true)
  _ = @parts.union(0, number)
}

fn Joins.join(edit self, from: Text, to: Text) {
  claim @are_joined(from, to)
  claim every other: Text {
    if (old self).is_located(other) { @is_located(other) }
  }

  claim every a: Text {
    every b: Text {
      if (old self).are_joined(a, b) { @are_joined(a, b) }
    }
  }

  claim every island: Set<Text> {
    if (old self).keeps_apart(island) and island.has(from) == island.has(to) {
      @keeps_apart(island)
    }
  }

  (first, second) = (@number(from, false), @number(to, false))
  _ = @parts.union(first, second)
}

fn Joins.nodes(self) -> Nodes {
  claim every marker: Text { result.numbers.has(marker) == @is_located(marker) }

  parts = @parts.labels(@seen.size + 1)
  var nodes = Nodes { numbers: Map(), count: 1 }
  for index in 0..@seen.size {
    invariant every marker: Text {
      nodes.numbers.has(marker)
        == (@is_located(marker) and @seen.position(marker) is some(at) and at < index)
    }

    if parts[index + 1] != 0 { continue }
    if @seen.value_at(index) {
      nodes.numbers[@seen.key_at(index)] = ground
    } else {
      nodes.numbers[@seen.key_at(index)] = nodes.count
      nodes.count += 1
    }
  }

  nodes
}
