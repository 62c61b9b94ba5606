// Limits on what's stored, which keep the time and memory for drawing a map within bounds. Each
// crew has a share, so that one faulty handheld can't use up the whole mine's.
import graph
import ./measurement { Marker, Measurement }

// The time that a fit takes can grow with the cube of the number of loops, so those are limited
// too.
pub data Usage { measurements: Size, loops: Size }

pub const max_measurements_per_crew = 10_000
const max_per_crew = Usage { measurements: max_measurements_per_crew, loops: 1_000 }
const max_for_mine = Usage { measurements: 50_000, loops: 5_000 }
const max_crews = 50

pub const max_checks_per_crew = 8

// Takes the usage of each crew that has any measurements.
pub fn allows(crews: [Usage]) -> Bool {
  total = Usage { measurements: crews.sum(it => it.measurements), loops: crews.sum(it => it.loops) }
  crews.size <= max_crews and crews.all(it => it.fits(max_per_crew)) and total.fits(max_for_mine)
}

fn Usage.fits(self, limit: Usage) -> Bool {
  @measurements <= limit.measurements and @loops <= limit.loops
}

// Takes one crew's measurements. All the markers that aren't its own count as joined already, so
// that its usage doesn't depend on what other crews do. Measuring a stretch again isn't a loop.
pub fn usage_of(measurements: [Measurement]) -> Usage {
  var stretches = Set<(Marker, Marker)>(), own_markers = Map<Marker, Size>()
  var parts = graph.UnionFind.new(), loops: Size = 0
  for Measurement { crew, from, to, .. } in measurements {
    if not stretches.add((min(from, to), max(from, to))) { continue }
    var nodes: [Size; 2] = [0, 0]
    for end, marker in [from, to] {
      if measurement.owner(marker) == crew {
        nodes[end] = own_markers.get_or_insert(marker, own_markers.size + 1)
      }
    }

    if not parts.union(nodes[0], nodes[1]) { loops += 1 }
  }

  Usage { measurements: measurements.size, loops }
}
