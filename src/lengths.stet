// Compares the lengths that a leg's readings give.
//
// The fit allows as much error along a leg as across it, so on a long one it takes a tape that's
// misread by metres for ordinary error. But no compass or slope gauge can change a length.
import ./bundles { Bundle }
import ./least_squares { Fit }
import ./measurement { Measurement, Metres }

const max_difference: Metres = 0.50

// Whether no two readings of a leg that are in use differ by too much.
pub spec fn agree(measurements: [Measurement], fit: Fit) -> Bool {
  every i, a in measurements {
    every j, b in measurements {
      if fit.is_used[i] and fit.is_used[j] and a.has_same_ends(b) {
        a.length <= b.length + max_difference
      }
    }
  }
}

// Whether two of its readings that are in use differ by too much.
pub fn clash(bundle: Bundle, measurements: [Measurement], fit: Fit) -> Bool {
  claim result or every a in bundle.members {
    every b in bundle.members {
      if fit.is_used[a.index] and fit.is_used[b.index] {
        measurements[a.index].length <= measurements[b.index].length + max_difference
      }
    }
  }

  in_use =
    bundle.members.filter(it => fit.is_used[it.index]).map(it => measurements[it.index].length)
  in_use.min() is some(shortest) and in_use.any(length => length > shortest + max_difference)
}

// The largest groups of its readings in use that don't clash, from the longest to the shortest. A
// group has indexes of `measurements`.
pub fn commonest(bundle: Bundle, measurements: [Measurement], fit: Fit) -> List<List<Size>> {
  in_use = bundle.members
    .map(it => it.index)
    .filter(it => fit.is_used[it])
    .sorted_by(it => -measurements[it].length)

  var groups = List<List<Size>>()
  for start, longest in in_use {
    least = measurements[longest].length - max_difference
    end = in_use.partition_point(it => measurements[it].length >= least)
    most = groups.first()?.size else 0
    if end - start > most { groups.clear() }
    if end - start >= most { groups.push(copy in_use[start..end]) }
  }

  groups
}
