// Chooses among the lengths that a leg's readings give, where they clash.
//
// The fit allows as much error along a leg as across it, so on a long one it takes a tape that's
// misread by metres for ordinary error. But no compass or slope gauge can change a length.
//
// That takes two stages. `keep_commonest` comes before any reading is blamed for a loop, since
// scores favor the shortest readings, which have the most weight. `keep_one` comes after, so that
// it only decides what the loops couldn't.
import ./bundles { are_whole, Bundle }
import ./least_squares { Fit, Link }
import ./measurement { Measurement, Metres }
import ./scoring { largest_hidden_error, min_score_gap, score_of }

const max_difference: Metres = 0.50

// Whether no two readings of a leg that are in use differ by too much.
pub spec fn agree(measurements: [Measurement], fit: Fit) -> Bool {
  every i, a in measurements {
    every j, b in measurements {
      if fit.is_used.get(i) == true and fit.is_used.get(j) == true and a.has_same_ends(b) {
        a.length <= b.length + max_difference
      }
    }
  }
}

// Where the loops are too rough to choose among a leg's lengths, the commonest stay, even if
// several are equally common. Returns which links are then in use, or none if that's unchanged.
pub fn keep_commonest(
  bundles: [Bundle],
  links: [Link],
  measurements: [Measurement],
  fit: Fit,
) -> List<Bool>? {
  var is_used = copy fit.is_used
  for bundle in bundles {
    if not clash(bundle, measurements, fit) { continue }
    hidden = largest_hidden_error(bundle.average(links, fit) else panic("two are in use"))
    if bundle.members.all(it => fit.miss(links[it.index]) <= hidden) {
      keep_just(commonest(bundle, measurements, fit).join([]), bundle, edit is_used)
    }
  }

  if is_used == fit.is_used { none } else { is_used }
}

// Leaves each leg with one of its commonest lengths, which is the one that fits the loops best.
// Failing that, it's the one whose readings name no other crew's marker, and then the longest.
// Returns which links are then in use, or none if no lengths clash.
pub fn keep_one(
  bundles: [Bundle],
  links: [Link],
  measurements: [Measurement],
  fit: Fit,
) -> List<Bool>? {
  claim if result is none and are_whole(bundles, measurements) { agree(measurements, fit) }

  clashing = bundles.filter(bundle => clash(bundle, measurements, fit))
  if clashing.is_empty() { return none }

  link_scores = List.filled_by(links.size, index => score_of(Bundle.just(index), links, fit))
  var is_used = copy fit.is_used
  for bundle in clashing {
    groups = commonest(bundle, measurements, fit)
    kept = groups.min_by(group => {
      score = (group.sum(it => link_scores[it]) / min_score_gap).round()
      (score, group.count(it => measurements[it].names_another_crew()))
    }) else panic("two are in use")

    keep_just(kept, bundle, edit is_used)
  }

  is_used
}

fn keep_just(kept: [Size], bundle: Bundle, edit is_used: [Bool]) {
  for member in bundle.members { is_used[member.index] = false }
  for index in kept { is_used[index] = true }
}

// Whether two of its readings that are in use differ by too much.
fn clash(bundle: Bundle, measurements: [Measurement], fit: Fit) -> Bool {
  claim result or every a in bundle.members {
    every b in bundle.members {
      if fit.is_used[a.index] and fit.is_used[b.index] {
        measurements[a.index].length <= measurements[b.index].length + max_difference
      }
    }
  }

  in_use =
    bundle.members.filter(it => fit.is_used[it.index]).map(it => measurements[it.index].length)
  in_use.min() is some(shortest) and in_use.any(length => length > shortest + max_difference)
}

// The largest groups of its readings in use that don't clash, from the longest to the shortest. A
// group has indexes of `measurements`.
fn commonest(bundle: Bundle, measurements: [Measurement], fit: Fit) -> List<List<Size>> {
  in_use = bundle.members
    .map(it => it.index)
    .filter(it => fit.is_used[it])
    .sorted_by(it => -measurements[it].length)

  var groups = List<List<Size>>()
  for start, longest in in_use {
    least = measurements[longest].length - max_difference
    end = in_use.partition_point(it => measurements[it].length >= least)
    most = groups.first()?.size else 0
    if end - start > most { groups.clear() }
    if end - start >= most { groups.push(copy in_use[start..end]) }
  }

  groups
}
