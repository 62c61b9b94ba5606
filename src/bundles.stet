// Groups the measurements that are between the same two markers.
//
// Two that agree show that the instruments were read correctly. They don't show that the markers
// were named correctly, so the loops have to judge them as one.
import ./geometry { Vector }
import ./least_squares { Fit, Link }
import ./measurement { Measurement }

// `index` is that of a measurement and its link. `sign` is 1 if it runs the same way as the
// bundle's first, or else -1.
pub data Member { index: Size, sign: F64 }

pub data Bundle { members: List<Member> }

pub spec fn Bundle.has(self, index: Int) -> Bool {
  any member in @members { member.index == index }
}

// Whether all the measurements between two markers share a bundle.
pub spec fn are_whole(bundles: [Bundle], measurements: [Measurement]) -> Bool {
  every i, a in measurements {
    every j, b in measurements {
      if a.has_same_ends(b) {
        any bundle in bundles { bundle.has(i) and bundle.has(j) }
      }
    }
  }
}

// Each measurement is in one of these, whoever made it and from whichever end.
pub fn of(measurements: [Measurement]) -> List<Bundle> {
  claim are_whole(result, measurements)

  var by_ends = Map<(Text, Text), List<Member>>()
  for index, Measurement { from, to, .. } in measurements {
    invariant every at, it in measurements[..index] {
      by_ends.get((min(it.from, it.to), max(it.from, it.to))) is some(found)
        and any member in found { member.index == at }
    }

    edit members = by_ends.get_or_insert((min(from, to), max(from, to)), [])
    is_reversed = members.first() is some(first) and measurements[first.index].from != from
    members.push(Member { index, sign: if is_reversed { -1.0 } else { 1.0 } })
  }

  by_ends.map((_, members) => Bundle { members })
}

pub fn Bundle.just(index: Size) -> Bundle { Bundle { members: [Member { index, sign: 1.0 }] } }

// Returns the index of its measurement and link.
pub fn Bundle.first_in_use(self, fit: Fit) -> Size {
  @members.first_where(it => fit.is_used[it.index])?.index else panic("one is in use")
}

// The one link that would do the same to the fit as the bundle's members that are in use.
pub data Average { variance: F64, residual: Vector, redundancy: F64 }

// Returns none if they're all set aside.
pub fn Bundle.average(self, links: [Link], fit: Fit) -> Average? {
  var weight = 0.0, pull = Vector.zero(), redundancy = 1.0
  for Member { index, sign } in @members {
    if not fit.is_used[index] { continue }
    weight += 1.0 / links[index].variance
    pull += fit.residual(links[index]) * (sign / links[index].variance)
    redundancy -= 1.0 - fit.redundancy(links, index)
  }

  if weight == 0.0 { return none }
  variance = 1.0 / weight
  Average { variance, residual: pull * variance, redundancy }
}
