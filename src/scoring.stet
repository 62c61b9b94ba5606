// Scores how badly some readings disagree with the rest.
import ./bundles { Average, Bundle }
import ./least_squares { Fit, Link }

// A measurement disagrees badly if it misses by more than this many standard errors. By chance,
// that happens to one loop in 60,000.
pub const max_score = 5.0

// A smaller difference than this, in standard errors, is rounding noise.
pub const min_score_gap = 1e-4

// Less redundancy than this is rounding noise too. A loop's redundancies add up to at least 1.
const min_redundancy = 1e-6

// By how many standard errors its readings in use miss what the others say, or 0 if it has none.
pub fn score_of(bundle: Bundle, links: [Link], fit: Fit) -> F64 {
  Average { variance, residual, redundancy } = bundle.average(links, fit) else return 0.0
  if redundancy < min_redundancy { return 0.0 }
  residual.length() / (variance * redundancy).sqrt()
}

// The largest error that it could have without disagreeing badly.
pub fn largest_hidden_error(average: Average) -> F64 {
  Average { variance, redundancy, .. } = average
  if redundancy < min_redundancy { return F64.infinity() }
  max_score * (variance / redundancy).sqrt()
}
