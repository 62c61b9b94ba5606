// Chooses which readings to blame, when several disagree about as badly as each other.
import ./bundles { Average, Bundle, Member }
import ./copies { Reading }
import ./least_squares { Fit, Link }
import ./measurement { Measurement }
import ./scoring { max_score, min_score_gap }

// Setting a suspect aside improves the fit by the square of its score. Those that come within
// this much of the worst are tied with it, as those along one loop are.
const max_tie_gap = 1.0

// A slip spoils one measurement, and a misnamed marker spoils a whole bundle.
pub fn suspects(link_count: Size, bundles: [Bundle]) -> List<Bundle> {
  singles = List.filled_by(link_count, index => Bundle.just(index))
  singles + bundles.filter(bundle => bundle.members.size > 1)
}

// Returns the index of the suspect to set aside. `scores[i]` is that of `suspects[i]`, and at least
// one of them disagrees badly.
pub fn likeliest(
  suspects: [Bundle],
  scores: [F64],
  links: [Link],
  measurements: [Measurement],
  fit: Fit,
) -> Size {
  tied = tied_for_worst(scores).map(it => Candidate.of(it, suspects[it], links, measurements, fit))
  best = tied.min_by(it => (it.unlikeliness(), not it.joins_crews, it.count, it.unexplained))
    else panic("the worst is tied with itself")

  // Two readings of one leg are often just as likely. Their order and rounding depend on which copy
  // of each was kept, so go by what they say instead.
  rivals = tied.filter(it => {
    it.unlikeliness() - best.unlikeliness() < min_score_gap
      and measurements[it.first].has_same_ends(measurements[best.first])
  })

  blamed = rivals.min_by(it => (not it.joins_crews, it.count, Reading.of(measurements[it.first])))
    else panic("the best is one of them")

  blamed.suspect
}

// Returns indexes of `scores`.
fn tied_for_worst(scores: [F64]) -> List<Size> {
  worst = scores.max() else panic("one disagrees")
  var tied = List<Size>()
  for index, score in scores {
    if score > max_score and worst * worst - score * score <= max_tie_gap { tied.push(index) }
  }

  tied
}

// Of suspects that are tied, the likeliest is the measurement that a single slip explains best. If
// no slip explains any, a marker was probably misnamed, and that's likeliest where crews' work
// joins. Failing that, one measurement is likelier to be wrong than several.
data Candidate {
  suspect: Size,      // Its index among the suspects.
  first: Size,        // The index of its first measurement in use.
  count: Size,        // How many of its measurements are in use.
  unexplained: F64,   // How many standard errors a slip in each would leave, up to `max_score`.
  joins_crews: Bool,  // Whether any of them names another crew's marker.
}

// A single slip can't explain several measurements.
fn Candidate.unlikeliness(self) -> F64 {
  if @count == 1 { @unexplained } else { max_score }
}

fn Candidate.of(
  suspect: Size,
  bundle: Bundle,
  links: [Link],
  measurements: [Measurement],
  fit: Fit,
) -> Candidate {
  Average { variance, residual, redundancy } =
    bundle.average(links, fit) else panic("it has a score")
  error = residual * (1.0 / redundancy)
  var count: Size = 0, miss = 0.0, joins_crews = false
  for Member { index, sign } in bundle.members {
    if not fit.is_used[index] { continue }
    measured = measurements[index]
    count += 1
    miss += measured.miss_after_one_slip(measured.offset() - error * sign)
    if measured.names_another_crew() { joins_crews = true }
  }

  unexplained = min(miss / (variance / redundancy).sqrt(), max_score)
  Candidate { suspect, first: bundle.first_in_use(fit), count, unexplained, joins_crews }
}
