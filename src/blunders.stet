// Sets aside the measurements that disagree badly with the rest.
//
// One bad reading distorts every loop that it's on, and makes good ones look bad too. So only the
// worst is set aside, and then the rest are fitted again. Only a measurement that's on a loop can
// disagree, and a leg whose lengths clash keeps one of them, so every marker stays connected.
import graph
import ./bundles { are_whole, Average, Bundle, Member }
import ./copies { Reading }
import ./least_squares { Fit, Link, Plan }
import ./lengths
import ./measurement { Measurement }

// A measurement disagrees badly if it misses by more than this many standard errors. By chance,
// that happens to one loop in 60,000.
const max_score = 5.0

// Less redundancy than this is rounding noise. A loop's redundancies add up to at least 1.
const min_redundancy = 1e-6

// Setting a suspect aside improves the fit by the square of its score. Those that come within
// this much of the worst are tied with it, as those along one loop are.
const max_tie_gap = 1.0

// A smaller difference in unlikeliness than this, in standard errors, is rounding noise.
const min_unlikeliness_gap = 1e-4

// How many operations to spend on setting aside one measurement at a time. It isn't a time limit,
// since the map mustn't depend on the machine.
const usual_budget = 1_000_000_000
const work_per_link = 20

// Setting aside in bulk takes good measurements too. In an *appeal*, those that miss by no more
// than this come back. It's below `max_score`, so that a borderline one doesn't go back and forth.
const max_returning_score = 4.0

// An appeal can bring back a few bad ones too, so it has a budget of its own for setting those
// aside one at a time. If that runs out as well, there's another appeal.
const appeal_budget = 300_000_000
const max_appeals = 3

// `links[i]` stands for `measurements[i]`.
pub fn fit_without_blunders(
  plan: Plan,
  links: [Link],
  measurements: [Measurement],
  bundles: [Bundle],
  budget: Int = usual_budget,
) -> Fit {
  claim if are_whole(bundles, measurements) { lengths.agree(measurements, result) }

  // A slip spoils one measurement, and a misnamed marker spoils a whole bundle.
  singles = List.filled_by(links.size, index => Bundle.just(index))
  suspects = singles + bundles.filter(bundle => bundle.members.size > 1)

  work_per_round = plan.work() + work_per_link * links.size
  var is_used = List.filled(links.size, true), budget_left = budget, appeals = 0
  loop {
    fit = plan.fit(links, is_used)
    if not is_used.has(false) {
      set_aside_outnumbered(links, measurements, bundles, fit, edit is_used)
      if is_used.has(false) { continue }
    }

    scores = suspects.map(suspect => suspect.average(links, fit).map(it => score(it)) else 0.0)
    worst = scores.find_max_by(it => it) else return fit
    if scores[worst] <= max_score {
      may_appeal = budget_left < 0 and appeals < max_appeals and work_per_round <= appeal_budget
      if may_appeal and bring_back_agreeing(links, fit, edit is_used) {
        appeals += 1
        budget_left = appeal_budget
        continue
      }

      clashing = bundles.filter(bundle => lengths.clash(bundle, measurements, fit))
      if clashing.is_empty() { return fit }
      for bundle in clashing {
        keep_one_length(bundle, measurements, scores, fit, edit is_used)
      }

      continue
    }

    budget_left -= work_per_round
    if budget_left >= 0 {
      blamed = likeliest(tied_with(scores[worst], scores), suspects, links, measurements, fit)
      for member in suspects[blamed].members { is_used[member.index] = false }
    } else {
      set_aside_in_bulk(links, suspects, scores, edit is_used)
    }
  }
}

// By how many standard errors it misses what the others say.
fn score(average: Average) -> F64 {
  Average { variance, residual, redundancy } = average
  if redundancy < min_redundancy { return 0.0 }
  residual.length() / (variance * redundancy).sqrt()
}

// The largest error that it could have without disagreeing badly.
pub fn largest_hidden_error(average: Average) -> F64 {
  Average { variance, redundancy, .. } = average
  if redundancy < min_redundancy { return F64.infinity() }
  max_score * (variance / redundancy).sqrt()
}

// Returns indexes of `scores`.
fn tied_with(worst: F64, scores: [F64]) -> List<Size> {
  var tied = List<Size>()
  for index, its_score in scores {
    if its_score > max_score and worst * worst - its_score * its_score <= max_tie_gap {
      tied.push(index)
    }
  }

  tied
}

// `tied` and the result are indexes of `suspects`.
fn likeliest(
  tied: [Size],
  suspects: [Bundle],
  links: [Link],
  measurements: [Measurement],
  fit: Fit,
) -> Size {
  ranked = tied.map(it => (unlikeliness(suspects[it], links, measurements, fit), it))
  (best_rank, best) = ranked.min_by(it => it.0) else panic("the worst is tied with itself")

  // Two readings of one leg are often just as likely. Their order and rounding depend on which copy
  // of each was kept, so go by what they say instead.
  leg = measurements[suspects[best].first_in_use(fit)]
  rivals = ranked.filter(((rank, suspect)) => {
    rank.0 - best_rank.0 < min_unlikeliness_gap
      and measurements[suspects[suspect].first_in_use(fit)].has_same_ends(leg)
  })

  (_, blamed) = rivals.min_by(((rank, suspect)) => {
    (rank.1, rank.2, Reading.of(measurements[suspects[suspect].first_in_use(fit)]))
  }) else panic("the best is one of them")

  blamed
}

// Of suspects that are tied, the likeliest is the measurement that a single slip explains best. If
// no slip explains any, a marker was probably misnamed, and that's likeliest where crews' work
// joins. Failing that, one measurement is likelier to be wrong than several.
fn unlikeliness(
  suspect: Bundle,
  links: [Link],
  measurements: [Measurement],
  fit: Fit,
) -> (F64, Bool, Size, F64) {
  Average { variance, residual, redundancy } =
    suspect.average(links, fit) else panic("it has a score")
  error = residual * (1.0 / redundancy)
  var count: Size = 0, miss = 0.0, joins_crews = false
  for Member { index, sign } in suspect.members {
    if not fit.is_used[index] { continue }
    measured = measurements[index]
    count += 1
    miss += measured.miss_after_one_slip(measured.offset() - error * sign)
    if measured.names_another_crew() { joins_crews = true }
  }

  unexplained = min(miss / (variance / redundancy).sqrt(), max_score)
  (if count == 1 { unexplained } else { max_score }, not joins_crews, count, unexplained)
}

// Where the loops are too rough to choose among a leg's lengths, the commonest stay. Their scores
// would favor the shortest, which have the most weight.
fn set_aside_outnumbered(
  links: [Link],
  measurements: [Measurement],
  bundles: [Bundle],
  fit: Fit,
  edit is_used: [Bool],
) {
  for bundle in bundles {
    if not lengths.clash(bundle, measurements, fit) { continue }
    hidden = largest_hidden_error(bundle.average(links, fit) else panic("two are in use"))
    if bundle.members.all(it => fit.miss(links[it.index]) <= hidden) {
      keep_just(lengths.commonest(bundle, measurements, fit).join([]), bundle, edit is_used)
    }
  }
}

// Of lengths that are equally common, the one that fits the loops best stays. Failing that, it's
// the one whose readings name no other crew's marker, and then the longest. `scores[i]` is that of
// `measurements[i]`.
fn keep_one_length(
  bundle: Bundle,
  measurements: [Measurement],
  scores: [F64],
  fit: Fit,
  edit is_used: [Bool],
) {
  groups = lengths.commonest(bundle, measurements, fit)
  kept = groups.min_by(
    group => (
      (group.sum(it => scores[it]) / min_unlikeliness_gap).round(),
      group.count(it => measurements[it].names_another_crew()),
    )
  ) else panic("two are in use")

  keep_just(kept, bundle, edit is_used)
}

fn keep_just(kept: [Size], bundle: Bundle, edit is_used: [Bool]) {
  for member in bundle.members { is_used[member.index] = false }
  for index in kept { is_used[index] = true }
}

// Sets aside every link that disagrees, apart from the least bad ones that keep all nodes
// connected. That can take good ones too, but a flood of nonsense then can't hold up everyone's
// warnings.
fn set_aside_in_bulk(links: [Link], suspects: [Bundle], scores: [F64], edit is_used: [Bool]) {
  var by_link = List.filled(links.size, 0.0)
  for position, suspect in suspects {
    for member in suspect.members {
      by_link[member.index] = max(by_link[member.index], scores[position])
    }
  }

  var parts = graph.UnionFind.new()
  for index in List<Size>.filled_by(links.size, i => i).sorted_by(i => by_link[i]) {
    if not is_used[index] { continue }
    is_needed = parts.union(links[index].from, links[index].to)
    is_used[index] = is_needed or by_link[index] <= max_score
  }
}

// Returns whether there were any.
fn bring_back_agreeing(links: [Link], fit: Fit, edit is_used: [Bool]) -> Bool {
  var has_changed = false
  for index, link in links {
    standard_error = (link.variance + fit.offset_variances[index]).sqrt()
    if not is_used[index] and fit.miss(link) <= max_returning_score * standard_error {
      is_used[index] = true
      has_changed = true
    }
  }

  has_changed
}
