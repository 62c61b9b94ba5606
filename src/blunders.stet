// Sets aside the measurements that disagree badly with the rest.
//
// One bad reading distorts every loop that it's on, and makes good ones look bad too. So only the
// worst is set aside, and then the rest are fitted again. Only a measurement that's on a loop can
// disagree, and a leg whose lengths clash keeps one of them, so every marker stays connected.
import graph
import ./blame
import ./bundles { are_whole, Bundle }
import ./least_squares { Fit, Link, Plan }
import ./lengths
import ./measurement { Measurement }
import ./scoring { largest_hidden_error, max_score, min_score_gap, score_of }

// How many operations to spend on setting aside one measurement at a time. It isn't a time limit,
// since the map mustn't depend on the machine.
const usual_budget = 1_000_000_000
const work_per_link = 20

// Setting aside in bulk takes good measurements too. In an *appeal*, those that miss by no more
// than this come back. It's below `max_score`, so that a borderline one doesn't go back and forth.
const max_returning_score = 4.0

// An appeal can bring back a few bad ones too, so it has a budget of its own for setting those
// aside one at a time. If that runs out as well, there's another appeal.
const appeal_budget = 300_000_000
const max_appeals = 3

// `links[i]` stands for `measurements[i]`.
pub fn fit_without_blunders(
  plan: Plan,
  links: [Link],
  measurements: [Measurement],
  bundles: [Bundle],
  budget: Int = usual_budget,
) -> Fit {
  claim if are_whole(bundles, measurements) { lengths.agree(measurements, result) }

  suspects = blame.suspects(links.size, bundles)
  work_per_round = plan.work() + work_per_link * links.size
  var is_used = List.filled(links.size, true), budget_left = budget, appeals = 0
  loop {
    fit = plan.fit(links, is_used)
    if not is_used.has(false) {
      set_aside_outnumbered(links, measurements, bundles, fit, edit is_used)
      if is_used.has(false) { continue }
    }

    scores = suspects.map(suspect => score_of(suspect, links, fit))
    worst = scores.find_max_by(it => it) else return fit
    if scores[worst] <= max_score {
      may_appeal = budget_left < 0 and appeals < max_appeals and work_per_round <= appeal_budget
      if may_appeal and bring_back_agreeing(links, fit, edit is_used) {
        appeals += 1
        budget_left = appeal_budget
        continue
      }

      clashing = bundles.filter(bundle => lengths.clash(bundle, measurements, fit))
      if clashing.is_empty() { return fit }
      for bundle in clashing {
        keep_one_length(bundle, measurements, scores, fit, edit is_used)
      }

      continue
    }

    budget_left -= work_per_round
    if budget_left >= 0 {
      blamed = blame.likeliest(suspects, scores, links, measurements, fit)
      for member in suspects[blamed].members { is_used[member.index] = false }
    } else {
      set_aside_in_bulk(links, suspects, scores, edit is_used)
    }
  }
}

// Where the loops are too rough to choose among a leg's lengths, the commonest stay. Their scores
// would favor the shortest, which have the most weight.
fn set_aside_outnumbered(
  links: [Link],
  measurements: [Measurement],
  bundles: [Bundle],
  fit: Fit,
  edit is_used: [Bool],
) {
  for bundle in bundles {
    if not lengths.clash(bundle, measurements, fit) { continue }
    hidden = largest_hidden_error(bundle.average(links, fit) else panic("two are in use"))
    if bundle.members.all(it => fit.miss(links[it.index]) <= hidden) {
      keep_just(lengths.commonest(bundle, measurements, fit).join([]), bundle, edit is_used)
    }
  }
}

// Of lengths that are equally common, the one that fits the loops best stays. Failing that, it's
// the one whose readings name no other crew's marker, and then the longest. `scores[i]` is that of
// `measurements[i]`.
fn keep_one_length(
  bundle: Bundle,
  measurements: [Measurement],
  scores: [F64],
  fit: Fit,
  edit is_used: [Bool],
) {
  groups = lengths.commonest(bundle, measurements, fit)
  kept = groups.min_by(
    group => (
      (group.sum(it => scores[it]) / min_score_gap).round(),
      group.count(it => measurements[it].names_another_crew()),
    )
  ) else panic("two are in use")

  keep_just(kept, bundle, edit is_used)
}

fn keep_just(kept: [Size], bundle: Bundle, edit is_used: [Bool]) {
  for member in bundle.members { is_used[member.index] = false }
  for index in kept { is_used[index] = true }
}

// Sets aside every link that disagrees, apart from the least bad ones that keep all nodes
// connected. That can take good ones too, but a flood of nonsense then can't hold up everyone's
// warnings.
fn set_aside_in_bulk(links: [Link], suspects: [Bundle], scores: [F64], edit is_used: [Bool]) {
  var by_link = List.filled(links.size, 0.0)
  for position, suspect in suspects {
    for member in suspect.members {
      by_link[member.index] = max(by_link[member.index], scores[position])
    }
  }

  var parts = graph.UnionFind.new()
  for index in List<Size>.filled_by(links.size, i => i).sorted_by(i => by_link[i]) {
    if not is_used[index] { continue }
    is_needed = parts.union(links[index].from, links[index].to)
    is_used[index] = is_needed or by_link[index] <= max_score
  }
}

// Returns whether there were any.
fn bring_back_agreeing(links: [Link], fit: Fit, edit is_used: [Bool]) -> Bool {
  var has_changed = false
  for index, link in links {
    standard_error = (link.variance + fit.offset_variances[index]).sqrt()
    if not is_used[index] and fit.miss(link) <= max_returning_score * standard_error {
      is_used[index] = true
      has_changed = true
    }
  }

  has_changed
}
