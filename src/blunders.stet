// Sets aside the measurements that disagree badly with the rest.
//
// One bad reading distorts every loop that it's on, and makes good ones look bad too. So only the
// worst is set aside, and then the rest are fitted again. Only a measurement that's on a loop can
// disagree, so every marker stays connected.
import graph
import ./least_squares { Check, Fit, Link, Plan }
import ./measurement { Measurement }

// A measurement disagrees badly if it misses by more than this many standard errors. By chance,
// that happens to one loop in 60,000.
const max_score = 5.0

// Less redundancy than this is rounding noise. A loop's redundancies add up to at least 1.
const min_redundancy = 1e-6

// Setting a measurement aside improves the fit by the square of its score. Those that come within
// this much of the worst are tied with it, as those along one loop are.
const max_tie_gap = 1.0

// How many operations to spend on setting aside one measurement at a time. It isn't a time limit,
// since the map mustn't depend on the machine.
const usual_budget = 1_000_000_000
const work_per_link = 20

// `links[i]` stands for `measurements[i]`. In the result, one that's set aside has no check.
pub fn fit_without_blunders(
  node_count: Size,
  links: [Link],
  measurements: [Measurement],
  budget: Int = usual_budget,
) -> Fit {
  plan = Plan(node_count, links)
  work_per_round = plan.work() + work_per_link * links.size
  var is_used = List.filled(links.size, true), spent = 0
  loop {
    fit = plan.fit(links, is_used)
    scores = List.filled_by(links.size, i => fit.checks[i].map(it => score(links[i], it)) else 0.0)
    worst = scores.find_max_by(it => it) else return fit
    if scores[worst] <= max_score { return fit }

    spent += work_per_round
    if spent <= budget {
      is_used[likeliest_blunder(measurements, fit, scores, scores[worst])] = false
    } else {
      set_aside_in_bulk(links, scores, edit is_used)
    }
  }
}

// By how many standard errors a link misses what the others say.
fn score(link: Link, check: Check) -> F64 {
  if check.redundancy < min_redundancy { return 0.0 }
  check.residual.length() / (link.variance * check.redundancy).sqrt()
}

// The largest error that a link could have without disagreeing badly.
pub fn largest_hidden_error(link: Link, check: Check) -> F64 {
  if check.redundancy < min_redundancy { return F64.infinity() }
  max_score * (link.variance / check.redundancy).sqrt()
}

fn is_tied(its_score: F64, worst: F64) -> Bool {
  its_score > max_score and worst * worst - its_score * its_score <= max_tie_gap
}

// Of the measurements that are tied for worst, picks the one that a single slip explains best. If
// no slip explains any, a marker was probably misnamed, and that's likeliest where crews' work
// joins.
fn likeliest_blunder(measurements: [Measurement], fit: Fit, scores: [F64], worst: F64) -> Size {
  var tied = List<Size>()
  for index, its_score in scores {
    if is_tied(its_score, worst) { tied.push(index) }
  }

  tied.min_by(index => {
    measured = measurements[index]
    check = fit.checks[index] else panic("only a link that's used has a score")
    implied = measured.offset() - check.residual * (1.0 / check.redundancy)
    unexplained =
      measured.miss_after_one_slip(implied) / (measured.variance() / check.redundancy).sqrt()
    (min(unexplained, max_score), not measured.names_another_crew())
  }) else panic("the worst is tied with itself")
}

// Sets aside every link that disagrees, apart from the least bad ones that keep all nodes
// connected. That can take good ones too, but a flood of nonsense then can't hold up everyone's
// warnings.
fn set_aside_in_bulk(links: [Link], scores: [F64], edit is_used: [Bool]) {
  var parts = graph.UnionFind.new()
  for index in List<Size>.filled_by(links.size, i => i).sorted_by(i => scores[i]) {
    if not is_used[index] { continue }
    is_needed = parts.union(links[index].from, links[index].to)
    is_used[index] = is_needed or scores[index] <= max_score
  }
}
