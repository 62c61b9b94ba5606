// Sets aside the measurements that disagree badly with the rest.
//
// One bad reading distorts every loop that it's on, and makes good ones look bad too. So only the
// worst is set aside, and then the rest are fitted again. Only a measurement that's on a loop can
// disagree, and a leg whose lengths clash keeps one of them, so every marker stays connected.
//
// The loops are judged between the two stages of choosing among a leg's lengths. lengths.stet says
// why.
import graph
import ./blame
import ./bundles { are_whole, Bundle }
import ./least_squares { Fit, Link, Plan }
import ./lengths
import ./measurement { Measurement }
import ./scoring { max_score, score_of }

// How many operations to spend on setting aside one measurement at a time. It isn't a time limit,
// since the map mustn't depend on the machine.
const usual_budget = 1_000_000_000
const work_per_link = 20

// Setting aside in bulk takes good measurements too. In an *appeal*, those that miss by no more
// than this come back. It's below `max_score`, so that a borderline one doesn't go back and forth.
const max_returning_score = 4.0

// An appeal can bring back a few bad ones too, so it has a budget of its own for setting those
// aside one at a time. If that runs out as well, there's another appeal.
const appeal_budget = 300_000_000
const max_appeals = 3

// `links[i]` stands for `measurements[i]`.
pub fn fit_without_blunders(
  plan: Plan,
  links: [Link],
  measurements: [Measurement],
  bundles: [Bundle],
  budget: Int = usual_budget,
) -> Fit {
  claim if are_whole(bundles, measurements) { lengths.agree(measurements, result) }

  network = Network {
    plan,
    links,
    measurements,
    bundles,
    suspects: blame.suspects(links.size, bundles),
  }

  var allowance = Budget { left: budget, per_round: plan.work() + work_per_link * links.size }
  var fit = network.first_fit()
  loop {
    fit = network.settle_loops(fit, edit allowance)
    is_used = lengths.keep_one(bundles, links, measurements, fit) else return fit
    fit = plan.fit(links, is_used)
  }
}

// What stays the same from one fit to the next.
data Network {
  plan: read Plan,
  links: [Link],
  measurements: [Measurement],
  bundles: [Bundle],
  suspects: List<Bundle>,
}

// Fits every reading, apart from those whose lengths are outnumbered.
fn Network.first_fit(self) -> Fit {
  fit = @plan.fit(@links, List.filled(@links.size, true))
  is_used = lengths.keep_commonest(@bundles, @links, @measurements, fit) else return fit
  @plan.fit(@links, is_used)
}

// Sets readings aside, and hears appeals, until none that's in use disagrees badly.
fn Network.settle_loops(self, take fit: Fit, edit budget: Budget) -> Fit {
  loop {
    scores = @suspects.map(suspect => score_of(suspect, @links, fit))
    if scores.any(it => it > max_score) {
      is_used = if budget.spend_round() {
        @without_likeliest(scores, fit)
      } else {
        @without_bulk(scores, fit)
      }

      fit = @plan.fit(@links, is_used)
    } else {
      fit = @appeal(fit, edit budget) else return fit
    }
  }
}

// ## Setting aside
//
// These return which links are to stay in use. `scores[i]` is that of the suspect at index i.

fn Network.without_likeliest(self, scores: [F64], fit: Fit) -> List<Bool> {
  blamed = @suspects[blame.likeliest(@suspects, scores, @links, @measurements, fit)]
  var is_used = copy fit.is_used
  for member in blamed.members { is_used[member.index] = false }
  is_used
}

// Sets aside every link that disagrees, apart from the least bad ones that keep all nodes
// connected. That can take good ones too, but a flood of nonsense then can't hold up everyone's
// warnings.
fn Network.without_bulk(self, scores: [F64], fit: Fit) -> List<Bool> {
  var by_link = List.filled(@links.size, 0.0)
  for position, suspect in @suspects {
    for member in suspect.members {
      by_link[member.index] = max(by_link[member.index], scores[position])
    }
  }

  var parts = graph.UnionFind.new(), is_used = copy fit.is_used
  for index in List<Size>.filled_by(@links.size, i => i).sorted_by(i => by_link[i]) {
    if not is_used[index] { continue }
    is_needed = parts.union(@links[index].from, @links[index].to)
    is_used[index] = is_needed or by_link[index] <= max_score
  }

  is_used
}

// ## Appeals

// Brings back the readings that agree after all, and fits again. Returns none if no appeal is due,
// or none of them agrees.
fn Network.appeal(self, fit: Fit, edit budget: Budget) -> Fit? {
  if not budget.allows_appeal() { return none }
  is_used = List.filled_by(@links.size, index => {
    link = @links[index]
    standard_error = (link.variance + fit.offset_variances[index]).sqrt()
    fit.is_used[index] or fit.miss(link) <= max_returning_score * standard_error
  })

  if is_used == fit.is_used { return none }
  budget.begin_appeal()

  // If they all come back, that has undone the first fit's choice of lengths too.
  if is_used.has(false) { @plan.fit(@links, is_used) } else { @first_fit() }
}

// ## The budget

// `left` and `per_round` are in operations. Once `left` is negative, setting aside is in bulk.
type Budget { left: Int, per_round: Int, appeals: Int = 0 }

// Returns whether it could afford to set aside just one suspect.
fn Budget.spend_round(edit self) -> Bool {
  @left -= @per_round
  @left >= 0
}

fn Budget.allows_appeal(self) -> Bool {
  @left < 0 and @appeals < max_appeals and @per_round <= appeal_budget
}

fn Budget.begin_appeal(edit self) {
  @appeals += 1
  @left = appeal_budget
}
