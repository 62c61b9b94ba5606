// Works out how far each node may be from its fitted position, apart from steady compass errors.
//
// Ordinary measuring error is one part of that. The other is doubt: a loop that doesn't close shows
// that some leg is wrong, but seldom which. If a good one was set aside, the bad one is still in
// use, and all that's beyond it is out by as much as the loop was.
import ./bundles { Bundle, Member }
import ./least_squares { Fit, Link }
import ./measurement { Name }
import ./routes { Branch, Tie, Tree }

// This many standard errors cover the true position 999 times in 1,000.
const margin_in_errors = 4.0

// Returns each node's margin in metres. `owners[i]` are the crews that measured `links[i]` and have
// one of its markers.
pub fn for_nodes(links: [Link], owners: [List<Name>], bundles: [Bundle], fit: Fit) -> List<F64> {
  tree = routes.surest(links, bundles, fit)
  var doubts = List.filled(fit.estimates.size, 0.0), is_disputed = bundles.map(_ => false)
  for index, bundle in bundles {
    unsettled = unsettled_members(bundle, owners, fit).map(it => links[it.index])

    // The two markers have only one true offset, so the furthest reading allows for them all.
    furthest = unsettled.max_by(link => fit.miss(link)) else continue
    add_doubt(tree, furthest, fit.miss(furthest), edit doubts)
    is_disputed[index] = true
  }

  for node in tree.order[1..] { doubts[node] += doubts[tree.branches[node].parent] }

  bends = doubtful_bends(tree, doubts, is_disputed)
  List.filled_by(
    doubts.size,
    node => margin_in_errors * fit.estimates[node].variance.sqrt() + doubts[node] + bends[node],
  )
}

// Returns those that are set aside, but may still be right. A majority that's in use settles that,
// except against an owner that has no reading in it. Otherwise other crews could end its warnings.
fn unsettled_members(bundle: Bundle, owners: [List<Name>], fit: Fit) -> List<Member> {
  var set_aside = List<Member>(), agreeing = Set<Name>()
  for member in bundle.members {
    if fit.checks[member.index] is none {
      set_aside.push(member)
    } else {
      agreeing.extend(owners[member.index])
    }
  }

  is_outvoted = 2 * set_aside.size < bundle.members.size
  if is_outvoted {
    set_aside.retain(it => owners[it.index].any(crew => not agreeing.has(crew)))
  }

  set_aside
}

// On each side of a link that was set aside, the doubt begins at the highest bundle that could be
// hiding the error.
fn add_doubt(tree: Tree, set_aside: Link, miss: F64, edit doubts: [F64]) {
  var suspects: [Size?; 2] = [none, none], loop_variance = set_aside.variance
  _ = tree.climb(set_aside, (node, side) => {
    if miss <= tree.branches[node].largest_hidden { suspects[side] = node }
    loop_variance += tree.branches[node].variance
  })

  // The miss was itself measured around the loop, so the error may be larger.
  doubt = miss + margin_in_errors * loop_variance.sqrt()
  for suspect in suspects {
    if suspect is some(node) { doubts[node] += doubt }
  }
}

// A tie may be passing on an error that its loop is too rough to show, if it's disputed or leads to
// a more doubtful node. Returns how far such ties have pulled each node from its own route.
fn doubtful_bends(tree: Tree, doubts: [F64], is_disputed: [Bool]) -> List<F64> {
  var is_pulled = doubts.map(_ => false), bends = doubts.map(_ => 0.0)
  for Tie { bundle, link } in tree.ties {
    (from, to) = (doubts[link.from], doubts[link.to])
    if from == to and not is_disputed[bundle] { continue }
    _ = tree.climb(link, (node, _) => {
      if is_disputed[bundle] or doubts[node] < max(from, to) { is_pulled[node] = true }
    })
  }

  for node in tree.order[1..] {
    Branch { parent, bend, .. } = tree.branches[node]
    bends[node] = if is_pulled[node] { bend.length() } else { bends[parent] }
  }

  bends
}
