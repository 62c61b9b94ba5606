import random
import vectors

fn eastward(from: Size, to: Size, metres: F64, variance: F64) -> Link {
  Link { from, to, offset: vectors.vec3(metres, 0.0, 0.0), variance }
}

fn fit_all(node_count: Size, links: [Link]) -> Fit {
  Plan(node_count, links).fit(links, links.map(_ => true))
}

fn is_close(a: F64, b: F64) -> Bool { (a - b).abs() < 1e-6 }

test "a loop's error is shared in proportion to each link's variance" {
  links = [eastward(0, 1, 10.0, 1.0), eastward(1, 2, 10.0, 2.0), eastward(0, 2, 24.0, 1.0)]
  fit = fit_all(3, links)
  expect is_close(fit.estimates[1].position.x, 11.0) and is_close(fit.estimates[2].position.x, 23.0)
  expect is_close(fit.residual(links[1]).x, -2.0) and is_close(fit.redundancy(links, 1), 0.5)
}

test "along a dead end, variances add up and no error shows" {
  links = [eastward(0, 1, 10.0, 1.0), eastward(2, 1, 3.0, 2.0)]
  fit = fit_all(3, links)
  expect is_close(fit.estimates[2].position.x, 7.0) and is_close(fit.estimates[2].variance, 3.0)
  expect is_close(fit.redundancy(links, 1), 0.0)
}

// The textbook way: inverts the whole normal matrix. The ground's row and column are left at zero.
fn plain_covariances(node_count: Size, links: [Link]) -> List<List<F64>> {
  var rows = List.filled(node_count, List.filled(2 * node_count, 0.0))
  for link in links {
    for (a, b) in [(link.from, link.to), (link.to, link.from)] {
      rows[a][a] += 1.0 / link.variance
      rows[a][b] -= 1.0 / link.variance
    }
  }

  for node in 1..node_count { rows[node][node_count + node] = 1.0 }
  for pivot in 1..node_count {
    unit = rows[pivot].map(cell => cell / rows[pivot][pivot])
    for node in 1..node_count {
      factor = rows[node][pivot]
      for column, cell in unit { rows[node][column] -= factor * cell }
    }

    rows[pivot] = unit
  }

  rows.map(row => copy row[node_count..])
}

fn random_link(edit rng: random.Rng, from: Size, to: Size) -> Link {
  offset = vectors.vec3(rng.normal(), rng.normal(), rng.normal()) * 10.0
  Link { from, to, offset, variance: 0.01 + rng.float() }
}

// Returns the number of nodes, the links and whether each is in use.
fn random_network(edit rng: random.Rng) -> (Size, List<Link>, List<Bool>) {
  var links = List<Link>()
  node_count = 1 + rng.below(20)
  for node in 1..node_count {
    parent = rng.below(node)
    links.push(random_link(edit rng, parent, node))
  }

  var is_used = links.map(_ => true)
  for _ in 0..rng.below(40) {
    (from, to) = (rng.below(node_count), rng.below(node_count))
    if from == to and from != ground { continue }
    links.push(random_link(edit rng, from, to))
    is_used.push(rng.chance(0.8))
  }

  (node_count, links, is_used)
}

test "it matches a dense inverse on any network" (seed: u64) {
  var rng = random.new(seed), used = List<Link>()
  (node_count, links, is_used) = random_network(edit rng)
  for index, link in links {
    if is_used[index] { used.push(link) }
  }

  fit = Plan(node_count, links).fit(links, is_used)
  covariances = plain_covariances(node_count, used)
  for node, estimate in fit.estimates {
    var position = Vector.zero()
    for link in used {
      position += link.offset
        * ((covariances[node][link.to] - covariances[node][link.from]) / link.variance)
    }

    expect is_close((estimate.position - position).length(), 0.0)
    expect is_close(estimate.variance, covariances[node][node])
  }

  expect fit.is_used == is_used
  for index, Link { from, to, variance, .. } in links {
    fitted = covariances[from][from] + covariances[to][to] - 2.0 * covariances[from][to]
    expect is_close(fit.offset_variances[index], fitted)
    if is_used[index] {
      expect is_close(fit.redundancy(links, index), 1.0 - fitted / variance)
    }
  }
}

test "the shifts from changing some offsets are what a second fit gives" (seed: u64) {
  var rng = random.new(seed)
  (node_count, links, is_used) = random_network(edit rng)
  var changed = copy links, changes = List<Link>()
  for index, link in links {
    if not is_used[index] or rng.chance(0.5) { continue }
    offset = random_link(edit rng, link.from, link.to).offset
    changes.push(Link { ..link, offset })
    changed[index].offset += offset
  }

  plan = Plan(node_count, links)
  (before, after) = (plan.fit(links, is_used), plan.fit(changed, is_used))
  shifts = plan.response(links, is_used).shifts(changes)
  for node, estimate in after.estimates {
    expect is_close(
      (before.estimates[node].position + shifts[node] - estimate.position).length(),
      0.0,
    )
  }
}
