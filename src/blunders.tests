import random
import vectors
import ./samples

test "whatever the budget, the measurements that are kept agree, and reach every node" (seed: u64) {
  var rng = random.new(seed), links = List<Link>(), measurements = List<Measurement>()
  node_count = 2 + rng.below(8)
  for index in 1..node_count + rng.below(20) {
    to = if index < node_count { index } else { 1 + rng.below(node_count - 1) }
    from = rng.below(to)
    measured =
      samples.measurements(["a a/{from} a/{to} {1 + rng.below(5)} {20 * rng.below(3)} 0"])[0]
    links.push(Link { from, to, offset: measured.offset(), variance: measured.variance() })

    measurements.push(measured)
  }

  fit = fit_without_blunders(
    Plan(node_count, links),
    links,
    measurements,
    bundles.of(measurements),
    budget: [0, 1_000, usual_budget][rng.below(3)],
  )
  var parts = graph.UnionFind.new()
  for index, link in links {
    if not fit.is_used[index] { continue }
    _ = parts.union(link.from, link.to)
    expect fit.miss(link) <= 5.0 * link.variance.sqrt()
  }

  expect parts.labels(node_count).all(root => root == 0)
}

test "setting aside in bulk leaves a loop that closes well alone" {
  measurements = samples.measurements([
    "a adit a/1 10 0 0",
    "a adit a/1 10.1 0 0",
    "a adit a/2 10 0 0",
    "a adit a/2 18 0 0",
  ])
  links = List.filled_by(4, i => {
    Link {
      from: 0,
      to: 1 + i / 2,
      offset: measurements[i].offset(),
      variance: measurements[i].variance(),
    }
  })

  fit = fit_without_blunders(
    Plan(3, links),
    links,
    measurements,
    bundles.of(measurements),
    budget: 0,
  )
  expect fit.is_used[..2] == [true, true] and fit.is_used[2] != fit.is_used[3]
}

test "even in bulk, one bad reading ends with at most one leg set aside" (seed: u64) {
  var rng = random.new(seed), links = List<Link>(), lines = List<Text>()
  truth = List.filled_by(2 + rng.below(12), node => {
    vectors.vec3(5.0 * F64(node), 20.0 * rng.float(), 20.0 * rng.float())
  })

  link_count = truth.size + rng.below(20)
  bad_link = rng.below(link_count)
  for index in 0..link_count {
    to = if index + 1 < truth.size { index + 1 } else { 1 + rng.below(truth.size - 1) }
    from = rng.below(to)
    error = vectors.vec3(0.0, if index == bad_link { 100.0 * rng.float() } else { 0.0 }, 0.0)
    offset = truth[to] - truth[from] + error
    lines.push("a a/{from} a/{to} {samples.readings(edit rng, offset, noise: 0.0)}")
    links.push(Link {
      from,
      to,
      offset,
      variance: samples.measurements([lines[index]])[0].variance(),
    })
  }

  measurements = samples.measurements(lines)
  by_ends = bundles.of(measurements)
  fit = fit_without_blunders(Plan(truth.size, links), links, measurements, by_ends, budget: 0)

  // If no loop tells them apart, that may be a good leg with several readings.
  expect by_ends.count(bundle => bundle.members.any(it => not fit.is_used[it.index])) <= 1
}
