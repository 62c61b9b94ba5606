import random
import ./samples

test "whatever the budget, the measurements that are kept agree, and reach every node" (seed: u64) {
  var rng = random.new(seed), links = List<Link>(), measurements = List<Measurement>()
  node_count = 2 + rng.below(8)
  for index in 1..node_count + rng.below(20) {
    to = if index < node_count { index } else { 1 + rng.below(node_count - 1) }
    from = rng.below(to)
    measured =
      samples.measurements(["a a/{from} a/{to} {1 + rng.below(5)} {20 * rng.below(3)} 0"])[0]
    links.push(Link { from, to, offset: measured.offset(), variance: measured.variance() })

    measurements.push(measured)
  }

  fit = fit_without_blunders(
    node_count,
    links,
    measurements,
    bundles.of(measurements),
    budget: [0, 1_000, usual_budget][rng.below(3)],
  )
  var parts = graph.UnionFind.new()
  for index, link in links {
    check = fit.checks[index] else continue
    _ = parts.union(link.from, link.to)
    expect check.residual.length() <= 5.0 * link.variance.sqrt()
  }

  expect parts.labels(node_count).all(root => root == 0)
}

test "setting aside in bulk leaves a loop that closes well alone" {
  measurements = samples.measurements([
    "a adit a/1 10 0 0",
    "a adit a/1 10.1 0 0",
    "a adit a/2 10 0 0",
    "a adit a/2 18 0 0",
  ])
  links = List.filled_by(4, i => {
    Link {
      from: 0,
      to: 1 + i / 2,
      offset: measurements[i].offset(),
      variance: measurements[i].variance(),
    }
  })

  fit = fit_without_blunders(3, links, measurements, bundles.of(measurements), budget: 0)
  expect fit.checks[..2].count(it => it is none) == 0
    and fit.checks[2..].count(it => it is none) == 1
}
