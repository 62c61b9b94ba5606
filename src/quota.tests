import ./samples

fn loops_in(stretches: [Str]) -> Size {
  lines = stretches.map(ends => "a {ends} 1 0 0")
  usage_of(samples.measurements(lines)).loops
}

expect loops_in(["adit a/1", "a/1 a/2", "a/2 a/1", "a/1 a/3", "a/8 a/9"]) == 0
expect loops_in(["a/1 a/2", "a/2 a/3", "a/3 a/1"]) == 1
expect loops_in(["adit a/1", "a/1 b/1", "b/1 b/2"]) == 2

fn crews(count: Size, measurements: Size, loops: Size) -> List<Usage> {
  List.filled(count, Usage { measurements, loops })
}

test "each limit can be reached, but not passed" {
  expect allows(crews(5, 10_000, 1_000)) and allows(crews(50, 1_000, 100))
  expect not allows(crews(1, 10_001, 0)) and not allows(crews(1, 2_000, 1_001))
  expect not allows(crews(5, 10_000, 0) + crews(1, 1, 0))
  expect not allows(crews(5, 2_000, 1_000) + crews(1, 1, 1))
  expect not allows(crews(51, 1, 0))
}
