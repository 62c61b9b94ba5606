import ./samples

// How much of the error is left after one slip is corrected, if the right readings are `30 90 20`.
fn unexplained(readings: Str) -> F64 {
  legs = samples.measurements(["a a/1 a/2 {readings}", "a a/1 a/2 30 90 20"])
  legs[0].miss_after_one_slip(legs[1].offset())
}

test "one slip explains a wrong length, bearing or slope, or swapped markers" {
  expect unexplained(each("3 90 20", "30 135 20", "30 90 -20", "30 270 -20")) < 1e-9
}

test "one slip doesn't explain two wrong readings" {
  expect unexplained(each("3 135 20", "3 90 -20", "30 135 -20")) > 5.0
}
