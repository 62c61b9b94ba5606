test "a corrected bearing wraps at 360°" {
  expect turned(355, 5) == 0 and turned(360, 0.01) == 0.01 and turned(360, 180) == 180
  expect turned(5, -5) == 0 and turned(0, -0.01) == 359.99 and turned(0, -180) == 180
  expect turned(360, 0) == 360
}
