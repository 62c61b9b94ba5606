// A mine in which a mistake is noticed, and still escapes the margins. README.md lists this as a
// limit. It's the only such mine of those that steady_errors.tests draws.
//
// A slip of 13 m is hidden from its own loop, which is long and was measured with compasses that
// are up to 5° out. It only tips a small loop beyond it into failing, so the doubt is too small.
import vectors
import ./compass { Checks, Compass, CompassCheck }
import ./samples { count_set_aside, map_of, place_of }

const slip = "a a/32 a/33 14.04 49.99@old 9.32"
const without_slip = "a a/32 a/33 6.51 117.76@old -13.57"

// Once they're corrected, these read 0.19°, -2.52°, -1.75° and 5.34° too high.
const checks: Checks = Map.of_pairs([
  (Compass { crew: "a", name: "main" }, CompassCheck { correction: 176.15, tolerance: 0.19 }),
  (Compass { crew: "a", name: "old" }, CompassCheck { correction: -95.19, tolerance: 7.03 }),
  (Compass { crew: "b", name: "main" }, CompassCheck { correction: -116.98, tolerance: 1.75 }),
  (Compass { crew: "b", name: "old" }, CompassCheck { correction: -133.06, tolerance: 6.79 }),
])

pub const lines: List<Text> = [
  // A tunnel north from the adit.
  "a adit a/2 5.63 181.61@main -4.95",
  "a a/2 a/3 6.08 63.60@old -13.63",
  "b a/3 a/5 6.41 162.46@old 0.29",
  "a a/5 a/6 5.86 81.46@old -15.02",
  "b a/6 a/7 5.73 129.55@main 7.57",
  "b a/7 a/8 5.99 84.23@main -4.57",
  "b a/8 a/9 7.43 151.36@main 11.06",
  "a a/9 a/10 6.65 128.93@old -18.00",
  "a a/10 a/11 6.65 157.29@main 3.86",
  "b a/11 a/12 5.29 124.36@old -4.16",
  "b a/12 a/13 6.32 170.73@old -7.03",
  "a a/13 a/14 6.25 168.97@main -7.93",
  "a a/14 a/15 5.84 68.81@old -2.64",
  "a a/15 a/18 5.71 95.43@old -9.19",
  "a a/18 a/31 5.32 104.79@old -13.19",
  "b a/31 a/32 5.90 118.75@main 17.61",
  slip,
  "b a/33 a/34 6.76 75.72@main -5.43",
  "b a/34 a/35 5.73 125.54@main 1.37",
  "b a/35 a/36 5.53 112.87@main 9.94",
  "b a/36 a/37 7.01 175.16@old -10.35",
  "a a/37 a/38 7.74 54.64@old 12.92",
  "a a/38 a/39 5.89 186.54@main 3.50",
  "a a/39 a/40 5.53 194.87@main 11.21",
  "b a/40 a/41 5.62 152.98@old -5.14",
  "b a/41 a/42 5.51 92.14@main -2.23",
  "a a/42 a/43 6.13 107.93@old -7.37",
  "b a/43 a/44 5.91 131.25@old -0.87",  // This is set aside.
  "a a/44 a/45 5.91 116.32@old 7.26",
  "b a/45 a/46 6.00 109.65@main -12.93",
  "a a/46 a/47 5.59 194.07@main -7.90",
  "a a/47 a/48 5.58 187.67@main 5.52",
  "a a/48 a/49 5.91 71.62@old -7.53",
  "b a/49 a/50 6.00 158.64@old -2.36",
  "b a/50 a/51 5.82 142.41@old -5.93",
  "a a/51 a/52 5.75 193.17@main 1.92",
  "b a/52 a/53 5.52 117.82@old 2.22",
  "a a/53 a/54 5.81 174.30@main -7.45",

  // A tunnel north from rosario.
  "b rosario a/19 5.67 127.22@old -8.08",
  "a a/19 a/20 6.29 116.50@old 3.37",
  "b a/20 a/21 5.49 124.47@main 2.19",
  "b a/21 a/22 5.99 95.71@main 7.57",
  "b a/22 a/23 5.60 147.84@old -10.42",
  "a a/23 a/24 5.85 97.42@old 4.02",
  "b a/24 a/25 5.58 114.82@main 0.16",
  "b a/25 a/26 5.86 108.36@main 2.43",
  "a a/26 a/27 5.92 97.80@old 4.66",
  "a a/27 a/28 6.25 174.26@main -18.06",
  "b a/28 a/29 5.88 158.73@old -8.46",
  "a a/29 a/30 5.38 190.74@main -0.21",

  // Cross-cuts. The one from a/9 closes the slip's loop.
  "a a/11 a/27 99.82 273.42@main 2.31",
  "a a/26 a/30 22.76 98.16@old -5.90",
  "b a/34 a/41 39.36 119.56@main 3.64",
  "a a/9 a/44 116.07 92.99@old -2.47",
  "b a/42 a/51 51.09 143.28@old -3.73",
  "a a/44 a/52 45.00 98.27@old -2.88",
  "a a/48 a/54 33.48 181.25@main -3.37",

  // Dead ends.
  "b adit a/4 5.48 111.45@main -3.96",
  "a a/15 a/16 6.05 65.00@old 10.59",
  "a a/16 a/17 5.93 100.60@old 9.69",
  "a a/54 a/55 7.17 228.13@main -10.29",
  "a a/32 a/56 6.32 120.18@old 6.58",
  "b a/56 a/57 5.79 89.03@main -6.45",
  "a a/10 a/58 6.63 151.44@main -13.31",
  "b a/58 a/59 6.11 113.41@old -2.82",
]

test "a slip that its own loop hides can tip another loop, and is then not covered" {
  expect count_set_aside(map_of(lines.map(it => it.replace(slip, without_slip)), checks)) == 0

  map = map_of(lines, checks)
  expect map.legs.filter(it => it.status is not :used) is [leg]
    and (leg.measurement.from, leg.measurement.to) == ("a/43", "a/44")

  (place, truth) = (place_of(map, "a/33"), vectors.vec3(4.28, 93.49, 4192.53))
  expect place.margin == 10.49 and (place.position() - truth).length() > 13.0
}
