import ./samples

const survey: List<Text> = [
  "a adit a/1 40 90 0",
  "b rosario b/1 50 270 0",
  "c rosario c/1 5 0 0",
  "c c/1 rosario 5 180 0",
  "c rosario c/1 5 90 0",
  "c c/8 c/9 1 2 -3",
]

fn lines_for(crew: Str) -> List<Text> {
  facts = about(samples.site(), samples.measurements(survey.map(line => line[..])))
  facts.filter_map((subject, fact) => if fact.audience.includes(crew) {
    "{subject} {fact.detail}"
  } else {
    none
  })
}

test "a crew is told its own approaches, closest first, and then the whole map" {
  expect lines_for("b") == [
    "WARNING b b/1 rosario c c/1 rosario 0.00 0.00",
    "WARNING a a/1 adit b b/1 rosario 3.68 10.00",
    "MARKER adit 0.00 0.00 4200.00 0.00",
    "MARKER a/1 40.00 0.00 4200.00 2.81",
    "MARKER rosario 100.00 0.00 4200.00 0.00",
    "MARKER b/1 50.00 0.00 4200.00 3.51",
    "MARKER c/1 100.00 5.00 4200.00 0.30",
    "MARKER c/8 unlocated",
    "MARKER c/9 unlocated",
    "LEG a adit a/1 40.00 90.00 0.00 used",
    "LEG b rosario b/1 50.00 270.00 0.00 used",
    "LEG c c/1 rosario 5.00 180.00 0.00 used",
    "LEG c rosario c/1 5.00 0.00 0.00 used",
    "LEG c rosario c/1 5.00 90.00 0.00 set-aside 7.07",
    "LEG c c/8 c/9 1.00 2.00 -3.00 unlocated",
  ]
}

test "a warning goes to both crews, and to no other" {
  warning = "WARNING a a/1 adit b b/1 rosario 3.68 10.00"
  expect lines_for("a").has(warning) and lines_for("b").has(warning)
  expect not lines_for("c").has(warning)
}
