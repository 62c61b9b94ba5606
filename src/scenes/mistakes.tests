// What the map shows when readings disagree, or copy each other.
import server/scenarios
import ../main {
  add, approach_lines, are_warned, covers, detail, expect_approaches, from_adit, from_rosario,
  set_aside_lines, sync, their_warning, upload, with_three_crews,
}

with scenarios

// ## Mistakes that are noticed

test "measuring from both ends catches a misread tape, and a third reading settles it" {
  with_three_crews(() => {
    add("llama", ["ADD rosario llama/1 5 0 0"])
    add("condor", ["ADD adit condor/1 90.5 90 0", "ADD condor/1 adit 80.5 270 0"])
    expect set_aside_lines() is [line] and line.ends_with(" set-aside 10.00")
    expect covers("condor/1", 90.5, 0.0) and covers("condor/1", 80.5, 0.0)
    expect are_warned("condor", "llama")

    add("condor", ["ADD adit condor/1 90.4 90 0"])
    expect set_aside_lines() == ["LEG condor condor/1 adit 80.50 270.00 0.00 set-aside 9.95"]
    expect detail("MARKER condor/1") == "90.45 0.00 4200.00 4.48"
  })
}

test "of two lengths that nothing tells apart, the owner's stays, or else the longer" {
  with_three_crews(() => {
    (surveyor, set_aside, place) = each(
      ("condor", "condor condor/1 adit 80.50 270.00", "90.50 0.00 4200.00 24.80"),
      ("puma", "puma adit condor/1 90.50 90.00", "80.50 0.00 4200.00 24.10"),
    )
    add(surveyor, ["ADD adit condor/1 90.5 90 0"])
    add("condor", ["ADD condor/1 adit 80.5 270 0"])
    expect set_aside_lines() == ["LEG {set_aside} 0.00 set-aside 10.00"]
    expect detail("MARKER condor/1") == place
  })
}

fn margins(markers: [Str]) -> Text {
  markers.map(it => Text(detail("MARKER {it}").words().last() else panic("it's empty"))).join(" ")
}

test "a slip on a branch's first leg widens the shared tunnel beyond it, until it's outvoted" {
  with_three_crews(() => {
    add("puma", ["ADD adit puma/1 20 0 0", "ADD puma/1 puma/2 20 0 0", "ADD puma/2 puma/3 20 0 0"])
    add("condor", ["ADD puma/2 condor/1 10 90 0", "ADD condor/1 puma/2 20 270 0"])
    expect margins(["puma/1", "puma/2", "puma/3"]) == "1.43 13.60 14.04"

    add("condor", ["ADD puma/2 condor/1 10.02 90 0"])
    expect margins(["puma/1", "puma/2", "puma/3"]) == "1.43 2.01 2.46"
    expect detail("MARKER condor/1") == "10.01 40.00 4200.00 2.07"
  })
}

test "two lengths of a leg may differ by 0.50 m, and no more" {
  with_three_crews(() => {
    add("condor", ["ADD adit condor/1 90.5 90 0", "ADD condor/1 adit 90 270 0"])
    expect set_aside_lines() == []
    expect detail("MARKER condor/1") == "90.25 0.00 4200.00 4.47"

    correction: List<Text> = ["DROP condor/1 adit 90 270 0", "ADD condor/1 adit 89.99 270 0"]
    expect upload("condor", correction) == "OK 1 1"
    expect set_aside_lines() is [line] and line.ends_with(" set-aside 0.51")
  })
}

test "another crew's many shorter readings don't leave my marker outside its margin" {
  with_three_crews(() => {
    add("condor", [from_adit])
    shorter = List.filled_by(20, i => "ADD adit condor/1 36.{80 + i} 90 0")
    add("puma", shorter)
    expect set_aside_lines() is [line] and line.starts_with("LEG condor ")
    expect covers("condor/1", 40.0, 0.0)
  })
}

// A square of 20 m from the adit, whose far corner is really at (-20, -20).
fn square(corner: Str) -> List<Text> {
  [
    "ADD adit puma/10 20 180 0",
    "ADD puma/10 {corner} 20 270 0",
    "ADD {corner} puma/12 20 0 0",
    "ADD puma/12 adit 20 90 0",
  ]
}

fn add_misnamed_square(surveyor: Str) {
  add("condor", ["ADD adit condor/1 20 90 0", "ADD condor/1 condor/2 20 90 0"])
  add("llama", [from_rosario])
  add(surveyor, square("condor/1"))
}

test "a loop with a misnamed marker doesn't end the warning of that marker's tunnel" {
  with_three_crews(() => {
    add_misnamed_square(each("puma", "condor"))
    if each(false, true) { add("condor", ["ADD condor/1 adit 20.02 270.3 0"]) }
    expect covers("condor/1", 20.0, 0.0) and covers("condor/1", -20.0, -20.0)
    expect covers("condor/2", 40.0, 0.0)
    expect are_warned("condor", "llama")
    expect detail("MARKER llama/1") == "50.00 0.00 4200.00 3.51"
  })
}

test "once the marker is renamed, its margins are narrow again" {
  with_three_crews(() => {
    add_misnamed_square("puma")
    drops = square("condor/1")[1..3].map(line => line.replace("ADD", "DROP"))
    expect upload("puma", drops) == "OK 0 2"
    add("puma", square("puma/11")[1..3])
    expect set_aside_lines() == []
    expect detail("MARKER condor/2") == "40.00 0.00 4200.00 2.01"
    warning = "WARNING condor condor/1 condor/2 llama llama/1 rosario 4.48 10.00"
    expect approach_lines("condor").has(warning) and approach_lines("llama").has(warning)
  })
}

test "using a marker's name again doesn't hide the face beyond it" {
  with_three_crews(() => {
    add("condor", [
      "ADD adit condor/1 20 90 0",
      "ADD condor/1 condor/2 20 0 0",
      "ADD condor/2 adit 28.28 225 0",
      "ADD condor/1 condor/2 40 90 0",
      "ADD condor/2 condor/4 2 90 0",
    ])
    add("llama", ["ADD rosario llama/1 35 270 0"])
    expect covers("condor/2", 20.0, 20.0) and covers("condor/2", 60.0, 0.0)
    expect covers("condor/4", 62.0, 0.0)
    expect are_warned("condor", "llama")
  })
}

// README.md lists the first half of this as a limit.
test "a name that's used again from one marker is taken for a slip, until both legs are repeated" {
  with_three_crews(() => {
    add("condor", [
      "ADD adit condor/1 20 90 0",
      "ADD condor/1 condor/2 20 0 0",
      "ADD condor/2 condor/1 20.02 180 0",
      "ADD condor/1 condor/2 40 90 0",
    ])
    expect set_aside_lines() == ["LEG condor condor/1 condor/2 40.00 90.00 0.00 set-aside 44.73"]
    expect detail("MARKER condor/2") == "20.00 20.01 4200.00 1.74"

    add("condor", ["ADD condor/2 condor/1 40.02 270 0"])
    expect detail("LEG condor condor/2 condor/1 40.02 270.00 0.00") == "set-aside 44.74"
    expect detail("MARKER condor/2") == "20.00 20.01 4200.00 49.46"
  })
}

// ## Outvoted readings

test "a crew that others outvote stays warned, until it agrees or drops its reading" {
  with_three_crews(() => {
    add("condor", [from_adit])
    add("llama", [from_rosario, "ADD adit condor/1 40 270 0", "ADD adit condor/1 40.02 270 0"])
    expect detail("LEG condor adit condor/1 40.00 90.00 0.00") == "set-aside 80.01"
    expect detail("MARKER condor/1") == "-40.01 0.00 4200.00 85.43"
    expect_approaches(["{their_warning} 0.00 50.00"])

    (condor, llama) = (sync("condor"), sync("llama"))
    (line, reply, margin) = each(
      ("ADD adit condor/1 40.01 270 0", "OK 1 0", "1.63"),
      ("DROP adit condor/1 40 90 0", "OK 0 1", "2.00"),
    )
    expect upload("condor", [line]) == reply
    expect detail("MARKER condor/1") == "-40.01 0.00 4200.00 {margin}"
    expect sync("condor", condor.cursor).lines.has("{their_warning} gone")
    expect sync("llama", llama.cursor).lines.has("{their_warning} gone")
    expect_approaches([])
  })
}

test "an outvoted reading of another crew's leg widens no margin" {
  with_three_crews(() => {
    add("condor", [from_adit, "ADD adit condor/1 40.02 90 0"])
    add("llama", [from_rosario, "ADD adit condor/1 40 270 0"])
    expect detail("LEG llama adit condor/1 40.00 270.00 0.00") == "set-aside 80.01"
    expect detail("MARKER condor/1") == "40.01 0.00 4200.00 2.00"
    expect_approaches(["{their_warning} 4.48 9.99"])
  })
}

test "my reading protects another crew's leg, for as long as my tunnel hangs from it" {
  with_three_crews(() => {
    add("condor", ["ADD adit puma/1 35 90 0", "ADD puma/1 condor/1 5 90 0"])
    add("llama", [from_rosario])
    add("puma", ["ADD adit puma/1 3.5 90 0", "ADD adit puma/1 3.51 90 0"])
    expect detail("LEG condor adit puma/1 35.00 90.00 0.00").starts_with("set-aside ")
    expect covers("condor/1", 40.0, 0.0)
    expect are_warned("condor", "llama")

    before = sync("llama")
    warning = "WARNING condor condor/1 puma/1 llama llama/1 rosario"
    if each(false, true) {
      expect upload("condor", ["DROP adit puma/1 35 90 0"]) == "OK 0 1"
      expect detail("MARKER condor/1").ends_with(" 0.48")
      expect sync("llama", before.cursor).lines.has("{warning} gone")
    } else {
      expect upload("condor", ["DROP puma/1 condor/1 5 90 0"]) == "OK 0 1"
      expect detail("MARKER puma/1").ends_with(" 0.24")
    }
  })
}

// ## Copies

test "a slip that's uploaded again backward doesn't outvote the right reading" {
  with_three_crews(() => {
    add("llama", [from_rosario])
    add("condor", [from_adit, "ADD adit condor/1 40 270 0"])
    expect detail("MARKER condor/1").ends_with(" 86.77")
    expect detail(their_warning).starts_with("0.00 ")
    expect_approaches(["{their_warning} {detail(their_warning)}"])

    (cursor, status) = (sync("condor").cursor, detail("LEG condor adit condor/1 40.00 270.00 0.00"))
    add("condor", ["ADD condor/1 adit 40 90 0"])
    expect sync("condor", cursor).lines == ["LEG condor condor/1 adit 40.00 90.00 0.00 {status}"]
  })
}

test "copies narrow no margin, but each is saved, listed and dropped by itself" {
  with_three_crews(() => {
    add("condor", [from_adit])
    add("condor", ["ADD condor/1 adit 40 270 0"])
    add("llama", [from_adit])
    expect detail("MARKER condor/1") == "40.00 0.00 4200.00 2.81"
    expect_approaches([])
    before = sync("condor")
    expect before.lines.filter(line => line.starts_with("LEG")) == [
      "LEG condor adit condor/1 40.00 90.00 0.00 used",
      "LEG condor condor/1 adit 40.00 270.00 0.00 used",
      "LEG llama adit condor/1 40.00 90.00 0.00 used",
    ]

    drops: List<Text> = ["DROP adit condor/1 40 90 0", "DROP condor/1 adit 40 270 0"]
    expect upload("condor", drops) == "OK 0 2"
    expect sync("condor", before.cursor).lines == [
      "LEG condor adit condor/1 40.00 90.00 0.00 gone",
      "LEG condor condor/1 adit 40.00 270.00 0.00 gone",
    ]
  })
}

test "360° copies 0°, and any bearing copies a reading that's straight up or down" {
  with_three_crews(() => {
    add("condor", [
      "ADD adit condor/n 40 0 0",
      "ADD adit condor/n 40 360 0",
      "ADD adit condor/w 40 0 -90",
      "ADD condor/w adit 40 123 90",
    ])
    expect detail("MARKER condor/n") == "0.00 40.00 4200.00 2.81"
    expect detail("MARKER condor/w") == "0.00 0.00 4160.00 2.81"
    expect_approaches([])
  })
}
