// Checks, corrections and the margins for compasses' steady errors.
import tasks
import server/scenarios
import ../main {
  add, are_warned, compass_lines, covers, detail, expect_approaches, first_leg, from_adit,
  from_rosario, restart_after_power_loss, restart_with_site, send, sign_in, site_with_rosario_at,
  site_with_tolerance, sync, their_warning, upload, with_three_crews,
}

with scenarios

// ## Checking compasses

test "every crew sees a check, and only its own crew can change it" {
  with_three_crews(() => {
    add("condor", ["CHECK main -9 0.5"])
    expect upload("condor", ["CHECK main -9.00 0.50"]) == "OK 0 0"
    expect upload("llama", ["UNCHECK main"]) == "OK 0 0"
    add("llama", ["CHECK main 1 2"])
    expect compass_lines("puma")
      == ["COMPASS condor main -9.00 0.50", "COMPASS llama main 1.00 2.00"]

    cursor = sync("puma").cursor
    add("llama", ["CHECK main 1 3"])
    expect upload("condor", ["UNCHECK main"]) == "OK 0 1"
    expect sync("puma", cursor).lines
      == ["COMPASS llama main 1.00 3.00", "COMPASS condor main gone"]
  })
}

test "the checks in an upload apply in order" {
  with_three_crews(() => {
    lines: List<Text> = ["UNCHECK a", "CHECK a 1 1", "CHECK a 2 2", "CHECK b 3 3", "UNCHECK b"]
    expect upload("condor", lines) == "OK 3 1"
    expect compass_lines("condor") == ["COMPASS condor a 2.00 2.00"]
  })
}

test "a malformed line about a compass is refused" {
  with_three_crews(() => {
    for line in [
      "CHECK b 180.01 1",
      "CHECK b 0 10.01",
      "CHECK b 0 -1",
      "CHECK b 0",
      "CHECK llama/b 0 1",
      "UNCHECK",
      "ADD adit condor/1 40 90@ 0",
    ] {
      expect upload("condor", [line]) == "ERR bad 1"
      expect upload("condor", ["CHECK a 0 0", line]) == "ERR bad 2"
    }

    expect compass_lines("condor") == []
  })
}

const eight_checks = List<Text>.filled_by(8, i => "CHECK c{i + 1} -180 10")

test "each crew may have 8 checks when its upload ends" {
  with_three_crews(() => {
    for crew in ["condor", "llama"] { add(crew, eight_checks) }
    expect upload("condor", [from_adit, "CHECK main 0 1"]) == "ERR full"
    expect not sync("condor").lines.any(line => line.starts_with("LEG"))
    expect upload("condor", ["CHECK main 0 1", "UNCHECK c8"]) == "OK 1 1"
  })
}

test "when several handhelds race for a crew's last check, one gets it" {
  with_three_crews(() => {
    add("condor", eight_checks[..7])
    replies = simulate(only: [], () => tasks.map_index(3, i => {
      send("handheld-{i}", "HELLO condor-0123456789ab\nUPLOAD 1\nCHECK new{i} 0 1\n")
    }))

    expect replies.sorted()
      == ["OK condor\nERR full\n", "OK condor\nERR full\n", "OK condor\nOK 1 0\n"]
    expect compass_lines("llama").size == 8
  })
}

test "whatever fails, a check is saved with the rest of its upload, and a confirmed one is kept" {
  with_three_crews(() => {
    reply = simulate(() => upload("condor", [first_leg, "CHECK main 1 2"]))

    sign_in("condor again")
    again = upload("condor again", [first_leg, "CHECK main 1 2"])
    expect again == "OK 0 0" or (again == "OK 2 0" and reply != "OK 2 0")
  })
}

// ## Corrections

test "a check corrects the bearings that were uploaded before it, until it's removed" {
  with_three_crews(() => {
    add("llama", [from_rosario])
    add("condor", ["ADD adit condor/1 40 99 0"])
    expect detail("MARKER condor/1") == "39.51 -6.26 4200.00 2.81"
    expect_approaches(["{their_warning} 5.90 12.22"])

    crew = each("condor", "llama")
    first = sync(crew)
    add("condor", ["CHECK main -9 0"])
    expect sync(crew, first.cursor).lines == [
      "{their_warning} 3.68 10.00",
      "MARKER condor/1 40.00 0.00 4200.00 2.81",
      "COMPASS condor main -9.00 0.00",
    ]

    before_restart = sync(crew)
    expect upload("condor", ["CHECK main -9 0"]) == "OK 0 0"
    restart_after_power_loss()
    second = sync(crew)
    expect second.lines == before_restart.lines

    expect upload("llama", ["UNCHECK main"]) == "OK 0 0"
    expect upload("condor", ["UNCHECK main"]) == "OK 0 1"
    expect sync(crew, second.cursor).lines == [
      "{their_warning} 5.90 12.22",
      "MARKER condor/1 39.51 -6.26 4200.00 2.81",
      "COMPASS condor main gone",
    ]
    expect sync(crew).lines == first.lines
  })
}

// ## Named compasses

test "a named compass needs its own crew's check, for as long as a measurement names it" {
  with_three_crews(() => {
    add("llama", ["CHECK b 0 0"])
    expect upload("condor", ["ADD adit condor/1 40 90@b 0"]) == "ERR compass"
    add("condor", ["ADD adit condor/1 40 90@b 0", "CHECK b 0 0"])
    expect detail("LEG condor adit condor/1 40.00 90.00@b 0.00") == "used"
    expect upload("condor", ["DROP adit condor/1 40 90 0"]) == "OK 0 0"
    expect upload("condor", ["UNCHECK b"]) == "ERR compass"
    expect upload("llama", ["UNCHECK b"]) == "OK 0 1"

    expect upload("condor", ["UNCHECK b", "DROP adit condor/1 40 90@b 0"]) == "OK 0 2"
    expect upload("condor", ["UNCHECK b", "DROP adit condor/1 40 90@b 0"]) == "OK 0 0"
  })
}

test "an unchecked compass is judged before the quotas, and saves nothing" {
  with_three_crews(() => {
    add("condor", eight_checks)
    before = sync("condor")
    expect upload("condor", [first_leg, "CHECK c9 0 0", "ADD adit condor/2 5 0@b 0"])
      == "ERR compass"
    expect sync("condor") == before
    add("condor", [first_leg])
  })
}

// ## Steady errors

test "an unchecked main has the site's tolerance, and a checked one has its own" {
  with_three_crews(() => {
    restart_with_site(site_with_tolerance("2"))
    add("condor", [from_adit])
    add("llama", [from_rosario])
    expect detail("MARKER condor/1") == "40.00 0.00 4200.00 4.21"
    expect detail("MARKER llama/1") == "50.00 0.00 4200.00 5.26"
    expect_approaches(["{their_warning} 0.53 10.00"])
    expect compass_lines("condor") == []

    add("condor", ["CHECK main 0 0.5"])
    expect detail("MARKER condor/1") == "40.00 0.00 4200.00 3.16"
    expect detail("MARKER llama/1") == "50.00 0.00 4200.00 5.26"
    expect_approaches(["{their_warning} 1.58 10.00"])
  })
}

test "the allowances for two compasses add up, and a shaft needs none" {
  with_three_crews(() => {
    restart_with_site(site_with_tolerance("2"))
    add("condor", [from_adit, "ADD condor/1 condor/2 30 0 0", "ADD adit condor/w 40 0 -90"])
    expect detail("MARKER condor/2") == "40.00 30.00 4200.00 5.26"
    expect detail("MARKER condor/w") == "0.00 0.00 4160.00 2.81"

    expect upload("condor", [
      "DROP condor/1 condor/2 30 0@main 0",
      "ADD condor/1 condor/2 30 355@b 0",
      "CHECK b 5 2",
    ]) == "OK 2 1"
    expect detail("MARKER condor/2") == "40.00 30.00 4200.00 5.96"
    expect detail("LEG condor condor/1 condor/2 30.00 355.00@b 0.00") == "used"
  })
}

test "a tie shares out both crews' steady errors, and the entrances get none" {
  with_three_crews(() => {
    restart_with_site(site_with_tolerance("2"))
    add("condor", [from_adit])
    add("llama", [from_rosario, "ADD llama/1 condor/1 10 270 0"])
    expect detail("MARKER condor/1") == "40.00 0.00 4200.00 3.88"
    expect detail("MARKER llama/1") == "50.00 0.00 4200.00 3.57"
    expect detail("MARKER adit") == "0.00 0.00 4200.00 0.00"
    expect detail("MARKER rosario") == "100.00 0.00 4200.00 0.00"
  })
}

fn add_long_tunnel(crew: Str, start: Str, bearing: Int, legs: Size = 50, length: Int = 10) {
  lines = List<Text>.filled_by(legs, i => {
    from: Text = if i == 0 { start } else { "{crew}/{i}" }
    "ADD {from} {crew}/{i + 1} {length} {bearing} 0"
  })

  add(crew, lines)
}

test "faces 5 m apart and 500 m in get a warning, once the site allows for their compasses" {
  far_apart = site_with_rosario_at("1005")
  with_three_crews(site: far_apart, scene: () => {
    add_long_tunnel("condor", "adit", 93)
    add_long_tunnel("llama", "rosario", 273)
    expect detail("MARKER condor/50") == "499.31 -26.17 4200.00 5.15"
    expect_approaches([])

    restart_with_site(site_with_tolerance("3", far_apart))
    expect detail("MARKER condor/50") == "499.31 -26.17 4200.00 31.33"
    warning = "WARNING condor condor/49 condor/50 llama llama/49 llama/50 0.00 52.73"
    expect sync("condor").lines.has(warning) and sync("llama").lines.has(warning)
  })
}

test "margins cover a slip that's noticed, though the compasses' errors hide part of it" {
  with_three_crews(() => {
    restart_with_site(site_with_tolerance("2"))
    add("condor", ["ADD adit condor/0 40 272 0", "ADD condor/25 llama/25 60 92 0"])
    add_long_tunnel("condor", "condor/0", 2, legs: 25, length: 20)
    add_long_tunnel("llama", "rosario", 358, legs: 25, length: 20)
    add("puma", ["CHECK main 0 0", "ADD rosario puma/1 80 0 0", "ADD puma/1 puma/2 55 270 0"])
    expect covers("condor/0", 40.0, 0.0) and covers("condor/4", 40.0, 80.0)
    expect are_warned("condor", "puma")
  })
}

test "a check can bring back a reading, and make or unmake a copy" {
  with_three_crews(() => {
    add("condor", [from_adit])
    add("llama", ["CHECK b 0 0", "ADD condor/1 adit 40 250@b 0"])
    backsight = "LEG llama condor/1 adit 40.00 250.00@b 0.00"
    expect detail(backsight) == "set-aside 13.89"
    expect detail("MARKER condor/1") == "40.00 0.00 4200.00 20.67"

    // A reading that's set aside moves nothing. But it may be right, apart from its compass's
    // error.
    add("llama", ["CHECK b 0 10"])
    expect detail("MARKER condor/1") == "40.00 0.00 4200.00 27.64"
    expect covers("condor/1", 34.64, 20.0)

    add("llama", ["CHECK b 20 3"])
    expect detail(backsight) == "used"
    expect detail("LEG condor adit condor/1 40.00 90.00 0.00") == "used"
    expect detail("MARKER condor/1") == "40.00 0.00 4200.00 4.91"

    add("llama", ["CHECK b 20.01 3"])
    expect detail("MARKER condor/1") == "40.00 0.00 4200.00 3.04"
  })
}

test "copies keep their margin if they name the compasses that made them, but not under one name" {
  with_three_crews(() => {
    restart_with_site(site_with_tolerance("2"))
    add("llama", ["ADD adit condor/1 200 0 0"])
    add("puma", ["CHECK main 5 2", "ADD condor/1 condor/2 190 175 0"])  // It doubles back.
    expect detail("MARKER condor/2") == "0.00 10.00 4200.00 32.89"

    add("condor", [
      "CHECK llama 0 2",
      "CHECK puma 5 2",
      "ADD adit condor/1 200 0@llama 0",
      "ADD condor/1 condor/2 190 175@puma 0",
    ])
    expect detail("MARKER condor/2") == "0.00 10.00 4200.00 32.89"

    // Taken as one compass's, the two errors would all but cancel.
    expect upload("condor", [
      "DROP adit condor/1 200 0@llama 0",
      "DROP condor/1 condor/2 190 175@puma 0",
      "ADD adit condor/1 200 0 0",
      "ADD condor/1 condor/2 190 180 0",
    ]) == "OK 2 2"
    expect detail("MARKER condor/2") == "0.00 10.00 4200.00 19.62"
  })
}

test "a copy goes stale when the crew that measured changes its check, until its own check follows" {
  with_three_crews(() => {
    add("llama", [from_adit])
    add("condor", ["CHECK llama-main 0 0", "ADD adit condor/1 40 90@llama-main 0"])
    expect detail("MARKER condor/1") == "40.00 0.00 4200.00 2.81"
    add("llama", ["CHECK main 4 0"])
    expect detail("MARKER condor/1") == "39.95 -1.40 4200.00 1.99"
    add("condor", ["CHECK llama-main 4 0"])
    expect detail("MARKER condor/1") == "39.90 -2.79 4200.00 2.81"
  })
}
