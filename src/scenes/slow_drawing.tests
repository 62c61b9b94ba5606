// What handhelds are told while a map is slow to draw, or can't be drawn.
import sim
import tasks
import server/scenarios { checkpoint, wait }
import ../compass { Checks }
import ../feed { Feed }
import ../live { Drafter, HelperThread }
import ../main {
  add, first_leg, from_adit, from_rosario, parse_update, restart_after_power_loss, second_leg, send,
  sync, their_warning, Update, upload, warnings, with_three_crews,
}
import ../measurement { Measurement }
import ../site { Site }

with scenarios

// It takes 15 s for each measurement, and is stopped if there are more than two, as it would be if
// it ran out of memory.
type SlowDrafter {}

SlowDrafter is Drafter {
  fn draw(
    self,
    previous: Frozen<Feed>,
    site: Site,
    measurements: [Measurement],
    checks: Checks,
  ) -> Drafter.draw {
    if measurements.size > 2 { panic("out of memory") }
    _ = tasks.sleep(15s * measurements.size)
    with Drafter = HelperThread {} { Drafter.draw(previous, site, measurements, checks) }
  }
}

test "a map that lacks another crew's upload is behind, until it has the warning"
    with Drafter = SlowDrafter {} {
  with_three_crews(() => {
    add("condor", [from_adit])
    add("llama", [from_rosario])  // The map of the first is being drawn.

    expect send("condor", "SYNC\n", 9s) == ""
    first = parse_update(send("condor", "", 2s))
    expect first.kind == "full behind" and first.lines.all(line => line.starts_with("MARKER"))

    // This map is finished after both uploads and after the request, but has only the first upload.
    second = parse_update(send("condor", "{each("SYNC", "WAIT")} {first.cursor}\n"))
    expect second.kind == "changes behind"
    expect second.lines == [
      "MARKER condor/1 40.00 0.00 4200.00 2.81",
      "LEG condor adit condor/1 40.00 90.00 0.00 used",
    ]

    third = parse_update(send("condor", "WAIT {second.cursor}\n", 29s))
    expect third.kind == "changes current" and third.lines[0] == "{their_warning} 3.68 10.00"
  })
}

test "a map that lacks a check is behind" with Drafter = SlowDrafter {} {
  with_three_crews(() => {
    add("condor", [from_adit])
    wait(20s)
    cursor = sync("condor").cursor
    add("llama", ["CHECK b 1 2"])
    expect sync("condor", cursor) == Update { cursor, kind: "changes behind", lines: [] }

    update = sync("condor", cursor)
    expect update.kind == "changes current" and update.lines == ["COMPASS llama b 1.00 2.00"]
  })
}

test "WARNINGS is behind after 10 s, and has the warning once that's drawn"
    with Drafter = SlowDrafter {} {
  with_three_crews(() => {
    add("condor", [from_adit])
    wait(20s)
    add("llama", [from_rosario])
    expect send("condor", "WARNINGS\n", 9s) == ""
    first = parse_update(send("condor", "", 2s))
    first.expect_to_be("full behind", [])

    wait(13s)  // The next request has to wait for the last of the drawing.
    warnings("condor", first.cursor).expect_to_be("changes current", ["{their_warning} 3.68 10.00"])
  })
}

test "a SYNC waits for a map that's nearly drawn" with Drafter = SlowDrafter {} {
  with_three_crews(() => {
    add("condor", [from_adit])
    wait(7s)
    update = parse_update(send("condor", "SYNC\n", 9s))
    expect update.kind == "full current" and update.lines.any(line => line.starts_with("LEG"))
  })
}

test "after a restart the server is busy until it has a map, but takes uploads"
    with Drafter = SlowDrafter {} {
  with_three_crews(() => {
    cursor = sync("condor").cursor
    add("condor", [from_adit])
    restart_after_power_loss()

    expect send("condor", "{each("SYNC", "WAIT", "WARNINGS")} {cursor}\n") == "ERR busy\n"
    add("llama", [from_rosario])
    expect sync("condor", cursor).kind == "full behind"

    wait(30s)
    update = sync("condor", cursor)
    expect update.kind == "full current" and update.lines[0] == "{their_warning} 3.68 10.00"
  })
}

test "a map that can't be drawn stays behind, until the cause is dropped"
    with Drafter = SlowDrafter {} {
  sim.allow_panics(2)
  with_three_crews(() => {
    (cursor, since) = (sync("condor").cursor, checkpoint())
    expect upload("condor", [first_leg, second_leg, from_adit]) == "OK 3 0"
    expect sync("condor", cursor) == Update { cursor, kind: "changes behind", lines: [] }
    expect since.was_logged("can't draw the map")

    drops: List<Text> = ["DROP adit condor/1 10 90 0", "DROP condor/1 condor/2 10 0 0"]
    expect upload("condor", drops) == "OK 0 2"
    update = parse_update(send("condor", "WAIT {cursor}\n", 29s))
    expect update.kind == "changes current" and update.lines.size == 2
  })
}
