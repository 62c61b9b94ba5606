// How a handheld catches up, by SYNC, WARNINGS and WAIT.
import tasks
import server/scenarios { checkpoint, send_sigterm, write_bytes }
import ../main {
  add, from_adit, from_rosario, parse_update, restart_after_power_loss, send, sync, their_warning,
  Update, upload, warnings, with_three_crews, with_two_faces,
}

with scenarios

// ## Catching up

test "a handheld gets the whole map, and then just the markers that have moved" {
  with_three_crews(() => {
    expect upload("condor", [from_adit, "ADD condor/7 condor/8 5 0 0"]) == "OK 2 0"
    first = sync("condor")
    expect first.kind == "full current"
    expect first.lines == [
      "MARKER adit 0.00 0.00 4200.00 0.00",
      "MARKER condor/1 40.00 0.00 4200.00 2.81",
      "MARKER condor/7 unlocated",
      "MARKER condor/8 unlocated",
      "MARKER rosario 100.00 0.00 4200.00 0.00",
      "LEG condor adit condor/1 40.00 90.00 0.00 used",
      "LEG condor condor/7 condor/8 5.00 0.00 0.00 unlocated",
    ]

    expect upload("condor", ["ADD condor/1 rosario 61.3 90 0"]) == "OK 1 0"
    second = sync("condor", first.cursor)
    expect second.kind == "changes current"
    expect second.lines == [
      "MARKER condor/1 39.61 0.00 4200.00 2.36",
      "LEG condor condor/1 rosario 61.30 90.00 0.00 used",
    ]
    expect sync("condor", second.cursor) == Update { ..second, lines: [] }
  })
}

test "after a restart the map is the same, and is sent afresh" {
  with_three_crews(() => {
    add("condor", [from_adit])
    before = sync("condor")
    restart_after_power_loss()
    expect upload("condor", [from_adit]) == "OK 0 0"
    after = sync("condor", before.cursor)
    expect after.kind == "full current" and after.lines == before.lines
  })
}

test "crews that upload at once each see their own work, and end up with the same map" {
  with_three_crews(() => {
    work = [("condor", from_adit), ("llama", from_rosario)]
    updates = simulate(only: [], () => tasks.map(work, ((crew, line)) => {
      expect upload(crew, [line]) == "OK 1 0"
      update = sync(crew)
      expect update.kind == "full current" and update.lines.any(it => it.starts_with("LEG {crew}"))
      update.lines + sync(crew, update.cursor).lines
    }))

    expect updates.any(lines => lines.has("{their_warning} 3.68 10.00"))
    expect sync("condor").lines == sync("llama").lines
    expect sync("condor").lines[0] == "{their_warning} 3.68 10.00"
  })
}

// ## Just the warnings

test "WARNINGS has a crew's own warnings, and nothing else" {
  with_three_crews(() => {
    warnings("condor").expect_to_be("full current", [])
    add("condor", [from_adit])
    add("llama", [from_rosario])
    for crew in ["condor", "llama"] {
      warnings(crew).expect_to_be("full current", ["{their_warning} 3.68 10.00"])
    }

    warnings("puma").expect_to_be("full current", [])
    warnings("condor", warnings("condor").cursor).expect_to_be("changes current", [])
  })
}

test "WARNINGS carries on from a SYNC, and leaves the rest for the next SYNC or WAIT" {
  with_two_faces(() => {
    whole = sync("condor")
    expect whole.kind == "full current" and whole.lines.size == 7
    add("llama", ["CHECK main 0 2"])
    update = warnings("condor", whole.cursor)
    update.expect_to_be("changes current", ["{their_warning} 1.93 10.00"])

    cursor = each(update.cursor, warnings("condor", update.cursor).cursor)
    parse_update(send("condor", "{each("SYNC", "WAIT")} {cursor}\n", 1s))
      .expect_to_be("changes current", [
        "MARKER llama/1 50.00 0.00 4200.00 5.26",
        "COMPASS llama main 0.00 2.00",
      ])
  })
}

test "a handheld that has only its warnings gets the whole map from a SYNC or WAIT" {
  with_two_faces(() => {
    first = warnings("condor")
    cursor = each(first.cursor, warnings("condor", first.cursor).cursor)
    update = parse_update(send("condor", "{each("SYNC", "WAIT")} {cursor}\n", 1s))
    expect update == sync("condor")
  })
}

test "a handheld that has the latest map can still wait after WARNINGS" {
  with_two_faces(() => {
    cursor = warnings("condor", sync("condor").cursor).cursor
    expect send("condor", "WAIT {cursor}\n", 29s) == ""
  })
}

test "WARNINGS says when a warning has gone, and a NEARBY has taken its place" {
  with_two_faces(() => {
    cursor = warnings("condor").cursor
    expect upload("llama", ["DROP rosario llama/1 50 270 0", "ADD rosario llama/1 30 270 0"])
      == "OK 1 1"
    nearby = "NEARBY condor adit condor/1 llama llama/1 rosario 25.07 30.00"
    warnings("condor", cursor).expect_to_be("changes current", [nearby, "{their_warning} gone"])
    warnings("condor").expect_to_be("full current", [nearby])
  })
}

test "WARNINGS has no lines for a change that's only to the map" {
  with_two_faces(() => {
    cursor = warnings("condor").cursor
    add("puma", ["ADD puma/1 puma/2 10 0 0"])
    warnings("condor", cursor).expect_to_be("changes current", [])
  })
}

test "WARNINGS has a warning between a crew's own workings, for that crew alone" {
  with_three_crews(() => {
    add("condor", [from_adit])
    add("condor", ["ADD rosario condor/2 50 270 0"])
    own = "WARNING condor adit condor/1 condor condor/2 rosario 3.68 10.00"
    warnings("condor").expect_to_be("full current", [own])
    warnings("llama").expect_to_be("full current", [])
  })
}

test "WARNINGS starts afresh from nonsense, another crew's cursor or one from before a restart" {
  with_two_faces(() => {
    (own, lines) = (warnings("condor").cursor, ["{their_warning} 3.68 10.00"])
    warnings("condor", "x").expect_to_be("full current", lines)
    warnings("condor", warnings("llama").cursor).expect_to_be("full current", lines)
    restart_after_power_loss()
    warnings("condor", own).expect_to_be("full current", lines)
  })
}

test "WARNINGS needs a HELLO, and takes one word at most" {
  with_three_crews(() => {
    (connection, line, error) =
      each(("stranger", "WARNINGS", "denied"), ("condor", "WARNINGS a b", "unknown"))
    reply = write_bytes(connection, "{line}\n", 1s)
    expect reply.bytes() == "ERR {error}\n"
    expect reply.is_closed()
  })
}

// ## Waiting for news

test "a handheld that's waiting is warned as soon as another crew uploads" {
  with_three_crews(() => {
    add("condor", [from_adit])
    cursor = sync("condor").cursor
    update = simulate(only: [], () => {
      (reply, _) = tasks.all(
        () => send("condor", "WAIT {cursor}\n", 5s),
        () => upload("llama", [from_rosario]),
      )
      parse_update(reply)
    })

    expect update.kind == "changes current" and update.lines[0] == "{their_warning} 3.68 10.00"

    // One that has missed something doesn't wait.
    expect parse_update(send("condor", "WAIT {cursor}\n", 1s)) == update
  })
}

test "a changed check ends a wait, and a repeated one doesn't" {
  with_three_crews(() => {
    add("llama", ["CHECK b 1 2"])
    expect send("condor", "WAIT {sync("condor").cursor}\n", 1s) == ""
    expect upload("llama", ["CHECK b 1 2"]) == "OK 0 0"
    expect send("condor", "", 1s) == ""
    add("llama", ["CHECK b 1 3"])
    expect parse_update(send("condor", "", 1s)).lines == ["COMPASS llama b 1.00 3.00"]
  })
}

test "uploads that leave nothing changed keep the map, which a WAIT with a bad cursor gets at once" {
  with_two_faces(() => {
    usual = sync("condor").lines
    expect usual.size == 7
    expect send("condor", "UPLOAD 0\n") == "OK 0 0\n"
    expect upload("condor", ["ADD adit condor/9 5 0 0", "DROP adit condor/9 5 0 0"]) == "OK 1 1"
    for cursor in ["x", sync("llama").cursor] {
      parse_update(send("condor", "WAIT {cursor}\n", 1s)).expect_to_be("full current", usual)
    }
  })
}

test "a wait ends after 30 quiet seconds, or at the next request" {
  with_three_crews(() => {
    cursor = sync("condor").cursor
    no_news = "MAP {cursor} changes current 0\n"
    expect send("condor", "WAIT {cursor}\n", 29s) == ""
    expect send("condor", "", 2s) == no_news

    expect send("condor", "WAIT {cursor}\n", 1s) == ""
    expect send("condor", "UPLOAD 1\n{from_adit}\n", 1s) == "{no_news}OK 1 0\n"
  })
}

test "a shutdown doesn't wait for a handheld that's waiting" {
  with_three_crews(() => {
    expect send("condor", "WAIT {sync("condor").cursor}\n", 1s) == ""
    since = checkpoint()
    send_sigterm()
    expect since.exit_codes() == [0]
    expect checkpoint().at - since.at < 1000
  })
}
