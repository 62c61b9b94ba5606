import ./samples

fn measured(length: Int) -> Measurement { samples.measurements(["a adit a/1 {length} 0 0"])[0] }

fn is_allowed(make_edit: fn(edit State)) -> Bool {
  var before = State {}
  before.fix_entrances(samples.site().entrances)
  _ = before.upload("a", [:add(measured(1))])
  var after = copy before, tx = saved_state.fake_tx("", Moment.epoch())
  make_edit(edit after)
  saved_state.run_rules(before, after, edit tx)
  tx.broken_rule is none
}

test "the store refuses any change that moves or removes an entrance" {
  elsewhere = Entrance { east: 1, north: 2, up: 3 }
  expect is_allowed(state => state.entrances.put("pailaviri", elsewhere))
  expect not is_allowed(state => state.entrances.put("adit", elsewhere))
  expect not is_allowed(state => state.entrances.remove("adit"))
}

test "the store refuses any change that would let an old map pass for current" {
  expect is_allowed(state => _ = state.upload("a", [:drop(measured(1)), :add(measured(2))]))
  expect not is_allowed(state => state.measurements.insert(measured(2), Present {}))
  expect not is_allowed(state => state.measurements.remove(measured(1)))
  expect not is_allowed(state => state.revision = 0)

  (checked, found) =
    (Compass { crew: "a", name: "b" }, CompassCheck { correction: 1, tolerance: 2 })
  expect is_allowed(state => _ = state.upload("a", [:check(checked, found)]))
  expect not is_allowed(state => state.checks.put(checked, found))
}

test "a crew's usage counts only its own measurements, and ends with the last of them" {
  var state = State {}
  [ours, theirs] = samples.measurements(["a adit a/1 1 0 0", "ab adit a/1 1 0 0"]) else panic("two")
  _ = state.upload("ab", [:add(theirs)])
  _ = state.upload("a", [:add(ours)])
  expect state.usage.get("a")?.measurements == 1
  _ = state.upload("a", [:drop(ours)])
  expect state.usage.all().keys() == ["ab"]
}
