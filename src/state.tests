import ./samples

fn entrances_may_change(make_edit: fn(edit State)) -> Bool {
  var before = State {}
  before.fix_entrances(samples.site().entrances)
  var after = copy before, tx = saved_state.fake_tx("", Moment.epoch())
  make_edit(edit after)
  saved_state.run_rules(before, after, edit tx)
  tx.broken_rule is none
}

test "the store refuses any change that moves or removes an entrance" {
  elsewhere = Entrance { east: 1, north: 2, up: 3 }
  expect entrances_may_change(state => state.entrances.put("pailaviri", elsewhere))
  expect not entrances_may_change(state => state.entrances.put("adit", elsewhere))
  expect not entrances_may_change(state => state.entrances.remove("adit"))
}

test "a crew's usage counts only its own measurements, and ends with the last of them" {
  var state = State {}
  [ours, theirs] = samples.measurements(["a adit a/1 1 0 0", "ab adit a/1 1 0 0"]) else panic("two")
  _ = state.upload("ab", [:add(theirs)])
  _ = state.upload("a", [:add(ours)])
  expect state.usage.get("a")?.measurements == 1
  _ = state.upload("a", [:drop(ours)])
  expect state.usage.all().keys() == ["ab"]
}
