// The stored data, and the rules that every change to it has to follow.
import server/saved_state
import server/store
import ./compass { Checks, Compass, CompassCheck, main_compass }
import ./measurement { Bearing, Edit, Length, Marker, Measurement, Name, Slope }
import ./quota { Usage }
import ./site { Entrance }

data Present {}
data MeasurementIndexes { crew: store.Index<Name> }

MeasurementIndexes is store.Indexes<Measurement, Present> {
  fn add_keys(edit self, measured: Measurement, _row: Present) { @crew.add(measured.crew) }
}

data CheckIndexes { crew: store.Index<Name> }

CheckIndexes is store.Indexes<Compass, CompassCheck> {
  fn add_keys(edit self, checked: Compass, _row: CompassCheck) { @crew.add(checked.crew) }
}

pub type State {
  measurements: store.Table<Measurement, Present, store.InMemory, MeasurementIndexes> =
    store.Table(),

  checks: store.Table<Compass, CompassCheck, store.InMemory, CheckIndexes> = store.Table(),

  usage: store.Table<Name, Usage> = store.Table(),  // For each crew that has any measurements.

  // Counts the uploads that changed something, so that a map can tell whether it's out of date.
  pub readonly revision: Size = 0,

  // Every entrance that a site file has listed, so that a later one can't move it.
  entrances: store.Table<Name, Entrance> = store.Table(),
}

pub State is store.Tables { measurements as store.key_version(2, by: with_main_compass) }

// How measurements were saved before they named their compasses.
data MeasurementV1 {
  crew: Name,
  from: Marker,
  to: Marker,
  length: Length,
  bearing: Bearing,
  slope: Slope,
} where from != to

MeasurementV1 is Ordered

fn with_main_compass(saved: MeasurementV1) -> Measurement? {
  MeasurementV1 { crew, from, to, length, bearing, slope } = saved
  Measurement { crew, from, to, length, bearing, slope, compass: main_compass }
}

pub const database = saved_state.Database<State>.new()

pub State is saved_state.Stored {
  fn rules(before: State, after: State, edit tx: saved_state.Tx) {
    entrances_are_fixed = after.entrances.all_old_rows(before.entrances, _ => false)
    kept_entrances = tx.keeps_rule("an entrance never moves", entrances_are_fixed)
    proved require kept_entrances

    // Otherwise a map that lacks a change could pass for current.
    is_unchanged = after.measurements.all_changes(before.measurements, (_, _, _) => false)
      and after.checks.all_changes(before.checks, (_, _, _) => false)
    is_counted =
      after.revision > before.revision or (after.revision == before.revision and is_unchanged)
    kept_count =
      tx.keeps_rule("the revision rises whenever a measurement or a check changes", is_counted)
    proved require kept_count
  }
}

// ## Entrances

pub data EntranceMoved { name: Name }

// Records the entrances that are new. It fails if one has been moved or left out.
pub fn State.fix_entrances(edit self, entrances: Map<Name, Entrance>) {
  claim every name: Name {
    if (old self).entrances.row(name) is some(fixed) { @entrances.row(name) == fixed }
  }

  for row in @entrances.all() {
    if entrances.get(row.key()) != row.value() { fail EntranceMoved { name: row.key() } }
  }

  for name, entrance in entrances {
    if not @entrances.has(name) { @entrances.insert(name, entrance) }
  }
}

// ## Measurements and checks

// How many lines of an upload changed something.
pub data Receipt { added: Size = 0, dropped: Size = 0 }

pub data UncheckedCompass {}
pub data OverQuota {}

spec fn State.has(self, measured: Measurement) -> Bool { @measurements.row(measured) is not none }

// The last line that names a measurement decides whether it's there.
spec fn is_there_after(edits: [Edit], measured: Measurement, was_there: Bool) -> Bool {
  last = edits.last() else return was_there
  if last == :add(measured) { return true }
  if last == :drop(measured) { return false }
  is_there_after(edits[..edits.size - 1], measured, was_there)
}

// Likewise, the last line that names a compass decides its check.
spec fn check_after(edits: [Edit], checked: Compass, before: CompassCheck?) -> CompassCheck? {
  last = edits.last() else return before
  if last is :check(named, found) and named == checked { return found }
  if last == :uncheck(checked) { return none }
  check_after(edits[..edits.size - 1], checked, before)
}

// If this fails, the State has to be discarded, as a store's change does.
pub fn State.upload(edit self, crew: Name, edits: [Edit]) -> Receipt {
  require edits.all(change => change.crew() == crew)

  // **Uploads.** Every line takes effect, and nothing else is added or lost.
  claim every measured: Measurement {
    if succeeds {
      @has(measured) == is_there_after(edits, measured, (old self).has(measured))
    }
  }

  // No crew can add or drop a measurement of another's.
  claim every measured: Measurement {
    measured.crew == crew or @has(measured) == (old self).has(measured)
  }

  // **Checks.** The same goes for them.
  claim every checked: Compass {
    if succeeds {
      @checks.row(checked) == check_after(edits, checked, (old self).checks.row(checked))
    }
  }

  claim every checked: Compass {
    checked.crew == crew or @checks.row(checked) == (old self).checks.row(checked)
  }

  claim if succeeds {
    @revision > old @revision
      or (@revision == old @revision
        and identical(@measurements, old @measurements)
        and identical(@checks, old @checks))
  }

  var receipt = Receipt {}
  for change in edits {
    match change {
      :add(measurement) => if not @measurements.has(measurement) {
        @measurements.insert(measurement, Present {})
        receipt.added += 1
      }
      :drop(measurement) => if @measurements.has(measurement) {
        @measurements.remove(measurement)
        receipt.dropped += 1
      }
      :check(checked, found) => if @checks.get(checked) != found {
        @checks.put(checked, found)
        receipt.added += 1
      }
      :uncheck(checked) => if @checks.has(checked) {
        @checks.remove(checked)
        receipt.dropped += 1
      }
    }
  }

  if receipt.added + receipt.dropped == 0 { return receipt }

  own = @measurements.all_with_key(it => it.crew, crew).keys()
  if own.any(it => it.compass != main_compass and not @checks.has(Compass.of(it))) {
    fail UncheckedCompass {}
  }

  usage = quota.usage_of(own)
  if usage.measurements == 0 { @usage.remove(crew) } else { @usage.put(crew, usage) }
  if not quota.allows(@usage.all().values()) { fail OverQuota {} }
  if @checks.count_by(it => it.crew, crew) > quota.max_checks_per_crew { fail OverQuota {} }
  @revision += 1
  receipt
}

// What a map is drawn from.
pub data Snapshot { revision: Size, measurements: List<Measurement>, checks: Checks }

pub fn State.snapshot(self) -> Snapshot {
  claim result.revision == @revision
  claim every measured: Measurement { result.measurements.has(measured) == @has(measured) }
  claim every checked: Compass { result.checks.get(checked) == @checks.row(checked) }

  Snapshot {
    revision: @revision,
    measurements: @measurements.all().keys(),
    checks: @checks.all().to_map(),
  }
}
