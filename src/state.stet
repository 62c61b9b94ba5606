// The stored data, and the rules that every change to it has to follow.
import server/saved_state
import server/store
import ./measurement { Edit, Measurement }

data Present {}

pub type State { measurements: store.Table<Measurement, Present> = store.Table() }

pub State is store.Tables

pub const database = saved_state.Database<State>.new()

pub State is saved_state.Stored {
  fn rules(_before: State, _after: State, edit _tx: saved_state.Tx) {}
}

// How many lines of an upload changed something.
pub data Receipt { added: Size = 0, dropped: Size = 0 }

pub fn State.upload(edit self, edits: [Edit]) -> Receipt {
  var receipt = Receipt {}
  for change in edits {
    match change {
      :add(measurement) => if not @measurements.has(measurement) {
        @measurements.insert(measurement, Present {})
        receipt.added += 1
      }
      :drop(measurement) => if @measurements.has(measurement) {
        @measurements.remove(measurement)
        receipt.dropped += 1
      }
    }
  }

  receipt
}
