// The saved data.
import server/saved_state
import server/store
import ./samples { Sample }
import ./timetable { RunId }

pub type State { samples: store.Table<RunId, Sample> = store.Table(), runs_confirmed: Int = 0 }

pub State is store.Tables

pub const database = saved_state.Database<State>.new()

pub State is saved_state.Stored {
  fn rules(_before: State, _after: State, edit _tx: saved_state.Tx) {}
}

pub fn State.submit(edit self, sample: Sample) -> RunId {
  @runs_confirmed += 1
  id = RunId(@runs_confirmed)
  @samples.insert(id, sample)
  id
}
