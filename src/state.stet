// The relay's tables, and the rules that every change to them has to follow.
import server/saved_state
import server/store
import ./roster { Name }
import ./trust { Record }

// Tells a student's connection from an earlier one that it replaced.
pub type SessionId = distinct Text

pub type State {
  pub records: store.Table<Name, Record> = store.Table(),

  // The rest isn't saved, since a restart ends every connection.
  pub sessions: store.Table<Name, SessionId, store.Unsaved> = store.Table(),
}

pub State is store.Tables

pub const database = saved_state.Database<State>.new()

pub State is saved_state.Stored {
  // This runs after every change, and nothing is saved if a rule is broken.
  fn rules(_before: State, _after: State, edit _tx: saved_state.Tx) {}
}

// A student has no row until something happens to their record.
pub fn State.record(self, name: Name) -> Record { @records.get(name) else Record() }
