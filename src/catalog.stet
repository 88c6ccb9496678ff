// The uploaded models, which all connections share. Each is saved as the text that was uploaded.
import server/saved_state
import server/store

const max_models = 1_000

pub type State { sources: store.Table<Text, Text> = store.Table(max_rows: max_models) }
pub State is store.Tables

pub State is saved_state.Stored {
  fn rules(_before: State, _after: State, edit _tx: saved_state.Tx) {}
}

pub const database = saved_state.Database<State>.new()

pub fn names() -> List<Text> { database.state().sources.all().keys() }
