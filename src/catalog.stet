// The uploaded models, which all connections share. Each is saved as the text that was uploaded.
import error
import server/rules
import server/saved_state
import server/store
import ./refusal { Refusal }

const max_models = 1_000

pub type State { sources: store.Table<Text, Text> = store.Table(max_rows: max_models) }
pub State is store.Tables

pub State is saved_state.Stored {
  fn rules(_before: State, _after: State, edit _tx: saved_state.Tx) {}
}

pub const database = saved_state.Database<State>.new()

pub fn names() -> List<Text> { database.state().sources.all().keys() }

pub fn source_of(name: Str) -> Text {
  database.state().sources.get(name) else fail Refusal.no_such_model
}

// Adds or replaces a model, and returns once it's on disk.
pub fn save(name: Str, source: Str) {
  database.change(rules.no_caller(), (state, _) => state.sources.put(name, source)) catch e {
    fail refusal_for(e)
  }
}

pub fn delete(name: Str) {
  existed = database.change(rules.no_caller(), (state, _) => {
    was_there = state.sources.has(name)
    state.sources.remove(name)
    was_there
  }) catch e {
    fail refusal_for(e)
  }

  if not existed { fail Refusal.no_such_model }
}

fn refusal_for(failure: error.Error) -> Refusal {
  if failure.server_kind() is :table_full { return :too_many_models }
  Log.line("can't save a change: {failure}")
  if failure.had_no_effect() { :not_saved } else { :maybe_saved }
}
