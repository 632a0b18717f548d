// The stored data, and the rules that every change to it has to pass.
import server/saved_state { Tx }
import server/store
import ./story { Story }

pub type State { pub stories: store.Table<Text, Story> = store.Table() }
pub State is store.Tables

pub const database = saved_state.Database<State>.new()

pub State is saved_state.Stored {
  fn rules(_before: State, after: State, edit _tx: Tx) {
    // A new table won't compile until it's listed here. Give it a rule, or write `name: _`.
    State { stories: _ } = after
  }
}
