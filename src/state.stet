// The stored data. Each change is synced to disk before its response is sent.
import server/saved_state { Tx }
import server/store
import ./filter { Filter }

pub type Name = Text where 1 <= it.char_count() <= 100

pub data Design { name: Name, filter: Filter }

pub type State { pub designs: store.Table<Text, Design> = store.Table() }  // by id
pub State is store.Tables

pub State is saved_state.Stored {
  fn rules(_before: State, _after: State, edit _tx: Tx) {}
}

pub const database = saved_state.Database<State>.new()
