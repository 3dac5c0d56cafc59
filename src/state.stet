// The stored data. Each change is synced to disk before its response is sent.
import error
import server/http { Request }
import server/saved_state { Tx }
import server/store
import ./filter { Filter }

pub type Name = Text where 1 <= it.char_count() <= 100

pub data Design { name: Name, filter: Filter }

pub type State { pub designs: store.Table<Text, Design> = store.Table() }  // by id
pub State is store.Tables

pub State is saved_state.Stored {
  fn rules(_before: State, _after: State, edit _tx: Tx) {}
}

pub const database = saved_state.Database<State>.new()

// Fails with 404 if there's no such design.
pub fn find(request: Request, id: Str) -> Design {
  error.found(database.read(request, state => state.designs.get(id)))
}
