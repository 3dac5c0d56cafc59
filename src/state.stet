// The stored data. Each change is synced to disk before its response is sent.
import error
import server/http { Request }
import server/saved_state { Tx }
import server/store
import ./filter { Filter }

pub type Name = Text where 1 <= it.char_count() <= 100

// `revision` counts the edits, so that one made from an older copy can be told apart.
pub data Design { name: Name, filter: Filter, revision: Int = 0 }

pub type State { pub designs: store.Table<Text, Design> = store.Table() }  // by id
pub State is store.Tables

pub State is saved_state.Stored {
  fn rules(before: State, after: State, edit tx: Tx) {
    is_counted = after.designs.all_changes(before.designs, (_, old_design, new_design) => {
      was = old_design else return true
      now = new_design else return true
      now.revision > was.revision
    })

    kept_revisions = tx.keeps_rule("every edit raises the revision", is_counted)
    proved require kept_revisions
  }
}

pub const database = saved_state.Database<State>.new()

// Fails with 404 if there's no such design.
pub fn find(request: Request, id: Str) -> Design {
  error.found(database.read(request, state => state.designs.get(id)))
}
