// The stored data. Each change is synced to disk before its response is sent.
import error
import server/http { Request }
import server/saved_state { Tx }
import server/store
import ./filter { Filter }

pub type Name = Text where 1 <= it.char_count() <= 100

// `revision` counts the edits, so that an edit or a delete from an older copy can be told apart.
// `date` is when it was last saved, in whole seconds. One from before there were dates has none.
pub data Design { name: Name, filter: Filter, revision: Int = 0, date: Moment? = none }

pub fn Design.is_unchanged_since(self, since: Moment) -> Bool {
  @date is some(date) and date <= since
}

// Only this module can change the designs, so every route keeps to the claims below.
pub type State { pub readonly designs: store.Table<Text, Design> = store.Table() }  // by id
pub State is store.Tables

pub State is saved_state.Stored {
  fn rules(before: State, after: State, edit tx: Tx) {
    is_counted = after.designs.all_changes(before.designs, (_, old_design, new_design) => {
      was = old_design else return true
      now = new_design else return true
      now.revision > was.revision
    })

    kept_revisions = tx.keeps_rule("every edit raises the revision", is_counted)
    proved require kept_revisions

    // Otherwise a build that has the old version would be told to keep it.
    is_redated = after.designs.all_changes(before.designs, (_, old_design, new_design) => {
      was = old_design else return true
      now = new_design else return true
      date = now.date else return false
      earlier = was.date else return true
      date.seconds() > earlier.seconds()
    })

    kept_dates = tx.keeps_rule("every edit gives a later date", is_redated)
    proved require kept_dates
  }
}

pub fn State.add(edit self, id: Str, take design: Design, now: Moment) {
  // No design is replaced.
  claim (old @designs).row(id) is none and @designs.differs_only_at(old @designs, id)
  claim identical(@designs.row(id), some(Design { ..old design, date: now.round_down(1s) }))

  @designs.insert(id, Design { ..design, date: now.round_down(1s) })
}

// A build may have fetched the version that's being replaced earlier in this second, so an edit is
// dated at the next one. Quick edits, or a clock that's set back, still never repeat a date.
fn date_of_edit(previous: Moment?, now: Moment) -> Moment {
  latest = if previous is some(date) { max(date, now) } else { now }
  Moment.from_seconds(latest.seconds() + 1)
}

pub type EditOutcome = saved | missing | outdated(Int)  // with the current revision

// Saves an edit that was made from the copy that had revision `seen`.
pub fn State.save_edit(edit self, id: Str, edited: Design, seen: Int?, now: Moment) -> EditOutcome {
  // An edit is saved just when it was made from the current copy, and otherwise nothing changes.
  spec was = (old @designs).row(id)
  claim (result is :saved) == (was is some(it) and seen == it.revision)
  claim (result is :missing) == (was is none)
  claim if result is :outdated(current) { was?.revision == current }
  claim result is :saved or identical(self, old self)

  // It's saved whole, and then no other edit from that copy can be.
  claim if result is :saved {
    @designs.differs_only_at(old @designs, id)
      and @designs.row(id) is some(saved)
      and saved.name == edited.name
      and identical(saved.filter, edited.filter)
      and seen != saved.revision
  }

  // Its date is the next whole second, or the one after its old date if that's later.
  claim if result is :saved {
    @designs.row(id)?.date is some(date)
      and date
        == Moment.from_seconds(max(now.seconds(), was?.date?.seconds() else now.seconds()) + 1)
  }

  current = @designs.get(id) else return :missing
  if seen != current.revision { return :outdated(current.revision) }
  date = date_of_edit(current.date, now)
  @designs.put(id, Design { ..edited, revision: current.revision + 1, date })
  :saved
}

pub type DeleteOutcome = deleted | missing | outdated(Design)  // with the design as it's saved now

// Deletes a design for someone whose copy of it had revision `seen`.
pub fn State.delete(edit self, id: Str, seen: Int?) -> DeleteOutcome {
  // A design is deleted just when the copy was the current one, and otherwise nothing changes.
  spec was = (old @designs).row(id)
  claim (result is :deleted) == (was is some(it) and seen == it.revision)
  claim (result is :missing) == (was is none)
  claim if result is :outdated(current) { identical(was, some(current)) }
  claim result is :deleted or identical(self, old self)

  // It's gone, and no other design is touched.
  claim if result is :deleted {
    @designs.row(id) is none and @designs.differs_only_at(old @designs, id)
  }

  current = @designs.get(id) else return :missing
  if seen != current.revision { return :outdated(current) }
  @designs.remove(id)
  :deleted
}

pub const database = saved_state.Database<State>.new()

// Fails with 404 if there's no such design.
pub fn find(request: Request, id: Str) -> Design {
  error.found(database.read(request, state => state.designs.get(id)))
}
