// Responses and tables of word lengths are reused, but never after their filter has changed.
import tasks
import server/scenarios { anonymous, power_loss, start }
import ./form { Fields }
import ./main { with_server }
import ./testing/client {
  delete_with, download, expect_shown, open_table, saved, submit, times_done,
}
import ./testing/forms { Version, lowpass, smooth, tone }
import ./testing/readers { SheetRow, row_for }

with scenarios

test "responses are computed once for all of a design's pages and readers" {
  with_server(() => {
    path = saved(lowpass)
    count = times_done(:responses, () => {
      pages = tasks.map_index(4, _ => anonymous().get(path).body)
      expect pages.all(page => page == pages[0] and page.contains("Stage 2"))
      expect anonymous().get(path).body == pages[0]
      expect anonymous().get("{path}/stages/1").status() == 200
    })

    expect count == 1
  })
}

test "an edit to any part of the filter shows at once, and a new name computes nothing" {
  with_server(() => {
    path = saved(lowpass)
    var sheets: List<Text> = [download(path).body]
    edits = [
      Fields { ..lowpass, poles: "0.8±0.4j, 0.7±0.16j" },
      Fields { ..lowpass, zeros: "-1, -1, 0.3±0.95j" },
      Fields { ..lowpass, word_length: "12" },
      Fields { ..lowpass, gain: "0.01" },
      Fields { ..lowpass, gain: "0.01", headroom: "12" },  // This one no longer clips.
    ]

    for revision, fields in edits {
      expect submit(path, Fields { ..fields, revision }).status() == 303
      expect times_done(:responses, () => sheets.push(download(path).body)) == 1
    }

    expect Set.of(sheets).size == 6
    expect submit(path, Fields { ..edits[4], name: "Renamed", revision: 5 }).status() == 303
    expect times_done(:responses, () => { expect anonymous().get(path).contains("Renamed") }) == 0
  })
}

test "a deleted design is gone, though its responses were cached" {
  with_server(() => {
    path = saved(lowpass)
    other = saved(lowpass)
    expect download(path).status() == 200
    expect delete_with(path, "0").status() == 303
    expect download(path).status() == 404 and anonymous().get("{path}/edit").status() == 404
    expect submit(path, Fields { ..lowpass, revision: 0 }).status() == 404
    expect anonymous().post("{path}/delete", "", :form).status() == 404
    expect download(other).status() == 200
  })
}

test "a reader who is still waiting for the old responses doesn't bring them back" {
  with_server(() => {
    path = saved(Version.first.fields)
    simulate(only: [], () => {
      _ = tasks.map_index(3, i => {
        if i == 1 {
          expect submit(path, Fields { ..Version.zeros.fields, revision: 0 }).status() == 303
          expect_shown(path, :zeros)
        } else {
          expect [Version.first.row, Version.zeros.row].has(download(path).body.lines()[1])
        }
      })
    })

    expect_shown(path, :zeros)
  })
}

test "a table is computed once for all its readers, and not for any other page" {
  with_server(() => {
    path = saved(smooth)
    expect times_done(:word_lengths, () => expect_shown(path, :strayed)) == 0
    count = times_done(:word_lengths, () => {
      pages = tasks.map_index(4, _ => open_table(path).body)
      expect pages.all(page => page == pages[0] and page.contains("8 (saved)"))
      expect submit(path, Fields { ..smooth, name: "Renamed", revision: 0 }).status() == 303
      expect open_table(path).contains("<h1>Renamed: word lengths</h1>")
    })

    expect count == 1
  })
}

test "the table follows an edit to any part of the filter" {
  with_server(() => {
    path = saved(smooth)
    for revision, version in Version.all {
      expect submit(path, Fields { ..version.fields, revision }).status() == 303
      expected = SheetRow.read(version.row)
      row = row_for(open_table(path), expected.word_length)
      expect row[..3]
        == ["{expected.word_length} (saved)", "{expected.error_db} dB", "{expected.peak_db} dB"]
      expect row[3].contains("headroom") == expected.clips
      expect row[3].contains("tolerance") == expected.strays
    }
  })
}

test "a reader who is still waiting for the old table doesn't bring it back" {
  with_server(() => {
    path = saved(Fields { ..tone, headroom: "3" })
    simulate(only: [], () => {
      _ = tasks.map_index(3, i => {
        if i == 1 {
          expect submit(path, Fields { ..tone, revision: 0 }).status() == 303
        }

        page = open_table(path)
        expect page.contains("passes is 3 bits.")
          or (i != 1 and page.contains("No word length passes."))
      })
    })

    expect open_table(path).contains("passes is 3 bits.")
  })
}

type Slot = left | right
type Action = save(Slot, Version) | save_from_older(Slot, Version) | delete(Slot) | lose_power
type Actions = List<Action> where it.size <= 10
data ModelDesign { path: Text, version: Version, revision: Int }

test "the pages and the download always show what was last saved" (actions: Actions) {
  with_server(() => {
    var model = Map<Slot, ModelDesign>()
    for action in actions {
      match action {
        :save(slot, version) => if edit model.get(slot) is some(it) {
          expect submit(it.path, Fields { ..version.fields, revision: it.revision }).status() == 303
          it.version = version
          it.revision += 1
        } else {
          model[slot] = ModelDesign { path: saved(version.fields), version, revision: 0 }
        }
        :save_from_older(slot, version) => if model.get(slot) is some(it) {
          expect submit(it.path, Fields { ..version.fields, revision: it.revision - 1 }).status()
            == 409
        }
        :delete(slot) => if model.swap_remove(slot) is some(it) {
          expect delete_with(it.path, "{it.revision}").status() == 303
          expect download(it.path).status() == 404
        }
        :lose_power => {
          power_loss()
          start([])
        }
      }

      for _, it in model { expect_shown(it.path, it.version) }
    }
  })
}
