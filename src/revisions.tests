// Editing and deleting a design, from its current copy or from an older one.
import tasks
import server/scenarios { Reply, anonymous, power_loss, start }
import ./form { Fields }
import ./main { with_server }
import ./testing/client {
  a1_of, delete_with, download, expect_shown, open_editor, save_from, saved, submit, words_of,
}
import ./testing/forms { TonePole, Version, coarse, lowpass, tone }
import ./testing/readers { between, field_in, revision_in }

with scenarios

fn delete_from(page: Reply, path: Str) -> Reply {
  delete_with(path, revision_in(page, "{path}/delete").map(revision => "{revision}") else "")
}

// Saves Tone, opens its edit page twice, and saves the pole 0.25 from the first. Returns the
// design's path and the second page.
fn tone_and_older_page() -> (Text, Reply) {
  path = saved(tone)
  (first, second) = (open_editor(path), open_editor(path))
  expect save_from(first, path, Fields { ..tone, poles: "0.25" }).status() == 303
  (path, second)
}

fn expect_not_deleted(reply: Reply, pole: Str) {
  expect reply.status() == 409 and reply.contains("<h1>Edit design</h1>")
  expect between(reply.body, "role='alert'>", "</p>")
    == "Someone has saved this design since you opened it, so it wasn&#39;t deleted. "
      + "Their version is below. Deleting again will remove it."
  expect reply.contains(">{pole}</textarea>")
}

fn expect_gone(path: Str) {
  for page in [
    path,
    "{path}/edit",
    "{path}/stages/1",
    "{path}/word-lengths",
    "{path}/coefficients.csv",
  ] {
    expect anonymous().get(page).status() == 404
  }
}

test "an edit replaces the whole design, so a field that's left out is blank" {
  with_server(() => {
    path = saved(Fields { ..tone, zeros: "-1", gain: "0.25", tolerance: "0.1", depth: "40" })
    expect words_of(path) == [[4096, 4096, 0, -8192, 0]]
    typed = "name=Tone&poles=0.5&word_length=16&headroom=20&revision=0"
    expect anonymous().post(path, typed, :form).status() == 303
    expect words_of(path) == [[8192, 0, 0, -8192, 0]]
    editor = open_editor(path)
    expect ["gain", "tolerance", "depth"].map(name => field_in(editor, name)) == ["", "0.5", "20"]
  })
}

test "an edit from an older copy is refused, and can then be sent again" {
  with_server(() => {
    path = saved(lowpass)
    form = anonymous().get("{path}/edit")
    expect form.contains("0.8±0.4j") and form.contains(`name="revision" value="0"`)
    expect submit(path, Fields { ..lowpass, name: "Ann's", revision: 0 }).status() == 303
    late = submit(path, Fields { ..lowpass, name: "Bo's", revision: 0 })
    expect late.status() == 409
      and late.contains("Bo's")
      and late.contains(`name="revision" value="1"`)
    expect submit(path, lowpass).status() == 409
    expect submit(path, Fields { ..lowpass, poles: "2", revision: 1 }).status() == 400
    expect anonymous().get(path).contains("Ann's")
    expect submit(path, Fields { ..lowpass, name: "Bo's", revision: 1 }).status() == 303
  })
}

// Otherwise mending the mistake and saving again would replace the newer design unasked.
test "an older copy that's refused for a mistake is still an older copy" {
  with_server(() => {
    path = saved(lowpass)
    for revision in 0..2 {
      expect submit(path, Fields { ..coarse, revision }).status() == 303
    }

    refused = submit(path, Fields { ..lowpass, poles: "2", revision: 1 })
    expect refused.status() == 400 and refused.contains(`name="revision" value="1"`)
    expect anonymous().get("{path}/edit").contains(`name="revision" value="2"`)
  })
}

test "of two edits at once, just one is saved" {
  with_server(() => {
    path = saved(coarse)
    statuses = simulate(only: [], () => {
      tasks.map_index(
        2,
        i => submit(path, Fields { ..coarse, name: "Edit {i}", revision: 0 }).status(),
      )
    })

    expect statuses.sorted() == [303, 409]
    expect anonymous().get(path).contains(if statuses[0] == 303 { "Edit 0" } else { "Edit 1" })
  })
}

test "a delete from an older page is refused, and works from the page that it gets back" {
  with_server(() => {
    (path, older) = tone_and_older_page()
    refused = delete_from(older, path)
    expect_not_deleted(refused, "0.25")
    expect a1_of(path) == -4096
    deleted = delete_from(refused, path)
    expect deleted.status() == 303 and deleted.header("location") == "/"
    expect_gone(path)
    power_loss()
    start([])
    expect_gone(path)
  })
}

test "a second delete is refused too if another save has landed" {
  with_server(() => {
    (path, older) = tone_and_older_page()
    refused = delete_from(older, path)
    expect_not_deleted(refused, "0.25")
    expect save_from(open_editor(path), path, Fields { ..tone, poles: "0.75" }).status() == 303
    expect_not_deleted(delete_from(refused, path), "0.75")
    expect a1_of(path) == -12_288
  })
}

test "an older page that comes back for a mistake still can't delete" {
  with_server(() => {
    (path, older) = tone_and_older_page()
    mistaken = save_from(older, path, Fields { ..tone, word_length: "33" })
    expect mistaken.status() == 400
    expect_not_deleted(delete_from(mistaken, path), "0.25")
    expect a1_of(path) == -4096
  })
}

test "a mistaken edit that had no revision doesn't come back with one" {
  with_server(() => {
    path = saved(tone)
    mistaken = submit(path, Fields { ..tone, word_length: "33" })
    expect mistaken.status() == 400
    expect save_from(mistaken, path, Fields { ..tone, poles: "0.25" }).status() == 409
    expect_not_deleted(delete_from(mistaken, path), "0.5")
  })
}

test "the page that an outdated edit gets back can delete" {
  with_server(() => {
    (path, older) = tone_and_older_page()
    warned = save_from(older, path, Fields { ..tone, word_length: "12" })
    expect warned.status() == 409
    expect delete_from(warned, path).status() == 303
    expect_gone(path)
  })
}

test "a script's delete needs the current revision" {
  with_server(() => {
    path = saved(tone)
    expect submit(path, Fields { ..tone, revision: 0 }).status() == 303
    for revision in ["", "0", "2", "-1"] { expect_not_deleted(delete_with(path, revision), "0.5") }
    for revision in ["x", "1.0"] { expect delete_with(path, revision).status() == 400 }
    expect_not_deleted(anonymous().post("{path}/delete", "", :form), "0.5")
    expect revision_in(open_editor(path), path) == 1
    expect delete_with(path, "1").status() == 303
    expect delete_with(path, "1").status() == 404 and delete_with(path, "x").status() == 400
  })
}

test "a delete ignores an unknown field, and a later edit gets 404 unless it can't be read" {
  with_server(() => {
    path = saved(tone)
    expect anonymous().post("{path}/delete", "revision=0&force=1", :form).status() == 303
    typed = "name=Tone&poles=0.5&word_length=16&headroom=20&gain=1"
    for (revision, status) in [
      ("0", 404),
      ("9223372036854775807", 404),
      ("9223372036854775808", 400),
    ] {
      expect anonymous().post(path, "{typed}&revision={revision}", :form).status() == status
    }

    misspelled = anonymous().post(path, "{typed}&revision=0&zeroes=1", :form)
    expect misspelled.status() == 400 and misspelled.contains("zeroes")
  })
}

test "of an edit and a delete at once, just one is done" {
  count = each(1, 20)  // A short run can be tried in many more orders.
  with_server(() => {
    paths = List.filled_by(count, _ => saved(tone))
    statuses = simulate(only: [], () => {
      paths.map(path => tasks.map_index(2, i => {
        if i == 0 {
          submit(path, Fields { ..tone, poles: "0.25", revision: 0 }).status()
        } else {
          delete_with(path, "0").status()
        }
      }))
    })

    for i, path in paths {
      if statuses[i][0] == 303 {
        expect statuses[i][1] == 409 and a1_of(path) == -4096
      } else {
        expect statuses[i] == [404, 303] and download(path).status() == 404
      }
    }
  })
}

type Side = left | right
type Press = reload | save(TonePole) | save_mistake | save_mistake_with_no_revision | delete
type Presses = List<(Side, Press)> where it.size <= 16

// `is_informed` says that the tab has shown the latest save, or has warned of it.
data Tab { page: Reply, is_informed: Bool }

// Presses buttons in two tabs on a new Tone, and returns how many presses it took to delete it, or
// all of them. It never counts revisions, and only sends what each page's own forms hold.
fn press_until_deleted(presses: [(Side, Press)]) -> Int {
  path = saved(tone)
  mistake = Fields { ..tone, word_length: "33" }
  var tabs = Map.of(Side.all, side => (side, Tab { page: open_editor(path), is_informed: true }))
  var kept = TonePole.middle
  for done, (side, press) in presses {
    tab = tabs.get(side) else panic("both tabs are open")
    match press {
      :reload => tabs[side] = Tab { page: open_editor(path), is_informed: true }
      :save(pole) => {
        page = save_from(tab.page, path, Fields { ..tone, poles: pole.typed })
        expect page.status() == if tab.is_informed { 303 } else { 409 }
        if tab.is_informed {
          kept = pole
          for _, edit it in tabs { it.is_informed = false }  // The saver goes back to its old page.
        } else {
          tabs[side] = Tab { page, is_informed: true }
        }
      }
      :save_mistake => tabs[side] = Tab { ..tab, page: save_from(tab.page, path, mistake) }
      :save_mistake_with_no_revision => tabs[side] = Tab {
        page: submit(path, mistake),
        is_informed: false,
      }
      :delete => {
        page = delete_from(tab.page, path)
        if tab.is_informed {
          expect page.status() == 303
          expect_gone(path)
          return done + 1
        }

        expect_not_deleted(page, kept.typed)
        tabs[side] = Tab { page, is_informed: true }
      }
    }

    expect a1_of(path) == kept.a1
  }

  presses.size
}

test "a save is only lost to a page that has shown it or warned of it" (presses: Presses) {
  with_server(() => {
    bystander = saved(Version.first.fields)
    var done = 0
    while done < presses.size { done += press_until_deleted(presses[done..]) }
    expect_shown(bystander, :first)
  })
}
