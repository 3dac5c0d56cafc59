// Keeping designs, and listing them.
import server/scenarios { anonymous, power_loss, start }
import ./main { with_server }
import ./state { Name }
import ./testing/client { delete_with, open_editor, saved, submit }
import ./testing/forms { coarse, loud, lowpass, tone }
import ./testing/readers { edit_links }

with scenarios

test "a saved design outlasts a power failure" {
  with_server(() => {
    expect anonymous().get("/designs/new").contains(`name="poles"`)
    path = saved(Fields { ..lowpass, name: "<b>Hum</b>" })
    power_loss()
    start([])
    list = anonymous().get("/")
    expect list.contains(path) and list.body.contains("&lt;b&gt;Hum&lt;/b&gt;")
  })
}

test "whatever fails, a confirmed new design is kept, and a deletion takes no other" {
  with_server(() => {
    kept = saved(loud)
    doomed = saved(loud)
    (added, deleted) = simulate(() => { (submit("/designs", coarse), delete_with(doomed, "0")) })

    expect anonymous().get(kept).contains("12.042 dB")
    if added.end is :status(303) {
      expect anonymous().get(added.header("location")).contains("<h1>Coarse</h1>")
    }

    if deleted.end is :status(303) { expect anonymous().get(doomed).status() == 404 }
  })
}

test "whatever fails, a confirmed edit is kept, and the design is never lost" {
  with_server(() => {
    path = saved(coarse)
    reply =
      simulate(() => submit(path, Fields { ..coarse, name: "Fine", word_length: "9", revision: 0 }))
    page = anonymous().get(path)
    is_edited = page.contains("<h1>Fine</h1>") and page.contains("Words of 9 bits")
    is_as_before = page.contains("<h1>Coarse</h1>") and page.contains("Words of 6 bits")
    expect is_edited or (is_as_before and reply.end is not :status(303))
  })
}

test "a long list of designs comes in pages, newest first" {
  with_server(() => {
    paths = List.filled_by(101, _ => saved(lowpass))
    first = anonymous().get("/")
    expect first.contains(paths[100]) and first.contains(paths[1]) and not first.contains(paths[0])
    link = first.body.cut_text("/?from=").1 else panic("there's a second page")
    second = anonymous().get("/?from={link[..link.find_in(ascii_set("'\"")) else link.size]}")
    expect second.contains(paths[0]) and not second.contains(paths[1])
    expect edit_links(first) + edit_links(second) == paths.reversed().map(path => "{path}/edit")
  })
}

test "a design with an invisible name can be opened from the list" {
  with_server(() => {
    visible = saved(tone)
    invisible = saved(Fields { ..tone, name: "\u{200B}\u{200B}" })
    expect edit_links(anonymous().get("/")) == ["{invisible}/edit", "{visible}/edit"]
    expect open_editor(invisible).contains("value=\"\u{200B}\u{200B}\"")
    expect open_editor(visible).contains(`value="Tone"`)
  })
}

type Names = List<Name> where it.size <= 4

test "whatever its name, each design's row has a link to its own edit page" (names: Names) {
  with_server(() => {
    var editors = List<Text>()
    for name in names {
      if name.is_blank() {
        expect submit("/designs", Fields { ..tone, name }).status() == 400
      } else {
        editors.push("{saved(Fields { ..tone, name })}/edit")
      }
    }

    expect edit_links(anonymous().get("/")) == editors.reversed()
    for editor in editors {
      expect anonymous().get(editor).contains("<h1>Edit design</h1>")
    }
  })
}
