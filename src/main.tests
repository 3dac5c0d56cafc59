// These tests run the real server on a simulated network, disk and clock.
import server/scenarios { Reply, anonymous, power_loss, start }
import ./form { Fields }

with scenarios

fn with_server(scenario: fn()) { scenarios.run(main, scenario) }

test "a new server has no designs, and its errors are pages" {
  with_server(() => {
    expect anonymous().get("/").contains("There are no designs yet.")
    missing = anonymous().get("/nowhere")
    expect missing.status() == 404 and missing.contains("<h1>Error 404</h1>")
  })
}

// A fourth-order low-pass filter.
const lowpass = Fields {
  name: "Lowpass",
  poles: "0.8±0.4j, 0.7±0.15j",
  zeros: "-1, -1, 0.28±0.96j",
  word_length: "16",
  headroom: "6",
}

fn encoded(fields: Fields) -> Text {
  pairs: List<(Text, Text)> = [
    ("name", fields.name),
    ("poles", fields.poles),
    ("zeros", fields.zeros),
    ("word_length", fields.word_length),
    ("headroom", fields.headroom),
    ("gain", fields.gain),
  ]

  pairs.map(((name, value)) => "{name}={value.percent_encode()}").join("&")
}

fn submit(path: Str, fields: Fields) -> Reply { anonymous().post(path, encoded(fields), :form) }

// Saves a new design, and returns its page's path.
fn saved(fields: Fields) -> Text {
  reply = submit("/designs", fields)
  expect reply.status() == 303
  reply.header("location")
}

test "a saved design outlasts a power failure" {
  with_server(() => {
    expect anonymous().get("/designs/new").contains(`name="poles"`)
    path = saved(Fields { ..lowpass, name: "<b>Hum</b>" })
    power_loss()
    start([])
    list = anonymous().get("/")
    expect list.contains(path) and list.body.contains("&lt;b&gt;Hum&lt;/b&gt;")
  })
}

test "a refused design comes back as it was typed, and isn't saved" {
  with_server(() => {
    reply = submit("/designs", Fields { ..lowpass, poles: "0.5+0.25j" })
    expect reply.status() == 400 and reply.contains("has no conjugate")
    expect reply.contains("0.5+0.25j</textarea>") and reply.contains(`value="Lowpass"`)
    expect anonymous().get("/").contains("There are no designs yet.")
  })
}

test "a long list of designs comes in pages, newest first" {
  with_server(() => {
    paths = List.filled_by(101, _ => saved(lowpass))
    first = anonymous().get("/")
    expect first.contains(paths[100]) and first.contains(paths[1]) and not first.contains(paths[0])
    link = first.body.cut_text("/?from=").1 else panic("there's a second page")
    second = anonymous().get("/?from={link[..link.find_in(ascii_set("'\"")) else link.size]}")
    expect second.contains(paths[0]) and not second.contains(paths[1])
  })
}
