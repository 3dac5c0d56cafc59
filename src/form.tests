import server/scenarios { Reply, anonymous, power_loss, start }
import ./main { with_server }
import ./testing/client {
  date_on, dated_tone, download, encoded, lines_of, open_editor, saved, submit, words_of,
}
import ./testing/forms { lowpass, tone }
import ./testing/readers { edit_links, field_in, pairs_on, revision_in }

fn valid() -> Fields {
  Fields { ..Fields.blank(), name: " Hum ", poles: "0.9±0.3j", zeros: "-1" }
}

fn refusal_of(fields: Fields) -> Text {
  _ = fields.design() catch refusal { return refusal.message }
  "accepted"
}

test "a filled form is a design" {
  design = Fields { ..valid(), headroom: "6.02", gain: "-2.5e-3" }.design()
  expect design.name == "Hum" and design.filter.word_length == 16
  expect design.filter.headroom == 6.02 and design.filter.gain == -0.0025
  expect design.filter.poles == [:conjugates(0.9, 0.3)] and design.filter.zeros == [:real(-1.0)]
  expect valid().design().filter.gain is none
}

test "a refusal says which field is wrong" {
  expect refusal_of(Fields { ..valid(), name: " " }).contains("name")
  expect refusal_of(Fields { ..valid(), zeros: "x" }).starts_with("Zeros: \"x\"")
  expect refusal_of(Fields { ..valid(), poles: "0.5-0.5j" }).starts_with("Poles: 0.5-0.5j has no")
  expect refusal_of(Fields { ..valid(), poles: "", zeros: "" }).contains("at least one")
}

test "a pole on or outside the unit circle is refused" {
  expect refusal_of(Fields { ..valid(), poles: each("1", "-1.5", "±1j", "0.8±0.8j") })
    .contains("unit circle")
}

test "a number out of range is refused" {
  expect refusal_of(Fields { ..valid(), word_length: each("", "1", "33", "8.5") })
    .contains("word length")
  expect refusal_of(Fields { ..valid(), headroom: each("", "-1", "1001", "0.0001") })
    .contains("headroom")
  expect refusal_of(Fields { ..valid(), gain: each("0", "nan", "2e6") }).contains("gain")
}

test "a design's form gives the same design back" {
  design = Fields {
    ..valid(),
    headroom: each("0", "100", "6.020"),
    gain: each("", "-1.2345678901234567e-30"),
    tolerance: each("", "0.01", "100"),
    depth: each("", "1", "120", "20.001"),
  }.design()

  expect Fields.of(design).design() == design
}

test "a blank tolerance is 0.5 dB, and a blank depth 20" {
  filter = Fields { ..valid(), tolerance: each("", " "), depth: each("", " ") }.design().filter
  expect filter.tolerance == 0.5 and filter.depth == 20
}

test "the labels say what a blank tolerance and a blank depth are" {
  page = Fields.blank().html("/designs").into_text()
  expect page.contains("Tolerance, in dB (blank for 0.5)")
    and page.contains("Depth, in dB (blank for 20)")
}

test "the tolerance and the depth are written as the headroom is" {
  typed = each(" 3.25 ", "+3", "3.", "3.0000", "3.0001", "3e0", "3,5", "3 dB", "nan")
  as_headroom = refusal_of(Fields { ..valid(), headroom: typed })
  expect refusal_of(Fields { ..valid(), tolerance: typed }).contains("tolerance")
    == as_headroom.contains("headroom")
  expect refusal_of(Fields { ..valid(), depth: typed }).contains("depth")
    == as_headroom.contains("headroom")
}

test "a refused design comes back as it was typed, and isn't saved" with scenarios {
  with_server(() => {
    reply = submit("/designs", Fields { ..lowpass, poles: "0.5+0.25j" })
    expect reply.status() == 400 and reply.contains("has no conjugate")
    expect reply.contains("0.5+0.25j</textarea>") and reply.contains(`value="Lowpass"`)
    expect anonymous().get("/").contains("There are no designs yet.")
  })
}

test "a tolerance or a depth that's out of range comes back as it was typed, and isn't saved"
    with scenarios {
  with_server(() => {
    mistakes = ["0", "0.009", "100.001", "x"].map(tolerance => Fields {
      ..tone,
      tolerance,
      depth: "30",
    }) + ["0.999", "121"].map(depth => Fields { ..tone, tolerance: "2", depth })

    path = saved(tone)
    for fields in mistakes {
      for reply in [submit("/designs", fields), submit(path, Fields { ..fields, revision: 0 })] {
        expect reply.status() == 400 and reply.contains("has to be blank, or")
        expect field_in(reply, "tolerance") == fields.tolerance
        expect field_in(reply, "depth") == fields.depth
      }
    }

    expect edit_links(anonymous().get("/")) == ["{path}/edit"]
    expect revision_in(open_editor(path), path) == 0
  })
}

test "a tolerance and a depth outlast a restart, and missing ones are 0.5 and 20" with scenarios {
  with_server(() => {
    strict = saved(Fields { ..tone, tolerance: "0.01", depth: "120" })
    plain = anonymous().post("/designs", "name=Plain&poles=0.5&word_length=16&headroom=6", :form)
    power_loss()
    start([])
    for (path, tolerance, depth) in [
      (strict, "0.01", "120"),
      (plain.header("location"), "0.5", "20"),
    ] {
      editor = open_editor(path)
      expect field_in(editor, "tolerance") == tolerance and field_in(editor, "depth") == depth
    }
  })
}

test "a number is the nearest float, so a tie in decimals may get the odd word" with scenarios {
  with_server(() => {
    // In decimals, a2 is 0.3125, which is halfway between the words 2 and 3.
    expect words_of(saved(Fields { ..tone, poles: "0.1±0.55j", word_length: "5" }))
      == [[8, 0, 0, -2, 3]]
  })
}

test "a comma always separates roots" with scenarios {
  with_server(() => {
    expect lines_of(saved(Fields { ..tone, zeros: "0,5", gain: "0.25" }))
      == ["1,4096,-20480,0,-8192,0,16,14,6.022,false,false,0.003,false"]
  })
}

test "a name may have 100 characters but not 101, and the poles can't be sent twice"
    with scenarios {
  with_server(() => {
    path = saved(Fields { ..tone, name: "é".repeat(100) })
    expect submit("/designs", Fields { ..tone, name: "é".repeat(101) }).status() == 400
    expect anonymous().post("/designs", "{encoded(tone)}&poles=0.5", :form).status() == 400
    expect edit_links(anonymous().get("/")) == ["{path}/edit"]
  })
}

test "the form has an input for each field that a post may have" with scenarios {
  with_server(() => {
    inputs = pairs_on(anonymous().get("/designs/new")).map(((name, _)) => name)
    expect inputs.sorted() == field_names.map(name => "{name}").sorted()
  })
}

test "only a post's body is the form, so a name in its address is ignored" with scenarios {
  with_server(() => {
    for address in ["/designs?zeros=1", "/designs?zeroes=1"] {
      reply = submit(address, tone)
      expect reply.status() == 303
      expect lines_of(reply.header("location"))
        == ["1,16384,0,0,-8192,0,16,14,6.022,false,false,0.003,false"]
    }
  })
}

test "a post with a misspelled field is refused, and changes nothing" with scenarios {
  with_server(() => {
    (path, date) = dated_tone()
    (list, sheet) = (anonymous().get("/").body, download(path).body)
    added = anonymous().post("/designs", "{encoded(tone)}&zeroes=1", :form)
    expect added.status() == 400 and added.contains("zeroes")
    expect anonymous().get("/").body == list

    several = anonymous().post("/designs", "x=1&revision=x&{"y&".repeat(30_000)}", :form)
    expect several.status() == 400 and several.contains("<p>x, y: the form has no such field</p>")

    typed = encoded(Fields { ..tone, poles: "0.25", revision: 0 })
    edited = anonymous().post(path, "{typed}&tolerence=0.1", :form)
    expect edited.status() == 400 and edited.contains("tolerence")
    expect revision_in(open_editor(path), path) == 0
    expect date_on(download(path)) == date and download(path).body == sheet
  })
}

type Encoding = urlencoded | multipart | with_file

// With a file, the field at `odd` is sent as one.
fn post_pairs(path: Str, pairs: [(Text, Text)], encoding: Encoding, odd: Int = -1) -> Reply {
  if encoding is :urlencoded {
    typed = pairs.map(((name, value)) => "{name.percent_encode()}={value.percent_encode()}")
    return anonymous().post(path, typed.join("&"), :form)
  }

  // `multipart.encode` would refuse some names that a caller can still send.
  var body = ""
  for at, (name, value) in pairs {
    quoted = name.replace("\"", "%22").replace("\r", "%0D").replace("\n", "%0A")
    file = if encoding is :with_file and at == odd { `; filename="a.txt"` } else { "" }
    body.add("--b\r\ncontent-disposition: form-data; name=\"{quoted}\"{file}\r\n\r\n{value}\r\n")
  }

  anonymous()
    .with_header("content-type", "multipart/form-data; boundary=b")
    .call_with_bytes("POST", path, "{body}--b--\r\n")
}

// A name that multipart can't carry makes the body malformed, so a refusal can't quote it.
fn can_carry(encoding: Encoding, name: Str) -> Bool {
  if encoding is :urlencoded { return true }
  _ = multipart.encode([:field(name, "")]) catch _ { return false }
  true
}

test "a name that multipart can't carry is refused too" with scenarios {
  with_server(() => {
    pairs = pairs_on(open_editor(saved(tone)))
    for name in ["\u{FFFD}", "a\u{0}", "a\\"] {
      expect post_pairs("/designs", pairs + [(name, "1")], :multipart).status() == 400
    }
  })
}

type Slip = plural | cut | capitals | spaced | bracketed | other(Text)

fn misspelled(name: Str, slip: Slip) -> Text {
  match slip {
    :plural => "{name}s"
    :cut => "{name[1..]}"
    :capitals => name.upper_ascii()
    :spaced => "{name} "
    :bracketed => "{name}[]"
    :other(text) => "<b>{text}"
  }
}

test "a post is saved just when the form has each of its fields, and is otherwise told which not" (
  slip: Slip,
  which: u8,
  place: u8,
  is_blank: Bool,
  encoding: Encoding,
) with scenarios {
  with_server(() => {
    path = saved(tone)
    pairs = pairs_on(open_editor(path))
    (list, sheet) = (anonymous().get("/").body, download(path))
    name = misspelled(pairs[Int(which) % pairs.size].0, slip)
    odd = Int(place) % (pairs.size + 1)
    with_odd = pairs[..odd] + [(name, if is_blank { "" } else { "1" })] + pairs[odd..]
    for action in ["/designs", path] {
      reply = post_pairs(action, with_odd, encoding, odd)
      expect reply.status() == 400 and not reply.body.contains("<b>")
      if can_carry(encoding, name) { expect reply.contains(name) }
    }

    expect anonymous().get("/").body == list and pairs_on(open_editor(path)) == pairs
    expect download(path).body == sheet.body and date_on(download(path)) == date_on(sheet)
    for action in ["/designs", path] { expect post_pairs(action, pairs, encoding).status() == 303 }
  })
}
