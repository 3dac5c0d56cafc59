fn valid() -> Fields {
  Fields { ..Fields.blank(), name: " Hum ", poles: "0.9±0.3j", zeros: "-1" }
}

fn refusal_of(fields: Fields) -> Text {
  _ = fields.design() catch refusal { return refusal.message }
  "accepted"
}

test "a filled form is a design" {
  design = Fields { ..valid(), headroom: "6.02", gain: "-2.5e-3" }.design()
  expect design.name == "Hum" and design.filter.word_length == 16
  expect design.filter.headroom == 6.02 and design.filter.gain == -0.0025
  expect design.filter.poles == [:conjugates(0.9, 0.3)] and design.filter.zeros == [:real(-1.0)]
  expect valid().design().filter.gain is none
}

test "a refusal says which field is wrong" {
  expect refusal_of(Fields { ..valid(), name: " " }).contains("name")
  expect refusal_of(Fields { ..valid(), zeros: "x" }).starts_with("Zeros: \"x\"")
  expect refusal_of(Fields { ..valid(), poles: "0.5-0.5j" }).starts_with("Poles: 0.5-0.5j has no")
  expect refusal_of(Fields { ..valid(), poles: "", zeros: "" }).contains("at least one")
}

test "a pole on or outside the unit circle is refused" {
  expect refusal_of(Fields { ..valid(), poles: each("1", "-1.5", "±1j", "0.8±0.8j") })
    .contains("unit circle")
}

test "a number out of range is refused" {
  expect refusal_of(Fields { ..valid(), word_length: each("", "1", "33", "8.5") })
    .contains("word length")
  expect refusal_of(Fields { ..valid(), headroom: each("", "-1", "1001", "0.0001") })
    .contains("headroom")
  expect refusal_of(Fields { ..valid(), gain: each("0", "nan", "2e6") }).contains("gain")
}

test "a design's form gives the same design back" {
  design = Fields {
    ..valid(),
    headroom: each("0", "100", "6.020"),
    gain: each("", "-1.2345678901234567e-30"),
    tolerance: each("", "0.01", "100"),
    depth: each("", "1", "120", "20.001"),
  }.design()

  expect Fields.of(design).design() == design
}

test "a blank tolerance is 0.5 dB, and a blank depth 20" {
  filter = Fields { ..valid(), tolerance: each("", " "), depth: each("", " ") }.design().filter
  expect filter.tolerance == 0.5 and filter.depth == 20
}

test "the tolerance and the depth are written as the headroom is" {
  typed = each(" 3.25 ", "+3", "3.", "3.0000", "3.0001", "3e0", "3,5", "3 dB", "nan")
  as_headroom = refusal_of(Fields { ..valid(), headroom: typed })
  expect refusal_of(Fields { ..valid(), tolerance: typed }).contains("tolerance")
    == as_headroom.contains("headroom")
  expect refusal_of(Fields { ..valid(), depth: typed }).contains("depth")
    == as_headroom.contains("headroom")
}
