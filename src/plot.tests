const slope = Curves {
  frequencies: [0.0, 0.25, 0.5],
  ideal: [[0.0, -40.0, -500.0]],
  rounded: [[10.0, -40.0, -100.0]],
}

test "both curves are drawn to scale, under the headroom's line" {
  svg = response(slope, 0, 12).into_text()
  expect svg.contains("50,58 330,154 610,298") and svg.contains("50,34 330,154 610,298")
  expect svg.contains(`y1="29.2"`) and svg.contains(">20</text>") and svg.contains(">-100</text>")
}

test "a distant headroom doesn't squeeze the curves" {
  svg = response(Curves { ..slope, rounded: [] }, 0, 500).into_text()
  expect svg.count("<polyline") == 1 and svg.contains("50,58 ") and not svg.contains("headroom")
}
