import ./pairing { Section }

const slope = Curves {
  frequencies: [0.0, 0.25, 0.5],
  ideal: [[0.0, -40.0, -500.0]],
  rounded: [[10.0, -40.0, -100.0]],
}

test "both curves are drawn to scale, under the headroom's line" {
  svg = response(slope, 0, 12).into_text()
  expect svg.contains("50,58 330,154 610,298") and svg.contains("50,34 330,154 610,298")
  expect svg.contains(`y1="29.2"`) and svg.contains(">20</text>") and svg.contains(">-100</text>")
}

test "a node's chart has that node's curves and no other's" {
  flat: List<F64> = [-7.0, -7.0, -7.0]
  three = Curves {
    ..slope,
    ideal: [flat, slope.ideal[0], flat],
    rounded: [flat, slope.rounded[0], flat],
  }

  expect response(three, 1, 12).into_text()
    == response(slope, 0, 12).into_text().replace("stage 1", "stage 2")
}

test "a distant headroom doesn't squeeze the curves" {
  svg = response(Curves { ..slope, rounded: [] }, 0, 500).into_text()
  expect svg.count("<polyline") == 1 and svg.contains("50,58 ") and not svg.contains("headroom")
}

fn stage(poles: Str, zeros: Str) -> Biquad {
  Biquad(Section { poles: roots.parse(poles), zeros: roots.parse(zeros) }, 1.0, 6)
}

test "the plane marks each pole twice, and leaves out a distant zero" {
  svg = plane([stage("0.5±0.51j", "-1, 1000")]).into_text()
  expect svg.count(ideal_color) == 4 and svg.count(rounded_color) == 4
  expect svg.count("<circle") == 1 and svg.contains("20.9")
}

test "the close-up is centered on the ideal pole, and shows where it moved" {
  svg = close_up(stage("0.5±0.51j", "")).into_text()
  expect svg.contains("155,155 165,165") and svg.contains("153,164 167,164")
  expect close_up(stage("", "-1")).text() == ""
}
