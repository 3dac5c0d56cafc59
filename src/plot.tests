import ./testing/samples { biquad_of }

const slope = Curves {
  frequencies: [0.0, 0.25, 0.5],
  nodes: [Levels { ideal: [0.0, -40.0, -500.0], rounded: [10.0, -40.0, -100.0] }],
}

// The curves as they'd be if the filter didn't work.
fn only_ideal(all: Curves) -> Curves {
  Curves { ..all, nodes: all.nodes.map(node => Levels { ..node, rounded: none }) }
}

test "both curves are drawn to scale, under the headroom's line" {
  svg = linear_chart(slope, 0, 12).into_text()
  expect svg.contains("50,58 330,154 610,298") and svg.contains("50,34 330,154 610,298")
  expect svg.contains(`y1="29.2"`) and svg.contains(">20</text>") and svg.contains(">-100</text>")
}

test "a node's chart has that node's curves and no other's" {
  flat = Levels { ideal: [-7.0, -7.0, -7.0], rounded: [-7.0, -7.0, -7.0] }
  three = Curves { ..slope, nodes: [flat, slope.nodes[0], flat] }
  expect linear_chart(three, 1, 12).into_text()
    == linear_chart(slope, 0, 12).into_text().replace("stage 1", "stage 2")
}

test "a distant headroom doesn't squeeze the curves" {
  svg = linear_chart(only_ideal(slope), 0, 500).into_text()
  expect svg.count("<polyline") == 1 and svg.contains("50,58 ") and not svg.contains("headroom")
}

test "the plane marks each pole twice, and leaves out a distant zero" {
  svg = plane([biquad_of("0.5±0.51j", "-1, 1000", bits: 6)]).into_text()
  expect svg.count(ideal_color) == 4 and svg.count(rounded_color) == 4
  expect svg.count("<circle") == 1 and svg.contains("20.9")
}

test "the close-up is centered on the ideal pole, and shows where it moved" {
  svg = close_up(biquad_of("0.5±0.51j", "", bits: 6)).into_text()
  expect svg.contains("155,155 165,165") and svg.contains("153,164 167,164")
  expect close_up(biquad_of("", "-1", bits: 6)).text() == ""
}

const falling = Curves {
  frequencies: [0.00001, 0.001, 0.5],
  nodes: [Levels { ideal: [0.0, -10.0, -500.0], rounded: [3.0, -10.0, -20.0] }],
}

test "the logarithmic chart draws both curves to scale, from 0.00001 to 0.5, above the floor" {
  // It has 5 dB to a tick of 48 pixels, from 5 dB down, and 119.2 pixels to a decade.
  svg = log_chart(falling, -20.0, 0.001).into_text()
  expect svg.contains("50,58 288.4,154 610,298") and svg.contains("50,29.2 288.4,154 610,250")
  expect svg.contains(`y1="250" y2="250" stroke="#1c2430"`) and svg.contains(">floor<")
  expect svg.contains(`x="50" y="314" text-anchor="middle">0.00001<`)
  expect svg.contains(`x="610" y="314" text-anchor="middle">0.5<`)
}

test "the worst frequency is marked, at the left edge if it's lower" {
  (worst, x) = each((0.001, 288.4), (0.5, 610.0), (0.00001, 50.0), (1e-7, 50.0), (0.0, 50.0))
  svg = log_chart(falling, -20.0, worst).into_text()
  expect svg.contains("x1=\"{x}\" x2=\"{x}\" y1=\"10\" y2=\"298\" stroke=\"#1c2430\"")
  expect svg.contains(">worst<")
}

test "if the filter doesn't work, its logarithmic chart has just the ideal curve and the floor" {
  svg = log_chart(only_ideal(falling), -20.0, none).into_text()
  expect svg.count("<polyline") == 1 and svg.contains(">floor<") and not svg.contains(">worst<")
}

test "the logarithmic chart holds the peak and the floor, however far apart they are" {
  floor_db = each(-3_000.0, -120.0, -1.0, 2.5, 400.0)
  axes = log_axes(Levels { ideal: [-10_000.0, 3.0], rounded: none }.highest(), floor_db)
  expect [3.0, floor_db].all(level => level < F64(axes.top_db)) and floor_db > F64(axes.bottom_db())
}
