import json
import math { pi }
import ./filter { Depth, Gain, Headroom, Tolerance }
import ./fixed { WordLength }
import ./roots { Part, Root }
import ./testing/readers { drawn_chart, table_rows }
import ./testing/samples { filter_of }

test "numbers are shown to four digits, at any size" {
  expect [0.0, -0.0, 1.0, -0.123456, 99.996, 123456.0].map(x => number(x))
    == ["0", "0", "1", "-0.1235", "100", "123500"]
  expect number(1.23456e-9) == "1.235e-9" and number(5e-324) == "5e-324"
}

test "a point is shown with the sign of each part" {
  expect point(Point { re: -0.0, im: -0.25 }) == "0.00000000 - 0.25000000j"
  expect point(Point { re: -0.5, im: 0.0 }) == "-0.50000000"
}

test "each row and each stage's page has that stage's own roots, peak and warnings" {
  // The stage with no poles is paired last, but has to run first.
  filter = filter_of("±0.99j", "±0.5j, 1, -1", gain: 0.25, bits: 8, headroom: 23)
  found = analysis.analyze(filter)
  rows = overview("id", filter, found).into_text().split_text("<tr>").map(row => "{row}")[2..]
  pages = [0, 1].map(position => stage_page("id", filter, found, position).into_text())
  for (first, second) in [(rows[0], rows[1]), (pages[0], pages[1])] {
    for own in ["-1.00000000", "0.001 dB"] {
      expect first.contains(own) and not second.contains(own)
    }

    for own in ["+ 0.99000000j", "+ 0.50000000j", "27.605 dB", "Clips: 4.605 dB"] {
      expect second.contains(own) and not first.contains(own)
    }
  }
}

test "a double pole is shown as having no slopes" {
  filter = filter_of("0.5, 0.5", bits: 8)
  expect stage_page("id", filter, analysis.analyze(filter), 0).into_text().count("Unbounded") == 2
}

// A pole's radius and angle, which reach the origin, the real axis and the edge of the circle.
table Radius | value: F64 {
  origin     | 0.0
  tiny       | 1e-300
  half       | 0.5
  sharp      | 0.9999
  edge       | 0.9999999999999997
}

type Poles = List<(Radius, i8)> where it.size <= 3
type Zeros = List<(Part, Part?)> where 1 <= it.size <= 3

fn pole_at(radius: F64, turn: i8) -> Root {
  if turn % 2 == 0 {
    return :real(if turn < 0 { -radius } else { radius })
  }

  :conjugates(radius * F64(turn).cos(), radius * F64(turn).sin().abs())
}

test "any design can be cached and shown, and is only said to fit if no node clips" (
  poles: Poles,
  zeros: Zeros,
  word_length: WordLength,
  headroom: Headroom,
  gain: Gain?,
  tolerance: Tolerance,
  depth: Depth,
) {
  filter = Filter {
    poles: poles.map(((radius, turn)) => pole_at(radius.value, turn)),
    zeros: zeros.map(((re, im)) => if im is some(up) {
      Root.conjugates(re, up)
    } else {
      :real(re)
    }),
    word_length,
    headroom,
    gain,
    tolerance,
    depth,
  }

  // The cache keeps its keys and its answers as JSON.
  found = analysis.analyze(filter)
  expect json.decode<Filter>(json.encode(filter)) == filter
  expect json.decode<Analysis>(json.encode(found)) == found

  peaks = found.cascade.choice?.node_peaks else []
  over = peaks.map(peak => peak > headroom.units)
  page = overview("id", filter, found).into_text()
  expect page.contains("doesn't work") == peaks.is_empty()
  expect page.contains("No ordering fits") == over.has(true)
  expect page.contains("within the headroom") == (not peaks.is_empty() and not over.has(true))
  if peaks.max() is some(peak) { expect page.contains("peak is {Decibels.units(peak)} dB") }
  expect (found.deviation is none) == peaks.is_empty()
  is_within = found.deviation is some(it) and it.error <= tolerance
  expect page.contains("<b>Within tolerance.") == is_within
  expect page.contains("<b>Not within tolerance.") == not is_within
  for position in 0..found.cascade.stages.size {
    shown = stage_page("id", filter, found, position).into_text()
    expect shown.contains("Clips:") == (over.get(position) == true) and not shown.contains("NaN")
  }
}

test "each number is under its own heading" {
  filter = filter_of("0.76, -0.3", "-1", gain: 0.26, bits: 6, headroom: 12)

  // The rounded denominator is z² - 7/16 z - 1/4, and the gain at DC is 1.6. The true error is
  // 0.501 dB.
  found = analysis.analyze(filter)
  expect table_rows(overview("id", filter, found)) == [
    "| Ideal poles | Rounded poles | Zeros | Margin at risk | Peak at output | Error alone | |",
    "Stage 1 | 0.76000000 -0.30000000 | 0.76450779 -0.32700779 | -1.00000000 | 21.45% 5.462% | 4.084 dB | 0.504 dB | Needs more bits first. |",
  ]

  expect table_rows(stage_page("id", filter, found, 0)) == [
    "Ideal | Rounded | Ideal radius | Rounded radius | Moved by | ∂r/∂a1 | ∂r/∂a2 | Margin at risk |",
    "0.76000000 | 0.76450779 | 0.7600000000 | 0.7645077874 | 0.004508 | -0.7004 | -0.9162 | 21.45% |",
    "-0.30000000 | -0.32700779 | 0.3000000000 | 0.3270077874 | 0.02701 | 0.2996 | -0.9162 | 5.462% |",
    "| Ideal | Rounded | Word | Error |",
    "b0 | 0.2600000000 | 0.2500000000 | 4 | -0.01 |",
    "b1 | 0.2600000000 | 0.2500000000 | 4 | -0.01 |",
    "b2 | 0.0000000000 | 0.0000000000 | 0 | 0 |",
    "a1 | -0.4600000000 | -0.4375000000 | -7 | 0.0225 |",
    "a2 | -0.2280000000 | -0.2500000000 | -4 | -0.022 |",
  ]
}

test "a stage's page draws the response at its own output, and the overview the last stage's" {
  filter = filter_of("±0.9j, 0.5±0.5j, -0.8", bits: 8)
  found = analysis.analyze(filter)
  charts = [0, 1, 2].map(node => plot.response(found.curves, node, filter.headroom).into_text())
  expect overview("id", filter, found).into_text().contains(charts[2])
  for position, chart in charts {
    expect stage_page("id", filter, found, position).into_text().contains(chart)
  }
}

test "the overview's logarithmic chart has the design's own floor and worst frequency" {
  filter = Filter { ..filter_of("0.9", gain: 0.1, bits: 8), depth: 15 }
  found = analysis.analyze(filter)
  worst = found.deviation?.frequency else panic("the stage works")
  expect found.floor_db.is_near(-15.0, 0.002) and found.output.frequencies.has(worst)
  expect overview("id", filter, found)
    .into_text()
    .contains(plot.log_response(found.output, found.floor_db, worst).into_text())
}

test "a word length's row has its own numbers, and every reason why it doesn't pass" {
  good = Trial {
    word_length: 6,
    is_unstable: false,
    is_silent: false,
    saturates: false,
    peak: 1.5,
    fits: true,
    error: 0.25,
    is_within_tolerance: true,
  }

  broken = Trial { ..good, peak: none, fits: false, error: none, is_within_tolerance: false }
  trials = [
    Trial { ..broken, word_length: 2, is_unstable: true, is_silent: true },
    Trial { ..broken, word_length: 3, is_silent: true, saturates: true },
    Trial { ..good, word_length: 4, peak: 7, fits: false, error: 2, is_within_tolerance: false },
    Trial { ..good, word_length: 5, saturates: true },
    good,
    Trial { ..good, word_length: 7, peak: 7, fits: false },
  ]

  filter = filter_of("0.5", bits: 4)
  longer = List.filled_by(25, at => Trial { ..good, word_length: at + 8 })
  expect table_rows(word_length_page("id", filter, trials + longer))[..7] == [
    "Bits | Error | Lowest achievable peak | |",
    "2 | not computed | not computed | Doesn't work: a stage is unstable. Doesn't work: a stage is silent. |",
    "3 | not computed | not computed | Doesn't work: a stage is silent. A coefficient saturates. |",
    "4 (saved) | 2.000 dB | 7.000 dB | Doesn't fit the headroom. Not within tolerance. |",
    "5 | 0.250 dB | 1.500 dB | Passes. A coefficient saturates. |",
    "6 | 0.250 dB | 1.500 dB | Passes. |",
    "7 | 0.250 dB | 7.000 dB | Doesn't fit the headroom. |",
  ]
}

test "the advice speaks of longer word lengths only if there are any" {
  expect advice_notice(:passes(31, []))
    .into_text()
    .ends_with("</b> Every longer one passes too.</p>")
  expect advice_notice(:passes(31, [32])).into_text().ends_with("pass: 32.</p>")
  expect advice_notice(:passes(32, [])).into_text().ends_with("passes is 32 bits.</b></p>")
}

// How far a root is inside the unit circle, or how far it's turned from the others.
table Gap | size: F64 {
  nothing | 0.0
  hair    | 0.000001
  narrow  | 0.0001
  usual   | 0.003
  wide    | 0.05
}

data Notch { zero: Gap, is_outside: Bool, turn: Gap, pole: Gap, pole_turn: Gap, is_real: Bool }
type Notches = List<Notch> where 1 <= it.size <= 4

fn root_at(radius: F64, angle: F64) -> Root {
  :conjugates(radius * angle.cos(), radius * angle.sin().abs())
}

// The notches crowd round one angle, but real zeros are by 1 or -1, on both sides of the circle.
fn filter_with(notches: [Notch], angle: F64, word_length: WordLength) -> Filter {
  var poles = List<Root>(), zeros = List<Root>()
  for it in notches {
    radius = if it.is_outside { 1.0 + it.zero.size } else { 1.0 - it.zero.size }
    side = if angle < pi / 2.0 { 1.0 } else { -1.0 }
    if it.is_real {
      zeros.append([:real(side * radius), :real(side * (1.0 - it.turn.size))])
    } else {
      zeros.push(root_at(radius, angle + it.turn.size))
    }

    poles.push(root_at(0.99999 - it.pole.size, angle + it.turn.size - it.pole_turn.size))
  }

  Filter { poles, zeros, word_length, headroom: 6, gain: 0.5, depth: 120 }
}

// The size of c0 + c1/z + c2/z² in dB, by the textbook formula.
fn plain_size(c: [F64], frequency: F64) -> F64 {
  angle = 2.0 * pi * frequency
  20.0 * ((c[0] + c[2]) * angle.cos() + c[1]).hypot((c[0] - c[2]) * angle.sin()).log10()
}

// Returns the frequency and level of each low point of these stages' gain. Each has its five
// coefficients. The search closes in on each pair of zeros from both sides.
fn plain_dips(stages: [List<F64>]) -> List<(F64, F64)> {
  var grid = List.filled_by(501, i => F64(i) / 1000.0)
  for c in stages {
    center = (-c[1] / (c[0] + c[2])).clamp(-1.0, 1.0).acos() / (2.0 * pi)
    for i in 0..200 {
      grid.append([-1.0, 1.0].map(side => center + side * 0.01 * 0.88.powi(i)))
    }
  }

  grid.retain(frequency => 0.0 <= frequency <= 0.5)
  grid.sort_by(frequency => frequency)
  grid.dedup()
  levels = grid.map(frequency => {
    math.sum(stages.map(c => plain_size(c, frequency) - plain_size([1.0, c[3], c[4]], frequency)))
  })

  List
    .filled_by(grid.size, i => i)
    .filter(
      i => levels[i] <= levels[max(i - 1, 0)] and levels[i] <= levels[min(i + 1, grid.size - 1)]
    )
    .map(i => (grid[i], levels[i]))
}

// `x_of` says where a frequency is on the chart, if it is. Its even steps are about 2 pixels apart.
fn expect_dips(page: Html, label: Str, stages: [Biquad], x_of: fn(F64) -> F64?) {
  chart = drawn_chart(page.text(), label)
  for which, curve in chart.curves {
    coefficients = stages.map(stage => stage.coefficients().map(((_, it)) => {
      if which == 0 { it.ideal } else { F64(it.word).ldexp(2 - stage.bits) }
    }))

    for (frequency, level) in plain_dips(coefficients) {
      x = x_of(frequency) else continue
      expect curve.any(
        point => point.0.is_near(x, 2.5) and point.1 <= max(level + 1.0, chart.bottom)
      )
    }
  }
}

test "a dip between two sharp resonances is drawn too" {
  poles =
    "0.9050768374920535±0.4250557042114837j,".repeat(2) + "0.898534412835493±0.43772343180859374j"
  zeros =
    "0.9106775390780699±0.413169131245959j,".repeat(2) + "0.9067849429540172±0.4215797092703003j"
  filter = filter_of(poles, zeros, gain: 0.5, bits: 12)
  page = overview("id", filter, analysis.analyze(filter))
  ideal = drawn_chart(page.text(), "Magnitude response").curves[0]
  expect ideal.any(((x, level)) => x.is_near(129.4, 0.3) and level.is_near(15.26, 1.0))
}

test "every curve goes to within 1 dB of each of its dips, or to the chart's bottom" (
  notches: Notches,
  turn: u8,
  word_length: WordLength,
) {
  filter = filter_with(notches, pi * F64(turn) / 255.0, word_length)
  found = analysis.analyze(filter)
  stages = found.cascade.stages
  for at in 0..stages.size {
    page = stage_page("id", filter, found, at)
    expect_dips(page, "Magnitude response", stages[..at + 1], it => some(50.0 + 1120.0 * it))
  }

  expect_dips(
    overview("id", filter, found),
    "Response on a logarithmic frequency axis",
    stages,
    it => {
      if it < 0.00001 { none } else { some(50.0 + 560.0 * (it / 0.00001).ln() / 50_000.0.ln()) }
    },
  )
}
