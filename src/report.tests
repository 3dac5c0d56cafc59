import json
import ./filter { Depth, Gain, Headroom, Tolerance }
import ./fixed { WordLength }
import ./roots { Part, Root }
import ./testing/readers { table_rows }
import ./testing/samples { filter_of }

test "numbers are shown to four digits, at any size" {
  expect [0.0, -0.0, 1.0, -0.123456, 99.996, 123456.0].map(x => number(x))
    == ["0", "0", "1", "-0.1235", "100", "123500"]
  expect number(1.23456e-9) == "1.235e-9" and number(5e-324) == "5e-324"
}

test "a point is shown with the sign of each part" {
  expect point(Point { re: -0.0, im: -0.25 }) == "0.00000000 - 0.25000000j"
  expect point(Point { re: -0.5, im: 0.0 }) == "-0.50000000"
}

test "each row and each stage's page has that stage's own roots, peak and warnings" {
  // The stage with no poles is paired last, but has to run first.
  filter = filter_of("±0.99j", "±0.5j, 1, -1", gain: 0.25, bits: 8, headroom: 23)
  found = analysis.analyze(filter)
  rows = overview("id", filter, found).into_text().split_text("<tr>").map(row => "{row}")[2..]
  pages = [0, 1].map(position => stage_page("id", filter, found, position).into_text())
  for (first, second) in [(rows[0], rows[1]), (pages[0], pages[1])] {
    for own in ["-1.00000000", "0.001 dB"] {
      expect first.contains(own) and not second.contains(own)
    }

    for own in ["+ 0.99000000j", "+ 0.50000000j", "27.605 dB", "Clips: 4.605 dB"] {
      expect second.contains(own) and not first.contains(own)
    }
  }
}

test "a double pole is shown as having no slopes" {
  filter = filter_of("0.5, 0.5", bits: 8)
  expect stage_page("id", filter, analysis.analyze(filter), 0).into_text().count("Unbounded") == 2
}

// A pole's radius and angle, which reach the origin, the real axis and the edge of the circle.
table Radius | value: F64 {
  origin     | 0.0
  tiny       | 1e-300
  half       | 0.5
  sharp      | 0.9999
  edge       | 0.9999999999999997
}

type Poles = List<(Radius, i8)> where it.size <= 3
type Zeros = List<(Part, Part?)> where 1 <= it.size <= 3

fn pole_at(radius: F64, turn: i8) -> Root {
  if turn % 2 == 0 {
    return :real(if turn < 0 { -radius } else { radius })
  }

  :conjugates(radius * F64(turn).cos(), radius * F64(turn).sin().abs())
}

test "any design can be cached and shown, and is only said to fit if no node clips" (
  poles: Poles,
  zeros: Zeros,
  word_length: WordLength,
  headroom: Headroom,
  gain: Gain?,
  tolerance: Tolerance,
  depth: Depth,
) {
  filter = Filter {
    poles: poles.map(((radius, turn)) => pole_at(radius.value, turn)),
    zeros: zeros.map(((re, im)) => if im is some(up) {
      Root.conjugates(re, up)
    } else {
      :real(re)
    }),
    word_length,
    headroom,
    gain,
    tolerance,
    depth,
  }

  // The cache keeps its keys and its answers as JSON.
  found = analysis.analyze(filter)
  expect json.decode<Filter>(json.encode(filter)) == filter
  expect json.decode<Analysis>(json.encode(found)) == found

  peaks = found.cascade.choice?.node_peaks else []
  over = peaks.map(peak => peak > headroom.units)
  page = overview("id", filter, found).into_text()
  expect page.contains("doesn't work") == peaks.is_empty()
  expect page.contains("No ordering fits") == over.has(true)
  expect page.contains("within the headroom") == (not peaks.is_empty() and not over.has(true))
  if peaks.max() is some(peak) { expect page.contains("peak is {Decibels.units(peak)} dB") }
  expect (found.deviation is none) == peaks.is_empty()
  is_within = found.deviation is some(it) and it.error <= tolerance
  expect page.contains("<b>Within tolerance.") == is_within
  expect page.contains("<b>Not within tolerance.") == not is_within
  for position in 0..found.cascade.stages.size {
    shown = stage_page("id", filter, found, position).into_text()
    expect shown.contains("Clips:") == (over.get(position) == true) and not shown.contains("NaN")
  }
}

test "each number is under its own heading" {
  filter = filter_of("0.76, -0.3", "-1", gain: 0.26, bits: 6, headroom: 12)

  // The rounded denominator is z² - 7/16 z - 1/4, and the gain at DC is 1.6. The true error is
  // 0.501 dB.
  found = analysis.analyze(filter)
  expect table_rows(overview("id", filter, found)) == [
    "| Ideal poles | Rounded poles | Zeros | Margin at risk | Peak at output | Error alone | |",
    "Stage 1 | 0.76000000 -0.30000000 | 0.76450779 -0.32700779 | -1.00000000 | 21.45% 5.462% | 4.084 dB | 0.504 dB | Needs more bits first. |",
  ]

  expect table_rows(stage_page("id", filter, found, 0)) == [
    "Ideal | Rounded | Ideal radius | Rounded radius | Moved by | ∂r/∂a1 | ∂r/∂a2 | Margin at risk |",
    "0.76000000 | 0.76450779 | 0.7600000000 | 0.7645077874 | 0.004508 | -0.7004 | -0.9162 | 21.45% |",
    "-0.30000000 | -0.32700779 | 0.3000000000 | 0.3270077874 | 0.02701 | 0.2996 | -0.9162 | 5.462% |",
    "| Ideal | Rounded | Word | Error |",
    "b0 | 0.2600000000 | 0.2500000000 | 4 | -0.01 |",
    "b1 | 0.2600000000 | 0.2500000000 | 4 | -0.01 |",
    "b2 | 0.0000000000 | 0.0000000000 | 0 | 0 |",
    "a1 | -0.4600000000 | -0.4375000000 | -7 | 0.0225 |",
    "a2 | -0.2280000000 | -0.2500000000 | -4 | -0.022 |",
  ]
}

test "a stage's page draws the response at its own output, and the overview the last stage's" {
  filter = filter_of("±0.9j, 0.5±0.5j, -0.8", bits: 8)
  found = analysis.analyze(filter)
  charts = [0, 1, 2].map(node => plot.response(found.curves, node, filter.headroom).into_text())
  expect overview("id", filter, found).into_text().contains(charts[2])
  for position, chart in charts {
    expect stage_page("id", filter, found, position).into_text().contains(chart)
  }
}

test "the overview's logarithmic chart has the design's own floor and worst frequency" {
  filter = Filter { ..filter_of("0.9", gain: 0.1, bits: 8), depth: 15 }
  found = analysis.analyze(filter)
  worst = found.deviation?.frequency else panic("the stage works")
  expect found.floor_db.is_near(-15.0, 0.002) and found.output.frequencies.has(worst)
  expect overview("id", filter, found)
    .into_text()
    .contains(plot.log_response(found.output, found.floor_db, worst).into_text())
}

test "a word length's row has its own numbers, and every reason why it doesn't pass" {
  good = Trial {
    word_length: 6,
    is_unstable: false,
    is_silent: false,
    saturates: false,
    peak: 1.5,
    fits: true,
    error: 0.25,
    is_within_tolerance: true,
  }

  broken = Trial { ..good, peak: none, fits: false, error: none, is_within_tolerance: false }
  trials = [
    Trial { ..broken, word_length: 2, is_unstable: true, is_silent: true },
    Trial { ..broken, word_length: 3, is_silent: true, saturates: true },
    Trial { ..good, word_length: 4, peak: 7, fits: false, error: 2, is_within_tolerance: false },
    Trial { ..good, word_length: 5, saturates: true },
    good,
    Trial { ..good, word_length: 7, peak: 7, fits: false },
  ]

  filter = filter_of("0.5", bits: 4)
  longer = List.filled_by(25, at => Trial { ..good, word_length: at + 8 })
  expect table_rows(word_length_page("id", filter, trials + longer))[..7] == [
    "Bits | Error | Lowest achievable peak | |",
    "2 | not computed | not computed | Doesn't work: a stage is unstable. Doesn't work: a stage is silent. |",
    "3 | not computed | not computed | Doesn't work: a stage is silent. A coefficient saturates. |",
    "4 (saved) | 2.000 dB | 7.000 dB | Doesn't fit the headroom. Not within tolerance. |",
    "5 | 0.250 dB | 1.500 dB | Passes. A coefficient saturates. |",
    "6 | 0.250 dB | 1.500 dB | Passes. |",
    "7 | 0.250 dB | 7.000 dB | Doesn't fit the headroom. |",
  ]
}

test "the advice speaks of longer word lengths only if there are any" {
  expect advice_notice(:passes(31, []))
    .into_text()
    .ends_with("</b> Every longer one passes too.</p>")
  expect advice_notice(:passes(31, [32])).into_text().ends_with("pass: 32.</p>")
  expect advice_notice(:passes(32, [])).into_text().ends_with("passes is 32 bits.</b></p>")
}
