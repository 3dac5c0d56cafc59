// What the overview and the stages' pages show, and what every page says about peaks.
import json
import server/scenarios { anonymous }
import ../analysis { Analysis }
import ../filter { Decibels, Depth, Filter, Gain, Headroom, Tolerance }
import ../fixed { WordLength }
import ../form { Fields }
import ../main { with_server }
import ../plot
import ../roots { Part, Root }
import ../testing/client { download, fitting_peak, lines_of, open_table, saved }
import ../testing/forms { baseline, coarse, loud, lowpass, narrow, silent, tone, unstable }
import ../testing/readers { sheet_rows, table_rows }
import ../testing/samples { filter_of }
import ./overview
import ./stage_page

test "each row and each stage's page has that stage's own roots, peak and warnings" {
  // The stage with no poles is paired last, but has to run first.
  filter = filter_of("±0.99j", "±0.5j, 1, -1", gain: 0.25, bits: 8, headroom: 23)
  found = analysis.analyze(filter)
  rows = overview.html("id", filter, found).into_text().split_text("<tr>").map(row => "{row}")[2..]
  pages = [0, 1].map(position => stage_page.html("id", filter, found, position).into_text())
  for (first, second) in [(rows[0], rows[1]), (pages[0], pages[1])] {
    for own in ["-1.00000000", "0.001 dB"] {
      expect first.contains(own) and not second.contains(own)
    }

    for own in ["+ 0.99000000j", "+ 0.50000000j", "27.605 dB", "Clips: 4.605 dB"] {
      expect second.contains(own) and not first.contains(own)
    }
  }
}

test "a double pole is shown as having no slopes" {
  filter = filter_of("0.5, 0.5", bits: 8)
  expect stage_page.html("id", filter, analysis.analyze(filter), 0).into_text().count("Unbounded")
    == 2
}

// A pole's radius and angle, which reach the origin, the real axis and the edge of the circle.
table Radius | value: F64 {
  origin     | 0.0
  tiny       | 1e-300
  half       | 0.5
  sharp      | 0.9999
  edge       | 0.9999999999999997
}

type Poles = List<(Radius, i8)> where it.size <= 3
type Zeros = List<(Part, Part?)> where 1 <= it.size <= 3

fn pole_at(radius: F64, turn: i8) -> Root {
  if turn % 2 == 0 {
    return :real(if turn < 0 { -radius } else { radius })
  }

  :conjugates(radius * F64(turn).cos(), radius * F64(turn).sin().abs())
}

test "any design can be cached and shown, and is only said to fit if no node clips" (
  poles: Poles,
  zeros: Zeros,
  word_length: WordLength,
  headroom: Headroom,
  gain: Gain?,
  tolerance: Tolerance,
  depth: Depth,
) {
  filter = Filter {
    poles: poles.map(((radius, turn)) => pole_at(radius.value, turn)),
    zeros: zeros.map(((re, im)) => if im is some(up) {
      Root.conjugates(re, up)
    } else {
      :real(re)
    }),
    word_length,
    headroom,
    gain,
    tolerance,
    depth,
  }

  // The cache keeps its keys and its answers as JSON.
  found = analysis.analyze(filter)
  expect json.decode<Filter>(json.encode(filter)) == filter
  expect json.decode<Analysis>(json.encode(found)) == found

  peaks = found.cascade.choice?.node_peaks else []
  over = peaks.map(peak => peak > headroom.units)
  page = overview.html("id", filter, found).into_text()
  expect page.contains("doesn't work") == peaks.is_empty()
  expect page.contains("No ordering fits") == over.has(true)
  expect page.contains("within the headroom") == (not peaks.is_empty() and not over.has(true))
  if peaks.max() is some(peak) { expect page.contains("peak is {Decibels.units(peak)} dB") }
  expect (found.deviation is none) == peaks.is_empty()
  is_within = found.deviation is some(it) and it.error <= tolerance
  expect page.contains("<b>Within tolerance.") == is_within
  expect page.contains("<b>Not within tolerance.") == not is_within
  for position in 0..found.cascade.stages.size {
    shown = stage_page.html("id", filter, found, position).into_text()
    expect shown.contains("Clips:") == (over.get(position) == true) and not shown.contains("NaN")
  }
}

test "each number is under its own heading" {
  filter = filter_of("0.76, -0.3", "-1", gain: 0.26, bits: 6, headroom: 12)

  // The rounded denominator is z² - 7/16 z - 1/4, and the gain at DC is 1.6. The true error is
  // 0.501 dB.
  found = analysis.analyze(filter)
  expect table_rows(overview.html("id", filter, found)) == [
    "| Ideal poles | Rounded poles | Zeros | Margin at risk | Peak at output | Error alone | |",
    "Stage 1 | 0.76000000 -0.30000000 | 0.76450779 -0.32700779 | -1.00000000 | 21.45% 5.462% | 4.084 dB | 0.504 dB | Needs more bits first. |",
  ]

  expect table_rows(stage_page.html("id", filter, found, 0)) == [
    "Ideal | Rounded | Ideal radius | Rounded radius | Moved by | ∂r/∂a1 | ∂r/∂a2 | Margin at risk |",
    "0.76000000 | 0.76450779 | 0.7600000000 | 0.7645077874 | 0.004508 | -0.7004 | -0.9162 | 21.45% |",
    "-0.30000000 | -0.32700779 | 0.3000000000 | 0.3270077874 | 0.02701 | 0.2996 | -0.9162 | 5.462% |",
    "| Ideal | Rounded | Word | Error |",
    "b0 | 0.2600000000 | 0.2500000000 | 4 | -0.01 |",
    "b1 | 0.2600000000 | 0.2500000000 | 4 | -0.01 |",
    "b2 | 0.0000000000 | 0.0000000000 | 0 | 0 |",
    "a1 | -0.4600000000 | -0.4375000000 | -7 | 0.0225 |",
    "a2 | -0.2280000000 | -0.2500000000 | -4 | -0.022 |",
  ]
}

test "a stage's page draws the response at its own output, and the overview the last stage's" {
  filter = filter_of("±0.9j, 0.5±0.5j, -0.8", bits: 8)
  found = analysis.analyze(filter)
  charts =
    [0, 1, 2].map(node => plot.linear_chart(found.linear_curves, node, filter.headroom).into_text())
  expect overview.html("id", filter, found).into_text().contains(charts[2])
  for position, chart in charts {
    expect stage_page.html("id", filter, found, position).into_text().contains(chart)
  }
}

test "the overview's logarithmic chart has the design's own floor and worst frequency" {
  filter = Filter { ..filter_of("0.9", gain: 0.1, bits: 8), depth: 15 }
  found = analysis.analyze(filter)
  worst = found.deviation?.frequency else panic("the stage works")
  expect found.floor_db.is_near(-15.0, 0.002) and found.log_curves.frequencies.has(worst)
  expect overview.html("id", filter, found)
    .into_text()
    .contains(plot.log_chart(found.log_curves, found.floor_db, worst).into_text())
}

test "the pages compare a stage's ideal and rounded poles" with scenarios {
  with_server(() => {
    path = saved(coarse)
    overview = anonymous().get(path)
    expect overview.contains("Every node is within the headroom.")
      and overview.contains("{path}/stages/1")
    stage = anonymous().get("{path}/stages/1")
    for shown in [overview, stage] {
      expect shown.contains("0.50000000 + 0.51000000j")
        and shown.contains("0.50000000 - 0.50000000j")
      expect shown.contains("Magnitude response")
      expect shown.contains("7.857%") and shown.contains("-1.00000000")
    }

    expect stage.body.contains("<td>0.7142128534</td><td>0.7071067812</td>")  // the radii
    expect stage.body.contains("<td>0</td><td>0.7071</td>")                   // their slopes
    expect stage.body.contains("<th>a2</th><td>0.5101000000</td><td>0.5000000000</td>")
  })
}

test "a design with no poles has all of its pages, but no close-up" with scenarios {
  with_server(() => {
    path = saved(Fields { ..tone, poles: "", zeros: "-1, -1", gain: "", word_length: "8" })
    expect lines_of(path) is [line] and line.starts_with("1,16,32,16,0,0,8,6,0.001,")
    stage = anonymous().get("{path}/stages/1")
    expect stage.body.contains("<h2>Poles</h2>\n<p>None</p>") and not stage.contains("Close up")
    expect open_table(path).contains("passes is 4 bits.</b> Every longer one passes too.")
  })
}

test "a stage that's unstable, silent or saturated is pointed out" with scenarios {
  with_server(() => {
    for (fields, warning) in [(unstable, "Unstable:"), (silent, "Silent:")] {
      path = saved(fields)
      page = anonymous().get(path)
      expect page.contains(warning)
        and page.contains("doesn't work")
        and not page.contains("within the")
      expect anonymous().get("{path}/stages/1").contains(warning)
    }

    page = anonymous().get(saved(Fields { ..loud, zeros: "-1, -1", headroom: "40" }))
    expect page.contains("b1 saturates.") and page.contains("But a coefficient saturates")
  })
}

const steady_tones = "Peaks are for steady tones. A step or other sudden change can go higher."

test "a design that a step would clip still fits, but its pages say what a peak leaves out"
    with scenarios {
  with_server(() => {
    path = saved(Fields { ..baseline, headroom: "1", word_length: "19" })
    expect fitting_peak(path) == 0.001
    for page in [path, "{path}/stages/1", "{path}/word-lengths"] {
      expect anonymous().get(page).body.contains(steady_tones)
    }
  })
}

test "whichever page shows one of a design's peaks says that they're for steady tones"
    with scenarios {
  with_server(() => {
    path = saved(each(lowpass, loud, narrow, Fields { ..tone, gain: "3" }))
    peaks = sheet_rows(download(path)).map(row => "{row.peak_db} dB")
    var showing = 0
    for (method, pattern) in scenarios.served_routes() {
      if method != "GET" { continue }
      for address in scenarios.fill_in_path(pattern, [path.trim_prefix("/designs/"), "1", "2"]) {
        page = anonymous().get(address).body
        if not peaks.any(peak => page.contains(peak)) { continue }
        expect page.contains(steady_tones)
        showing += 1
      }
    }

    expect showing >= 2 + peaks.size  // the overview, the word lengths and each stage
  })
}
