import markup
import server/scenarios { Reply, anonymous }
import ./analysis
import ./biquad { Biquad }
import ./filter { Filter }
import ./fixed { WordLength }
import ./form { Fields }
import ./main { with_server }
import ./report/overview
import ./report/stage_page
import ./roots { Root }
import ./testing/client { saved }
import ./testing/forms { loud, narrow }
import ./testing/readers { drawn_chart }
import ./testing/samples { cascade_of, filter_of }

test "each node's curve rises to its reported peak, however sharp that is" {
  built = cascade_of("0.70710±0.70710j, -0.6±0.79999j, 0.5", "-1, -1, 1", bits: 24)
  curves = for_linear_axis(built)
  choice = built.choice else panic("the stages work")
  expect curves.nodes.size == 3
  for node, peak in choice.node_peaks {
    expect curves.nodes[node].rounded?.max() is some(top) and top.is_near(F64(peak) / 1000.0, 0.05)
  }

  expect curves.nodes[2].ideal.max() is some(output) and output.is_near(0.0, 0.05)
  expect curves.nodes[2].ideal[0] == silence_db
  expect json.decode<Curves>(json.encode(curves)) == curves
}

test "an unstable filter has only its ideal curves" {
  curves = for_linear_axis(cascade_of("0.999", "-1, -1, 1", bits: 8))
  expect curves.nodes.size == 2 and curves.nodes.all(node => node.rounded is none)
}

test "the output's curves cover the logarithmic axis, and reach a narrow notch's bottom" {
  built = cascade.build(
    filter_of("0.599994±0.799992j, 0.5", "0.6±0.8j", gain: 1.0, bits: 20, headroom: 12)
  )
  curves = for_log_axis(built, 0.123)
  [output] = curves.nodes else panic("it has just the output")
  expect curves.frequencies.first() == 0.00001 and curves.frequencies.last() == 0.5
  expect curves.frequencies.has(0.123) and curves.frequencies.is_sorted()
  for levels in [output.ideal, output.rounded else panic("the stages work")] {
    expect levels.size == curves.frequencies.size and levels.min() is some(it) and it < -60.0
    expect levels.first() == 6.02 and levels.last() == -3.52
  }

  expect for_log_axis(cascade_of("0.999", "-1, -1, 1", bits: 8), none).output().rounded is none
}

// Returns the lowest level that each curve of a page's linear chart draws near this frequency.
fn dips_on(page: Reply, frequency: F64) -> List<F64> {
  drawn_chart(page.body, "Magnitude response").curves.map(curve => {
    near = curve.filter(((x, _)) => x.is_near(50.0 + 1120.0 * frequency, 0.5))
    near.map(((_, level)) => level).min() else panic("the curve has a point there")
  })
}

test "a complete notch reaches the bottom of the linear chart" with scenarios {
  (poles, zeros, frequency) = each(
    ("0.792±0.594j", "0.8±0.6j", 0.1024),
    ("0.94154595±0.30592682j", "0.95105652±0.30901699j", 0.05),
  )

  with_server(() => {
    path = saved(Fields { ..loud, poles, zeros })
    for page in [path, "{path}/stages/1"] {
      expect dips_on(anonymous().get(page), frequency) == [-100.0, -100.0]
    }
  })
}

test "a notch that isn't complete is drawn as deep as it is" with scenarios {
  with_server(() => {
    path = saved(Fields { ..loud, poles: "0.792±0.594j", zeros: "0.79992±0.59994j" })
    for page in [path, "{path}/stages/1"] {
      expect dips_on(anonymous().get(page), 0.1024) is [ideal, rounded]
        and ideal.is_near(-39.96, 0.1)
        and rounded.is_near(-40.72, 0.1)
    }
  })
}

test "a dip between two sharp resonances is drawn too" {
  poles =
    "0.9050768374920535±0.4250557042114837j,".repeat(2) + "0.898534412835493±0.43772343180859374j"
  zeros =
    "0.9106775390780699±0.413169131245959j,".repeat(2) + "0.9067849429540172±0.4215797092703003j"
  filter = filter_of(poles, zeros, gain: 0.5, bits: 12)
  page = overview.html("id", filter, analysis.analyze(filter))
  ideal = drawn_chart(page.text(), "Magnitude response").curves[0]
  expect ideal.any(((x, level)) => x.is_near(129.4, 0.3) and level.is_near(15.26, 1.0))
}

// How far a root is inside the unit circle, or how far it's turned from the others.
table Gap | size: F64 {
  nothing | 0.0
  hair    | 0.000001
  narrow  | 0.0001
  usual   | 0.003
  wide    | 0.05
}

data Notch { zero: Gap, is_outside: Bool, turn: Gap, pole: Gap, pole_turn: Gap, is_real: Bool }
type Notches = List<Notch> where 1 <= it.size <= 4

fn root_at(radius: F64, angle: F64) -> Root {
  :conjugates(radius * angle.cos(), radius * angle.sin().abs())
}

// The notches crowd round one angle, but real zeros are by 1 or -1, on both sides of the circle.
fn filter_with(notches: [Notch], angle: F64, word_length: WordLength) -> Filter {
  var poles = List<Root>(), zeros = List<Root>()
  for it in notches {
    radius = if it.is_outside { 1.0 + it.zero.size } else { 1.0 - it.zero.size }
    side = if angle < pi / 2.0 { 1.0 } else { -1.0 }
    if it.is_real {
      zeros.append([:real(side * radius), :real(side * (1.0 - it.turn.size))])
    } else {
      zeros.push(root_at(radius, angle + it.turn.size))
    }

    poles.push(root_at(0.99999 - it.pole.size, angle + it.turn.size - it.pole_turn.size))
  }

  Filter { poles, zeros, word_length, headroom: 6, gain: 0.5, depth: 120 }
}

// The size of c0 + c1/z + c2/z² in dB, by the textbook formula.
fn plain_size(c: [F64], frequency: F64) -> F64 {
  angle = 2.0 * pi * frequency
  20.0 * ((c[0] + c[2]) * angle.cos() + c[1]).hypot((c[0] - c[2]) * angle.sin()).log10()
}

// Returns the frequency and level of each low point of these stages' gain. Each has its five
// coefficients. The search closes in on each pair of zeros from both sides.
fn plain_dips(stages: [List<F64>]) -> List<(F64, F64)> {
  var grid = List.filled_by(501, i => F64(i) / 1000.0)
  for c in stages {
    center = (-c[1] / (c[0] + c[2])).clamp(-1.0, 1.0).acos() / (2.0 * pi)
    for i in 0..200 {
      grid.append([-1.0, 1.0].map(side => center + side * 0.01 * 0.88.powi(i)))
    }
  }

  grid.retain(frequency => 0.0 <= frequency <= 0.5)
  grid.sort_by(frequency => frequency)
  grid.dedup()
  levels = grid.map(frequency => {
    math.sum(stages.map(c => plain_size(c, frequency) - plain_size([1.0, c[3], c[4]], frequency)))
  })

  List
    .filled_by(grid.size, i => i)
    .filter(
      i => levels[i] <= levels[max(i - 1, 0)] and levels[i] <= levels[min(i + 1, grid.size - 1)]
    )
    .map(i => (grid[i], levels[i]))
}

// `x_of` says where a frequency is on the chart, if it is. Its even steps are about 2 pixels apart.
fn expect_dips(page: Html, label: Str, stages: [Biquad], x_of: fn(F64) -> F64?) {
  chart = drawn_chart(page.text(), label)
  for which, curve in chart.curves {
    coefficients = stages.map(stage => stage.coefficients().map(((_, it)) => {
      if which == 0 { it.ideal } else { F64(it.word).ldexp(2 - stage.bits) }
    }))

    for (frequency, level) in plain_dips(coefficients) {
      x = x_of(frequency) else continue
      expect curve.any(
        point => point.0.is_near(x, 2.5) and point.1 <= max(level + 1.0, chart.bottom)
      )
    }
  }
}

test "every curve goes to within 1 dB of each of its dips, or to the chart's bottom" (
  notches: Notches,
  turn: u8,
  word_length: WordLength,
) {
  filter = filter_with(notches, pi * F64(turn) / 255.0, word_length)
  found = analysis.analyze(filter)
  stages = found.cascade.stages
  for at in 0..stages.size {
    page = stage_page.html("id", filter, found, at)
    expect_dips(page, "Magnitude response", stages[..at + 1], it => some(50.0 + 1120.0 * it))
  }

  expect_dips(
    overview.html("id", filter, found),
    "Response on a logarithmic frequency axis",
    stages,
    it => {
      if it < 0.00001 { none } else { some(50.0 + 560.0 * (it / 0.00001).ln() / 50_000.0.ln()) }
    },
  )
}
