import math { pi }
import server/scenarios { anonymous }
import ./filter { Headroom }
import ./fixed { WordLength }
import ./form { Fields }
import ./main { with_server }
import ./testing/client { saved }
import ./testing/forms { loud, tone }
import ./testing/samples { cascade_of, filter_of }

fn Cascade.chosen(self) -> Choice { @choice else panic("the stages work") }

// Two resonators, whose skirts hold each other down.
fn two_tones(headroom: Headroom) -> Filter {
  filter_of("0.7±0.7j, -0.6±0.7j, 0.9±0.1j", "±1j, -1, -1, 0.6±0.8j", headroom: headroom)
}

// Runs a cosine through the stages as firmware would, and returns each node's settled peak in dB.
fn measured(stages: [Biquad], frequency: F64) -> List<F64> {
  var signal = List.filled_by(4_000, n => (2.0 * pi * frequency * F64(n)).cos())
  var levels = List<F64>()
  for stage in stages {
    [b0, b1, b2, a1, a2] = stage.coefficients()
        .map(((_, it)) => fixed.value_of(it.word, stage.bits))
      else panic("there are five")
    var x1 = 0.0, x2 = 0.0, y1 = 0.0, y2 = 0.0
    for edit x in signal {
      y = b0 * x + b1 * x1 + b2 * x2 - a1 * y1 - a2 * y2
      x2 = x1
      x1 = x
      y2 = y1
      y1 = y
      x = y
    }

    levels.push(
      20.0 * (signal[3_000..].map(x => x.abs()).max() else panic("it has samples")).log10()
    )
  }

  levels
}

test "tones that are run through the stages reach each node's reported peak, and never pass it" {
  cascade = build(two_tones(60))
  runs = List.filled_by(1_001, i => measured(cascade.stages, F64(i) / 2_000.0))
  for node, peak in cascade.chosen().node_peaks {
    loudest = runs.map(levels => levels[node]).max() else panic("there were runs")
    expect F64(peak) / 1000.0 - 0.1 < loudest <= F64(peak) / 1000.0
  }
}

test "the lowest achievable peak is the least headroom that fits" {
  tight = build(two_tones(0)).chosen()
  expect not tight.fits and tight.peak > 0
  expect build(two_tones(Decibels.units(tight.peak))).chosen().fits
  expect not build(two_tones(Decibels.units(tight.peak - 1))).chosen().fits
}

test "a stage that cuts goes before the one that rings" {
  cascade = cascade_of("±0.99j, 0.5, 0.5", "±0.999j, 0.1±0.99j", gain: 0.25)
  expect cascade.stages.map(it => roots.format(it.section.poles)) == ["0±0.99j", "0.5\n0.5"]
  ringing = cascade_of("±0.99j", "±0.5j, 1, -1", gain: 0.25)
  expect ringing.stages.map(it => it.section.poles.size) == [0, 1]
}

test "without a gain, the filter is scaled to peak at 0 dB" {
  cascade = cascade_of("0.5", "-1")
  expect cascade.stages[0].b0.word == 4_096 and cascade.node_peak(0) == 0.001
  expect build(two_tones(6)).node_peak(2) is some(output) and -0.05 < output < 0.05
}

test "a gain is shared equally, and keeps its sign" {
  cascade = build(Filter { ..two_tones(6), gain: -0.125 })
  expect cascade.stages.map(it => it.b0.word).sorted() == [-8_192, 8_192, 8_192]

  // A lone stage gets the gain exactly, so a tie is still a tie.
  expect cascade_of("0.5", gain: each(0.375, 0.625), bits: 4).stages[0].b0.word == 2
}

test "a filter that rounding makes unstable or silent has no ordering" {
  expect build(filter_of("0.999, ±0.5j", gain: 1.0, bits: 8, headroom: 1000)).choice is none
  expect cascade_of("0.5", gain: 0.001, bits: 8).choice is none
}

test "the most extreme filters are built" {
  poles = each("", "0", "0.9999999999999999,".repeat(4), "5e-324±5e-324j")
  zeros = each("0", "1, -1, 1", "1e6±1e6j, -1e6, 1e6")
  gain: filter.Gain? = each(none, 5e-324, -1e6)
  expect cascade_of(poles, zeros, gain, each(2, 32)).stage_gain > 0.0
}

test "any filter is built" (
  poles: [(i8, i8); 3],
  zeros: [(roots.Part, roots.Part); 3],
  word_length: WordLength,
  gain: filter.Gain?,
) {
  cascade = build(Filter {
    poles: poles.map(((re, im)) => Root.conjugates(F64(re) / 181.1, F64(im) / 181.1)),
    zeros: zeros.map(((re, im)) => Root.conjugates(re, im)),
    word_length,
    headroom: 6,
    gain,
  })

  expect cascade.stages.size == 3 and json.decode<Cascade>(json.encode(cascade)) == cascade
}

// Roots on a grid of eighths. One with no imaginary part is real, and ties are common.
type Across = Int where -5 <= it <= 5
type Up = Int where 0 <= it <= 2
type Places = List<(Across, Up)> where it.size <= 4

fn on_grid(places: Places, scale: F64) -> List<Root> {
  places.map(((across, up)) => {
    re = scale * F64(across) / 8.0
    if up == 0 { Root.real(re) } else { Root.conjugates(re, scale * F64(up) * 3.0 / 8.0) }
  })
}

// The product of 1 - root / z, at a real z.
fn factors_at(all: [Root], z: F64) -> F64 {
  var product = 1.0
  for root in all {
    product *= match root {
      :real(x) => 1.0 - x / z
      :conjugates(re, im) => (1.0 - re / z).powi(2) + (im / z).powi(2)
    }
  }

  product
}

test "the stages multiply out to the filter that was designed" (poles: Places, zeros: Places) {
  if poles.is_empty() and zeros.is_empty() { return }
  gain = each(0.3, -0.3)
  designed = Filter {
    poles: on_grid(poles, 1.0),
    zeros: on_grid(zeros, 1.5),
    word_length: 12,
    headroom: 6,
    gain,
  }

  stages = build(designed).stages
  for z in [2.0, -2.0, 3.0] {
    var product = 1.0
    for it in stages {
      product *= (it.b0.ideal * z * z + it.b1.ideal * z + it.b2.ideal)
        / (z * z + it.a1.ideal * z + it.a2.ideal)
    }

    expected = gain * factors_at(designed.zeros, z) / factors_at(designed.poles, z)
    expect (product / expected).is_near(1.0, 1e-12)
  }
}

// The textbook gain of one stage, straight from its words.
fn gain_at(stage: Biquad, angle: F64) -> F64 {
  [above, below] = [
    [stage.b0.word, stage.b1.word, stage.b2.word],
    [2.pow(stage.bits - 2), stage.a1.word, stage.a2.word],
  ].map(c => (F64(c[0] + c[2]) * angle.cos() + F64(c[1])).hypot(F64(c[0] - c[2]) * angle.sin()))
    else panic("there are two")

  above / below
}

test "no tone is louder at a node than its reported peak, at any word length" (
  poles: Places,
  zeros: Places,
  word_length: WordLength,
) {
  if poles.is_empty() and zeros.is_empty() { return }
  cascade = build(Filter {
    poles: on_grid(poles, 1.0),
    zeros: on_grid(zeros, 1.5),
    word_length,
    headroom: 6,
  })

  choice = cascade.choice else return
  for i in 0..=200 {
    var gain = 1.0
    for node, stage in cascade.stages {
      gain *= gain_at(stage, pi * F64(i) / 200.0)
      expect 20.0 * gain.log10() <= F64(choice.node_peaks[node]) / 1000.0
    }
  }
}

test "a design that can't fit gets its lowest peak, and no claim of success" with scenarios {
  with_server(() => {
    page = anonymous().get(saved(loud))
    expect page.contains("No ordering fits")
      and page.contains("lowest achievable peak is 12.042 dB")
    expect page.contains("Clips: 6.042 dB over") and not page.contains("within the headroom")
    fitting = anonymous().get(saved(Fields { ..loud, headroom: "12.042" }))
    expect fitting.contains("within the headroom") and not fitting.contains("Clips")
  })
}

test "the headroom is compared with the reported peak, with no allowance" with scenarios {
  with_server(() => {
    wire = anonymous().get(saved(Fields { ..tone, poles: "0", headroom: "0" }))
    expect wire.contains("Clips: 0.001 dB over") and wire.contains("No ordering fits")
  })
}
