import math { pi }
import random
import server/scenarios { Reply, anonymous }
import ./biquad { Biquad }
import ./filter { Filter }
import ./fixed { WordLength }
import ./form { Fields }
import ./main { with_server }
import ./roots { Root }
import ./testing/client { fitting_peak, saved, submit }
import ./testing/forms { baseline, filter_in, narrow, silent, smooth, tone, unstable }
import ./testing/readers {
  between, error_on, fits_notice, notices_on, warning_notice, within_notice,
}
import ./testing/samples { cascade_of, is_reported_for }

fn measured(built: Cascade, depth: Depth = 20) -> Deviation {
  of_filter(built, floor_of(built, depth)) else panic("the stages work")
}

test "a high-pass filter's error is found far down the frequency axis" {
  built = cascade.build(filter_in(baseline))
  deep = measured(built)
  expect is_reported_for(deep.error, 20.730) and deep.frequency.is_near(0.00032, 0.000005)
  shallow = measured(built, 3)
  expect is_reported_for(shallow.error, 7.513) and shallow.frequency.is_near(0.0010, 0.00005)
}

fn narrow_lowpass(word_length: WordLength) -> Cascade {
  cascade.build(Filter { ..filter_in(narrow), word_length })
}

test "each stage has the error that rounding it alone would cause" {
  built = narrow_lowpass(16)
  expect is_reported_for(measured(built).error, 3.521) and measured(built).frequency == 0.0
  expect built.stages[0].a2.word == 16_221
  expect is_reported_for(of_stage(built, 0, floor_of(built, 20)), 0.961)
  expect is_reported_for(of_stage(built, 1, floor_of(built, 20)), 3.491)
}

test "the error may be worst where the ideal response meets the floor, or at the end" {
  built = cascade_of("0.9", "", 0.1, 8)
  expect is_reported_for(measured(built).error, 0.584)
  expect measured(built).frequency.is_near(0.163, 0.0005)
  expect is_reported_for(measured(built, 40).error, 0.589) and measured(built, 40).frequency > 0.499
  expect is_reported_for(measured(built, 3).error, 0.284)
}

test "a narrow notch's error is found, and its frequency has the digits to land on it" {
  built = cascade_of("0.599994±0.799992j", "0.6±0.8j", 1.0, 20)
  found = measured(built)
  expect is_reported_for(found.error, 3.724) and found.frequency.is_near(0.147584, 0.000001)
  expect plain_error(built, [0], -20.0, found.frequency).is_near(3.724, 0.002)
}

test "a filter that saturates has an error as usual, and an exact one has next to none" {
  expect is_reported_for(measured(cascade_of("0.5", "", 3.0, 16)).error, 3.522)
  expect is_reported_for(measured(cascade_of("0.5", "", 1.0, 2)).error, 6.020)
  expect measured(cascade_of("0.5", "", 1.0, each(3, 32))).error <= 0.003
}

test "a stage that's unstable or silent has no error, nor has its filter, but a sound stage has" {
  silenced = narrow_lowpass(12)
  expect of_filter(silenced, floor_of(silenced, 20)) is none
    and of_stage(silenced, 0, -20.0) is none

  // The sound stage's b0 rounds from 0.1 to 6/64, and nothing else in it moves.
  half_stable = cascade_of("±0.9999999999999999j, 0.5", "", 0.01, 8)
  floor_db = floor_of(half_stable, 20)
  expect of_filter(half_stable, floor_db) is none
  errors = [0, 1].map(position => of_stage(half_stable, position, floor_db))
  expect errors.has(none) and errors.any(error => is_reported_for(error, 0.560))
}

test "a notch that rounding doesn't move has no error, however narrow and deep" {
  // The poles' a2 is the last word under 1, so the floor is met 1e-16 from the zeros.
  radius = (1.0 - 1.0.ldexp(-30)).sqrt()
  expect measured(cascade_of("±{radius}j", "±1j", 1.0, 32), 120).error <= 0.01
}

test "the floor is just under the peak less the depth, however sharp the peak" {
  radius = each(0.5, 0.9999, 0.9999999999999999)
  for (poles, peak) in [
    ("{radius}", 1.0 / (1.0 - radius)),
    ("{-radius}, {-radius}", 1.0 / (1.0 - radius).powi(2)),
    ("±{radius}j", 1.0 / ((1.0 - radius) * (1.0 + radius))),
  ] {
    exact = 20.0 * peak.log10() - 12.5
    expect exact - gap_db <= floor_of(cascade_of(poles, "", 1.0, 16), 12.5) <= exact + 1e-9
  }
}

test "an error that equals the tolerance is within it, and a filter with none isn't" {
  expect is_within(0.5, 0.5) and not is_within(0.501, 0.5) and not is_within(none, 100)
}

test "all that an error can be over by adds up to under 0.01 dB" {
  expect 2.0 * gap_db + 2.0 * margin_db + 0.001 < 0.01
}

// The textbook gain of a stage in dB, from its ideal coefficients or from its words.
fn plain_level(stage: Biquad, is_rounded: Bool, frequency: F64) -> F64 {
  c = stage.coefficients().map(((_, it)) => {
    if is_rounded { fixed.value_of(it.word, stage.bits) } else { it.ideal }
  })

  (cos, sin) = ((2.0 * pi * frequency).cos(), (2.0 * pi * frequency).sin())
  above = ((c[0] + c[2]) * cos + c[1]).hypot((c[0] - c[2]) * sin)
  below = ((1.0 + c[4]) * cos + c[3]).hypot((1.0 - c[4]) * sin)
  20.0 * (above / below).log10()
}

fn plain_gain(built: Cascade, rounded: [Int], frequency: F64) -> F64 {
  var gain = 0.0
  for position, stage in built.stages {
    gain += plain_level(stage, rounded.has(position), frequency)
  }

  gain
}

// The error at one frequency, as it's defined, with the stages at these positions rounded.
fn plain_error(built: Cascade, rounded: [Int], floor_db: F64, frequency: F64) -> F64 {
  (
    max(plain_gain(built, [], frequency), floor_db)
      - max(plain_gain(built, rounded, frequency), floor_db)
  ).abs()
}

// The highest of a function on an even grid, which is then made finer around each of its tops.
fn plain_highest(f: fn(F64) -> F64) -> F64 {
  steps = 1_000
  values = List.filled_by(steps + 1, i => f(0.5 * F64(i) / F64(steps)))
  var highest = values[0]
  for i, value in values {
    if value <= (values.get(i - 1) else -1e9) or value < (values.get(i + 1) else -1e9) { continue }
    var at = 0.5 * F64(i) / F64(steps), step = 0.5 / F64(steps)
    for _ in 0..25 {
      step /= 2.0
      at = [max(at - step, 0.0), at, min(at + step, 0.5)].max_by(it => f(it))
        else panic("there are three")
    }

    highest = max(highest, f(at))
  }

  highest
}

fn random_roots(edit rng: random.Rng, count: Int, largest: F64) -> List<Root> {
  List.filled_by(count, _ => {
    radius = largest * rng.float().pow(0.3)
    angle = pi * rng.float()
    if rng.below(3) == 0 {
      Root.real(radius * angle.cos())
    } else {
      :conjugates(radius * angle.cos(), radius * angle.sin())
    }
  })
}

test "every error is just above what a plain search of a broad filter finds" {
  var rng = random.new(each(0..60))
  built = cascade.build(Filter {
    poles: random_roots(edit rng, 1 + rng.below(3), 0.95),
    zeros: random_roots(edit rng, rng.below(4), 1.2),
    word_length: 7 + rng.below(8),
    headroom: 6,
  })

  depth = Decibels.units(1_000 + rng.below(39_000))
  plain_floor = plain_highest(at => plain_gain(built, [], at)) - F64(depth.units) / 1000.0
  whole = of_filter(built, floor_of(built, depth)) else return
  everything = List.filled_by(built.stages.size, position => position)
  var cases: List<(List<Int>, Decibels)> = [(everything, whole.error)]
  for position in everything {
    cases.push(
      ([position], of_stage(built, position, floor_of(built, depth)) else panic("it works"))
    )
  }

  for (rounded, error) in cases {
    plain = plain_highest(at => plain_error(built, rounded, plain_floor, at))
    expect plain <= F64(error.units) / 1000.0 <= plain + 0.01
  }

  expect plain_error(built, everything, plain_floor, whole.frequency)
    >= F64(whole.error.units) / 1000.0 - 0.01
}

fn is_worst_near(page: Reply, frequency: F64, within: F64) -> Bool {
  shown = between(page.body, "worst at the frequency ", ".\n") else return false
  shown.to_float() is some(it) and it.is_near(frequency, within)
}

test "a design that fits but has strayed gets a warning, above the headroom's notice"
    with scenarios {
  with_server(() => {
    path = saved(baseline)
    page = anonymous().get(path)
    expect notices_on(page) == [warning_notice, fits_notice] and fitting_peak(path) == 4.919
    expect is_reported_for(error_on(page), 20.730) and is_worst_near(page, 0.00032, 0.000005)

    expect submit(path, Fields { ..baseline, depth: "3", revision: 0 }).status() == 303
    shallow = anonymous().get(path)
    expect is_reported_for(error_on(shallow), 7.513) and is_worst_near(shallow, 0.0010, 0.00005)
  })
}

test "the depth decides whether a design is within tolerance, and an equal error is"
    with scenarios {
  with_server(() => {
    for (depth, notice) in [("", warning_notice), ("40", warning_notice), ("3", within_notice)] {
      expect notices_on(anonymous().get(saved(Fields { ..smooth, depth }))) == [notice, fits_notice]
    }

    error = error_on(anonymous().get(saved(smooth))) else panic("it has an error")
    for (tolerance, notice) in [(error, within_notice), (error - 0.001, warning_notice)] {
      page = anonymous().get(saved(Fields { ..smooth, tolerance: "{tolerance}" }))
      expect notices_on(page) == [notice, fits_notice]
    }
  })
}

test "each stage's row and page show the error that it causes alone" with scenarios {
  with_server(() => {
    path = saved(narrow)
    page = anonymous().get(path)
    expect is_reported_for(error_on(page), 3.521) and is_worst_near(page, 0.0, 0.0)
    expect anonymous().get("{path}/stages/1").contains("<td>16221</td>")
    cuts: List<Decibels> = [0.961, 3.491]
    for position, cut in cuts {
      stage = anonymous().get("{path}/stages/{position + 1}")
      shown = between(stage.body, "alone were rounded: ", " dB") else panic("it has an error")
      expect is_reported_for(Decibels.read(shown), cut)
      expect between(page.body, ">Stage {position + 1}<", "</tr>") is some(row)
        and row.contains("<td>{shown} dB</td>")
    }
  })
}

test "a filter that doesn't work has no error and isn't within tolerance, but a saturated one has"
    with scenarios {
  with_server(() => {
    for fields in [unstable, silent, Fields { ..narrow, word_length: "12" }] {
      page = anonymous().get(saved(Fields { ..fields, tolerance: "100" }))
      expect notices_on(page) == [warning_notice, "bad: The rounded filter doesn't work."]
      expect error_on(page) is none
    }

    saturated = anonymous().get(saved(Fields { ..tone, gain: "3" }))
    expect saturated.contains("b0 saturates.") and is_reported_for(error_on(saturated), 3.522)
  })
}
