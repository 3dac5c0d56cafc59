// How far rounding moves a filter's response, at the frequency where it moves it most.
//
// Samples could miss a narrow feature, so the search keeps an upper bound for every span of
// frequencies. It halves the span with the highest, until that's near to what some frequency has.
import json { Json }
import ./bounds { Band, Shape, Span }
import ./cascade { Cascade }
import ./filter { Decibels, Depth, Tolerance }

// A search ends this near to the true answer. An error can be over by that twice, since its floor
// comes from a search too, and then by the margin and by rounding up. That's under 0.01 dB in all.
const gap_db = 0.002

// Covers the floats' own rounding, and the 0.00066 dB by which scaling may miss a peak of 0 dB.
const margin_db = 0.0007

// The error is never under the true one, and the frequency is where that's worst.
pub data Deviation is Json { error: Decibels, frequency: F64 }

// A filter that doesn't work has no error, and is never within tolerance.
pub fn is_within(error: Decibels?, tolerance: Tolerance) -> Bool {
  error is some(it) and it <= tolerance
}

// The ideal filter's peak less the depth, in dB. It errs low, which can only raise an error.
pub fn floor_of(built: Cascade, depth: Depth) -> F64 {
  stages = ideal_shapes(built)
  peak = search(span => {
    var level = Band {}
    for stage in stages { level = level.plus(stage.band(span)) }
    Estimate { span, at_center: level.low, at_most: level.highest() }
  })

  peak.at_center - F64(depth.units) / 1000.0
}

// There's none if the filter doesn't work.
pub fn of_filter(built: Cascade, floor_db: F64) -> Deviation? {
  claim (result is not none) == built.is_working()

  if not built.works() { return none }
  rounded = built.stages.map(stage => some(Shape.rounded(stage)))
  comparison = Comparison { ideal: ideal_shapes(built), rounded, floor_db }
  worst = search(span => comparison.error_in(span))
  Deviation { error: reported(worst), frequency: comparison.pinpoint(worst.span.frequency()) }
}

// The error that the filter would have if only the stage at this position were rounded.
pub fn of_stage(built: Cascade, position: Size, floor_db: F64) -> Decibels? {
  claim (result is not none) == built.stages[position].is_working()

  stage = built.stages[position]
  if not stage.works() { return none }
  var rounded = List<Shape?>.filled(built.stages.size, none)
  rounded[position] = Shape.rounded(stage)
  comparison = Comparison { ideal: ideal_shapes(built), rounded, floor_db }
  reported(search(span => comparison.error_in(span)))
}

fn ideal_shapes(built: Cascade) -> List<Shape> {
  gain_db = 20.0 * built.stage_gain.log10()
  built.stages.map(stage => Shape.ideal(stage.section, gain_db))
}

fn reported(worst: Estimate) -> Decibels {
  Decibels.from_float(worst.at_most + margin_db, :ceiling) else panic("an error is finite")
}

// Something is at least `at_center` in the middle of a span, and at most `at_most` all through it.
data Estimate { span: Span, at_center: F64, at_most: F64 }

fn may_be_higher(a: Estimate, b: Estimate) -> Bool { a.at_most > b.at_most }

// Returns the span with the highest center that was found, with an `at_most` for every frequency.
fn search(estimate: fn(Span) -> Estimate) -> Estimate {
  first = Span.all().map(span => estimate(span))
  var best = first.max_by(it => it.at_center) else panic("there are spans")
  var open = Heap.of(first, may_be_higher)
  loop {
    // The open spans cover every frequency, so the highest of their bounds does too.
    highest = open.pop(may_be_higher) else panic("a span is replaced by its halves")
    halves = if highest.at_most > best.at_center + gap_db { highest.span.halves() } else { none }
    for span in halves else return Estimate { ..best, at_most: highest.at_most } {
      half = estimate(span)
      if half.at_center > best.at_center { best = half }
      open.push(half, may_be_higher)
    }
  }
}

// `rounded` has none for each stage that's left as it was designed.
data Comparison { ideal: List<Shape>, rounded: List<Shape?>, floor_db: F64 }

fn Comparison.error_in(self, span: Span) -> Estimate {
  var ideal = Band {}, rounded = Band {}, change = Band {}
  for position, stage in @ideal {
    before = stage.band(span)
    ideal = ideal.plus(before)
    if @rounded[position] is some(shape) {
      after = shape.band(span)
      rounded = rounded.plus(after)
      change = change.plus(after.minus(before))
    } else {
      rounded = rounded.plus(before)
    }
  }

  Estimate {
    span,
    at_center: @error(max(change.low, -change.high), max(ideal.low, rounded.low)),
    at_most: @error(
      max(change.highest(), -change.lowest()),
      max(ideal.highest(), rounded.highest()),
    ),
  }
}

// Raising two gains to the floor leaves them no further apart than the louder is above it.
fn Comparison.error(self, apart: F64, louder: F64) -> F64 {
  if louder <= @floor_db { 0.0 } else { max(min(apart, louder - @floor_db), 0.0) }
}

fn Comparison.error_at(self, frequency: F64) -> F64 { @error_in(Span.at(frequency)).at_center }

// The search may stop anywhere on a broad top, so this climbs to its highest point. It then keeps
// as few decimals as still land there, which is more for a narrow feature, and at least four.
fn Comparison.pinpoint(self, start: F64) -> F64 {
  var frequency = start, worst = @error_at(start), step = 0.25
  while step > 1e-16 {
    for next in [max(frequency - step, 0.0), min(frequency + step, 0.5)] {
      error = @error_at(next)
      if error > worst {
        frequency = next
        worst = error
      }
    }

    step *= 0.7
  }

  for places in 4..=15 {
    short = frequency.round_to(places)
    if @error_at(short) >= worst - 0.0005 { return short }
  }

  frequency
}
