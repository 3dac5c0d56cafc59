// Where rounding puts a stage's poles, and how sensitive their radii are to its coefficients.
import extra/dual { Dual, Elementary }
import ./biquad { Biquad }
import ./fixed
import ./roots { Point }

// The derivatives of a radius, at the rounded coefficients.
pub data Slopes { by_a1: F64, by_a2: F64 }

pub data Pole {
  ideal: Point,
  rounded: Point,
  slopes: Slopes?,  // A double pole has none, since they're unbounded there.
  drift: F64,  // The farthest that the radius can move when each coefficient is off by half a step.
}

// The drift as a share of the ideal pole's distance from the unit circle.
pub fn Pole.margin_at_risk(self) -> F64 { @drift / (1.0 - @ideal.radius()) }

// Returns the stage's poles, with the one that's further right or higher first.
pub fn poles_of(stage: Biquad) -> List<Pole> {
  ideal = stage.section.poles.flat_map(root => root.points()).sorted_by(it => (-it.re, -it.im))
  found = rounded_poles(stage, ideal.size)
  List.filled_by(ideal.size, i => {
    (rounded, slopes) = found[i]

    // A lone pole is at -a1, and its a2 is always exactly 0.
    drift = if ideal.size == 1 { half_step(stage) } else { drift_in_pair(stage, i == 0) }
    Pole { ideal: ideal[i], rounded, slopes, drift }
  })
}

fn half_step(stage: Biquad) -> F64 { fixed.value_of(1, stage.bits) / 2.0 }

// The slopes can't give this, since half a step can make close poles meet or split, and the slopes
// change without limit there. A radius is at its extremes where a1 is off by the most, and either
// a2 is too or the poles meet.
fn drift_in_pair(stage: Biquad, is_first: Bool) -> F64 {
  a1 = fixed.value_of(stage.a1.word, stage.bits)
  discriminant = exact_discriminant(stage)
  radius = radius_in_pair(a1, discriminant, is_first)
  reach = half_step(stage)
  var farthest = 0.0
  for a1_error in [-reach, reach] {
    // The discriminant is a1² - 4 a2.
    shifted = discriminant + a1_error * (2.0 * a1 + a1_error)
    (lowest, highest) = (shifted - 4.0 * reach, shifted + 4.0 * reach)
    for moved in [lowest, highest, 0.0.clamp(lowest, highest)] {
      farthest = max(farthest, (radius_in_pair(a1 + a1_error, moved, is_first) - radius).abs())
    }
  }

  farthest
}

fn radius_in_pair(a1: F64, discriminant: F64, is_first: Bool) -> F64 {
  spread = discriminant.abs().sqrt()
  if discriminant < 0.0 { return a1.hypot(spread) / 2.0 }
  (if is_first { spread - a1 } else { spread + a1 }).abs() / 2.0
}

// Solves z² + a1 z + a2 = 0, or z + a1 = 0 for a stage with one pole.
fn rounded_poles(stage: Biquad, count: Size) -> List<(Point, Slopes?)> {
  if count == 0 { return [] }
  [a1, a2] = Dual.variables([
    fixed.value_of(stage.a1.word, stage.bits),
    fixed.value_of(stage.a2.word, stage.bits),
  ])

  if count == 1 { return [real_pole(-a1)] }
  var discriminant = a1 * a1 - 4.0 * a2
  discriminant.v = exact_discriminant(stage)
  if discriminant.v == 0.0 {
    return List.filled(2, (Point { re: -a1.v / 2.0, im: 0.0 }, none))
  }

  if discriminant.v > 0.0 {
    return [
      real_pole(0.5 * (discriminant.sqrt() - a1)),
      real_pole(-0.5 * (discriminant.sqrt() + a1)),
    ]
  }

  re = -a1.v / 2.0
  im = (-discriminant.v).sqrt() / 2.0
  slopes = slopes_of(a2.sqrt())
  [(Point { re, im }, slopes), (Point { re, im: -im }, slopes)]
}

// With long words and close poles, floats would lose the whole of this difference.
fn exact_discriminant(stage: Biquad) -> F64 {
  one = i128(fixed.one(stage.bits))
  a1 = i128(stage.a1.word)
  F64(a1 * a1 - 4 * i128(stage.a2.word) * one) / F64(one * one)
}

fn real_pole(at: Dual<F64, 2>) -> (Point, Slopes?) {
  (Point { re: at.v, im: 0.0 }, slopes_of(at.abs()))
}

fn slopes_of(radius: Dual<F64, 2>) -> Slopes { Slopes { by_a1: radius.d[0], by_a2: radius.d[1] } }
