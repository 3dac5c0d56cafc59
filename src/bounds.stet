// Bounds on a stage's gain over a whole span of frequencies, so that no feature can hide between
// two samples. The error's search needs that, so it uses a `Shape`. For the gain at one frequency,
// as the peaks and the charts need, use a `response.Transfer`.
//
// A frequency f is held as u = tan²(pi f). The squared size of c0 + c1/z + c2/z² is then
//
//     (at_dc - at_nyquist u)² + 4 skew² u
//
// over (1 + u)², which a stage's numerator and denominator cancel. Beside a root that's close to
// the unit circle, the difference loses all of a float's digits, so its terms have two floats each.
import math { pi }
import ./biquad { Biquad }
import ./fixed
import ./pairing { Section }
import ./roots { Point, Root }

// The sum of two floats, where `rest` is what didn't fit in `value`.
data Precise { value: F64, rest: F64 = 0.0 }

// A Precise is good to about 2^-106 of itself, and a float to 2^-53. These allow for a few steps.
const precise_noise = 1.0.ldexp(-100)
const float_noise = 1.0.ldexp(-48)

fn sum_of_products(a: [F64], b: [F64]) -> Precise {
  var sum = math.ExactSum()
  sum.add_dot(a, b)
  value = sum.value()
  sum.add(-value)
  Precise { value, rest: sum.value() }
}

// `step` has to be the smaller, for the part that's lost from the sum to be found exactly.
fn Precise.plus(self, step: F64) -> Precise {
  tail = @rest + step
  value = @value + tail
  Precise { value, rest: tail - (value - @value) }
}

// The frequencies whose u is within `reach` of `center`. Those above 0.25 are *mirrored*, and
// measured back from 0.5, so u is at most 1 and both ends are as finely divided.
pub type Span { is_mirrored: Bool, center: Precise, reach: F64 }

// Between them, these have every frequency from 0 to 0.5.
pub fn Span.all() -> List<Span> {
  [false, true].map(is_mirrored => Span { is_mirrored, center: Precise { value: 0.5 }, reach: 0.5 })
}

pub fn Span.at(frequency: F64) -> Span {
  is_mirrored = frequency > 0.25
  tangent = (pi * if is_mirrored { 0.5 - frequency } else { frequency }).tan()
  Span { is_mirrored, center: Precise { value: tangent * tangent }, reach: 0.0 }
}

// The frequency at its center.
pub fn Span.frequency(self) -> F64 {
  from_end = @center.value.sqrt().atan() / pi
  if @is_mirrored { 0.5 - from_end } else { from_end }
}

// There are none once they'd be lost in the noise, or their squares would underflow.
pub fn Span.halves(self) -> [Span; 2]? {
  reach = @reach / 2.0
  if reach < 16.0 * precise_noise * @center.value + 1e-100 { return none }
  [
    Span { ..self, center: @center.plus(-reach), reach },
    Span { ..self, center: @center.plus(reach), reach },
  ]
}

// A gain in dB is between `low` and `high` at a span's center, and both bounds change steadily by
// `tilt` toward its end. Tilts cancel between a pole and a zero, or an ideal stage and a rounded
// one, so halving a span makes even a difference's band four times as tight.
pub data Band { low: F64 = 0.0, high: F64 = 0.0, tilt: F64 = 0.0 }

pub fn Band.plus(self, other: Band) -> Band {
  Band { low: @low + other.low, high: @high + other.high, tilt: @tilt + other.tilt }
}

pub fn Band.minus(self, other: Band) -> Band {
  Band { low: @low - other.high, high: @high - other.low, tilt: @tilt - other.tilt }
}

// These hold anywhere in the span.
pub fn Band.highest(self) -> F64 { @high + @tilt.abs() }
pub fn Band.lowest(self) -> F64 { @low - @tilt.abs() }

// c0 + c1/z + c2/z², held as c0 + c1 + c2, c0 - c1 + c2 and c0 - c2. The `Quadratic` in
// response.stet has one float for each, which is too coarse to bound a narrow notch.
data PreciseQuadratic { at_dc: Precise, at_nyquist: Precise, skew: F64 }

const db_per_ln = 10.0 / 10.0.ln()

fn PreciseQuadratic.band(self, span: Span) -> Band {
  (near, far) = if span.is_mirrored { (@at_nyquist, @at_dc) } else { (@at_dc, @at_nyquist) }
  u = span.center
  weight = 4.0 * @skew * @skew
  difference = (-far.value).mul_add(u.value, near.value)
    + (near.rest - far.rest * u.value - far.value * u.rest)

  // How far the difference may be from that at the center, and anywhere in the span.
  size = difference.abs()
  noise = precise_noise * (near.value.abs() + far.value.abs() * u.value) + float_noise * size
  drift = far.value.abs() * span.reach + noise

  // The squared size is `power` times 1 + w, where w is a tilt, within a blur, plus a bend.
  power = size * size + weight * u.value
  tilt = (weight - 2.0 * difference * far.value) * span.reach / power
  blur = 2.0 * size * noise / power
  bend = drift * drift / power
  swing = tilt.abs() + blur
  if swing < 0.5 and bend < 0.5 {
    // ln(1 + w) is at most w, and at least w - w² / (2 - 2 |w|).
    level = power.ln()
    return Band {
      low: db_per_ln * (level - blur - swing * swing / (2.0 - 2.0 * swing)),
      high: db_per_ln * (level + blur + bend),
      tilt: db_per_ln * tilt,
    }
  }

  // A root is near, so each term gets its own extreme. At a zero, the low one is minus infinity.
  (least, most) = (max(size - drift, 0.0), size + drift)
  Band {
    low: db_per_ln * (least * least + weight * (u.value - span.reach)).ln(),
    high: db_per_ln * (most * most + weight * (u.value + span.reach)).ln(),
  }
}

fn PreciseQuadratic.of_roots(pair: [Root]) -> PreciseQuadratic {
  // A missing root counts as one at the origin.
  origin = Point { re: 0.0, im: 0.0 }
  points = pair.flat_map(root => root.points()) + [origin, origin]
  (a, b) = (points[0], points[1])
  terms = [1.0, a.re, b.re, a.re, a.im]
  PreciseQuadratic {
    at_dc: sum_of_products(terms, [1.0, -1.0, -1.0, b.re, -b.im]),
    at_nyquist: sum_of_products(terms, [1.0, 1.0, 1.0, b.re, -b.im]),
    skew: sum_of_products(terms, [1.0, 0.0, 0.0, -b.re, b.im]).value,
  }
}

fn PreciseQuadratic.of_words(c0: Int, c1: Int, c2: Int) -> PreciseQuadratic {
  PreciseQuadratic {
    at_dc: Precise { value: F64(c0 + c1 + c2) },
    at_nyquist: Precise { value: F64(c0 - c1 + c2) },
    skew: F64(c0 - c2),
  }
}

// One stage's gain, in a form that can be bounded over a span.
pub type Shape { numerator: PreciseQuadratic, denominator: PreciseQuadratic, gain_db: F64 }

pub fn Shape.ideal(section: Section, gain_db: F64) -> Shape {
  Shape {
    numerator: PreciseQuadratic.of_roots(section.zeros),
    denominator: PreciseQuadratic.of_roots(section.poles),
    gain_db,
  }
}

pub fn Shape.rounded(stage: Biquad) -> Shape {
  require stage.works()

  Shape {
    numerator: PreciseQuadratic.of_words(stage.b0.word, stage.b1.word, stage.b2.word),
    denominator: PreciseQuadratic.of_words(fixed.one(stage.bits), stage.a1.word, stage.a2.word),
    gain_db: 0.0,
  }
}

pub fn Shape.band(self, span: Span) -> Band {
  gain = Band { low: @gain_db, high: @gain_db }
  gain.plus(@numerator.band(span)).minus(@denominator.band(span))
}
