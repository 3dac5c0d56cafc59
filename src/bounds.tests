import random
import ./response { Transfer }
import ./testing/samples { section_of }

test "the band at one frequency is the gain there" {
  exact = section_of(
    each("", "0.5", "0.75, -0.5", "0.5±0.75j"),
    each("", "-0.5", "1.5, 0.25", "0.25±1.25j"),
  )
  stage = Biquad(exact, 0.3, 6)
  for frequency in [0.0, 0.01, 0.25, 0.37, 0.5] {
    span = Span.at(frequency)
    expect span.frequency().is_near(frequency, 1e-15)
    for (band, level) in [
      (Shape.ideal(exact, -7.0).band(span), Transfer.ideal(exact, -7.0).level(frequency)),
      (Shape.rounded(stage).band(span), Transfer.rounded(stage).level(frequency)),
    ] {
      expect band.low.is_near(level, 1e-9) and band.high.is_near(level, 1e-9)
    }
  }
}

// The point that's this far from the span's center toward its end, from -1 to 1.
fn Span.point(self, share: F64) -> Span {
  Span { ..self, center: @center.plus(share * @reach), reach: 0.0 }
}

// A real or complex pair, from 1 to 1e-12 inside the unit circle, or a zero pair on it or outside.
fn random_pair(edit rng: random.Rng, side: F64) -> List<Root> {
  radius = 1.0 + side * 10.0.pow(-12.0 * rng.float())
  angle = pi * rng.float().powi(3)
  sign = if rng.below(2) == 0 { 1.0 } else { -1.0 }
  if rng.below(3) == 0 {
    return [:real(sign * radius), :real(2.0 * rng.float() - 1.0)]
  }

  [:conjugates(sign * radius * angle.cos(), radius * angle.sin())]
}

test "a span's band holds all through it, down to the narrowest beside a root" (seed: u64) {
  var rng = random.new(seed)
  zeros = random_pair(edit rng, F64(rng.below(3) - 1))
  shape = Shape.ideal(Section { poles: random_pair(edit rng, -1.0), zeros }, 0.0)
  for whole in Span.all() {
    var span = whole
    loop {
      band = shape.band(span)
      for eighths in -8..=8 {
        share = F64(eighths) / 8.0
        there = shape.band(span.point(share))
        expect band.low + share * band.tilt <= there.high + 1e-9
        expect band.high + share * band.tilt >= there.low - 1e-9
      }

      // The half with the wider band is the nearer to a root.
      halves = span.halves() else break
      span = halves.max_by(half => shape.band(half).high - shape.band(half).low)
        else panic("there are two")
    }
  }
}

test "a span's halves meet exactly, and end where it does" (seed: u64) {
  var rng = random.new(seed), span = Span.all()[0], depth = 0
  while span.halves() is some([lower, upper]) {
    for (a, a_end, b, b_end) in [
      (lower, 1.0, upper, -1.0),
      (lower, -1.0, span, -1.0),
      (upper, 1.0, span, 1.0),
    ] {
      expect math.exact_sum([
        a.center.value,
        a.center.rest,
        a_end * a.reach,
        -b.center.value,
        -b.center.rest,
        -b_end * b.reach,
      ]) == 0.0
    }

    span = if rng.below(2) == 0 { lower } else { upper }
    depth += 1
  }

  expect depth > 90
}

test "a zero on the unit circle has no lower bound, and a pole beside it a finite upper one" {
  band = Shape.ideal(section_of("±0.9999999999999999j", "1, -1"), 0.0).band(Span.all()[0])
  expect band.lowest() == -F64.infinity()
  sharp = Shape.ideal(section_of("±0.9999999999999999j", ""), 0.0).band(Span.at(0.25))
  expect 300.0 < sharp.low <= sharp.high < 320.0
}
