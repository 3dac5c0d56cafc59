import ./fixed { WordLength }
import ./pairing { Section }
import ./testing/samples { biquad_of }

test "a complex pole's radius depends only on a2" {
  [upper, lower] = poles_of(biquad_of("0.5±0.51j", bits: 6)) else panic("there are two")
  expect upper.ideal == Point { re: 0.5, im: 0.51 } and upper.rounded == Point { re: 0.5, im: 0.5 }
  expect lower.ideal.im == -0.51 and lower.rounded == Point { re: 0.5, im: -0.5 }
  expect upper.slopes is some(it) and it.by_a1 == 0.0 and it.by_a2.is_near(0.5.sqrt(), 1e-12)
  expect upper.drift.is_near(0.5.sqrt() - (0.5 - 1.0 / 32.0).sqrt(), 1e-12)
  expect upper.margin_at_risk().is_near(0.07857, 1e-5)
}

test "a lone pole's radius follows a1" {
  [pole] = poles_of(biquad_of("0.76", bits: 6)) else panic("there's one")
  expect pole.rounded.re == 0.75 and pole.slopes == Slopes { by_a1: -1.0, by_a2: 0.0 }
  expect poles_of(biquad_of("", bits: 6)) == []
}

test "rounding can turn a complex pair into a double pole" {
  poles = poles_of(biquad_of("0.5±0.01j", bits: 8))
  expect poles.size == 2 and poles.all(it => it.rounded.re == 0.5 and it.slopes is none)
  expect poles[0].drift.is_near(0.11223, 1e-5)
}

test "close poles are told apart at 32 bits" {
  // Their discriminant is 2^-60, which is lost beside a1² in a float.
  var close = biquad_of("0.5, 0.5", bits: 32)
  close.a1.word = -2_147_483_647
  close.a2.word = 1_073_741_823
  expect poles_of(close).map(it => it.rounded.re) == [1.0, 1.0 - 1.0.ldexp(-30)]
}

test "the slopes say how far a step in each coefficient moves the radius" {
  before =
    biquad_of(each("0.9, 0.7", "-0.8, 0.3", "-0.2, -0.95", "0.6±0.7j", "-0.9±0.1j"), bits: 32)
  var by_a1 = copy before, by_a2 = copy before
  by_a1.a1.word += 1
  by_a2.a2.word += 1
  for i, pole in poles_of(before) {
    slopes = pole.slopes else panic("the poles differ")
    moved =
      [by_a1, by_a2].map(it => (poles_of(it)[i].rounded.radius() - pole.rounded.radius()).ldexp(30))
    expect moved[0].is_near(slopes.by_a1, 1e-5) and moved[1].is_near(slopes.by_a2, 1e-5)
    expect pole.rounded.distance(pole.ideal) < 1e-8
  }
}

test "a stage counts as stable just when its rounded poles are inside the unit circle" {
  var any_stage = biquad_of("0, 0", bits: 6)
  for a1 in -32..32 {
    for a2 in -32..32 {
      any_stage.a1.word = a1
      any_stage.a2.word = a2
      expect any_stage.is_stable()
        == poles_of(any_stage).all(it => it.rounded.radius() < 1.0 - 1e-9)
    }
  }
}

// The radii of the roots of z² + a1 z + a2, with the one that's further right first.
fn plain_radii(a1: F64, a2: F64) -> List<F64> {
  discriminant = a1 * a1 - 4.0 * a2
  if discriminant < 0.0 { return [a2.sqrt(), a2.sqrt()] }
  [((discriminant.sqrt() - a1) / 2.0).abs(), ((discriminant.sqrt() + a1) / 2.0).abs()]
}

// Tries a grid of coefficients within half a step, and the double pole for each a1 that has one.
fn farthest_move(rounded: Biquad, which: Size) -> F64 {
  [a1, a2, step] = [rounded.a1.word, rounded.a2.word, 1].map(it => F64(it).ldexp(2 - rounded.bits))
    else panic("there are three")
  here = plain_radii(a1, a2)[which]
  var farthest = 0.0
  for i in -4..=4 {
    new_a1 = a1 + step * F64(i) / 8.0
    for new_a2 in List.filled_by(9, j => a2 + step * F64(j - 4) / 8.0) + [new_a1 * new_a1 / 4.0] {
      if (new_a2 - a2).abs() > step / 2.0 { continue }
      farthest = max(farthest, (plain_radii(new_a1, new_a2)[which] - here).abs())
    }
  }

  farthest
}

// Up to this length, the plain formula's discriminant is exact.
type ShortLength = Int where 2 <= it <= 24
type FewSteps = Int where -3 <= it <= 3

test "a pole's drift is the farthest that half a step in each coefficient moves its radius" (
  bits: ShortLength,
  seeds: (i32, i32),
  from_double: FewSteps,
) {
  var rounded = biquad_of("0, 0", bits: bits)
  a1 = Int(seeds.0) >> (32 - bits)
  rounded.a1.word = a1
  for a2 in [Int(seeds.1) >> (33 - bits), ((a1 * a1) >> bits) + from_double] {
    rounded.a2.word = a2
    for which, pole in poles_of(rounded) {
      expect (pole.drift / farthest_move(rounded, which)).is_near(1.0, 1e-6)
    }
  }
}

// A pole's distance from the unit circle, or from its partner, is 2^-n.
type Closeness = Int where 1 <= it <= 34

test "rounding never moves a radius past its drift, so an unstable stage has all its margin at risk" (
  bits: WordLength,
  to_circle: Closeness,
  to_partner: Closeness,
  digits: u8,
) {
  re = each(-1.0, 1.0) * (1.0 - (1.0 + F64(digits) / 256.0).ldexp(-to_circle))
  apart = 0.9.ldexp(-to_partner)
  pairs: List<List<roots.Root>> = [
    [:real(re)],
    [:real(re), :real(re)],
    [:real(re), :real(re * (1.0 - apart))],
    [:conjugates(re * apart.cos(), re.abs() * apart.sin())],
  ]

  for poles in pairs {
    rounded = Biquad(Section { poles, zeros: [] }, 1.0, bits)
    found = poles_of(rounded)
    expect rounded.is_stable() or found.any(pole => pole.margin_at_risk() > 0.9999)

    // A coefficient that saturates is off by more than half a step, and has its own warning.
    if rounded.saturated().is_empty() {
      expect found.all(it => (it.rounded.radius() - it.ideal.radius()).abs() <= it.drift * 1.0001)
    }
  }
}
