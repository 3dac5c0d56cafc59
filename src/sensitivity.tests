import ./fixed { WordLength }
import ./pairing { Section }

fn stage(poles: Str, bits: WordLength) -> Biquad {
  Biquad(Section { poles: roots.parse(poles), zeros: [] }, 1.0, bits)
}

test "a complex pole's radius depends only on a2" {
  [upper, lower] = poles_of(stage("0.5±0.51j", 6)) else panic("there are two")
  expect upper.ideal == Point { re: 0.5, im: 0.51 } and upper.rounded == Point { re: 0.5, im: 0.5 }
  expect lower.ideal.im == -0.51 and lower.rounded == Point { re: 0.5, im: -0.5 }
  expect upper.slopes is some(it) and it.by_a1 == 0.0 and it.by_a2.is_near(0.5.sqrt(), 1e-12)
  expect upper.drift.is_near(0.5.sqrt() / 32.0, 1e-12)
  expect upper.margin_at_risk().is_near(0.07732, 1e-5)
}

test "a lone pole's radius follows a1" {
  [pole] = poles_of(stage("0.76", 6)) else panic("there's one")
  expect pole.rounded.re == 0.75 and pole.slopes == Slopes { by_a1: -1.0, by_a2: 0.0 }
  expect poles_of(stage("", 6)) == []
}

test "rounding can turn a complex pair into a double pole" {
  poles = poles_of(stage("0.5±0.01j", 8))
  expect poles.size == 2 and poles.all(it => it.rounded.re == 0.5 and it.slopes is none)
  expect poles[0].drift.is_near(0.10825, 1e-5)
}

test "close poles are told apart at 32 bits" {
  // Their discriminant is 2^-60, which is lost beside a1² in a float.
  var close = stage("0.5, 0.5", 32)
  close.a1.word = -2_147_483_647
  close.a2.word = 1_073_741_823
  expect poles_of(close).map(it => it.rounded.re) == [1.0, 1.0 - 1.0.ldexp(-30)]
}

test "the slopes say how far a step in each coefficient moves the radius" {
  before = stage(each("0.9, 0.7", "-0.8, 0.3", "-0.2, -0.95", "0.6±0.7j", "-0.9±0.1j"), 32)
  var by_a1 = copy before, by_a2 = copy before
  by_a1.a1.word += 1
  by_a2.a2.word += 1
  for i, pole in poles_of(before) {
    slopes = pole.slopes else panic("the poles differ")
    moved =
      [by_a1, by_a2].map(it => (poles_of(it)[i].rounded.radius() - pole.rounded.radius()).ldexp(30))
    expect moved[0].is_near(slopes.by_a1, 1e-5) and moved[1].is_near(slopes.by_a2, 1e-5)
    expect pole.rounded.distance(pole.ideal) < 1e-8
  }
}

test "a stage counts as stable just when its rounded poles are inside the unit circle" {
  var any_stage = stage("0, 0", 6)
  for a1 in -32..32 {
    for a2 in -32..32 {
      any_stage.a1.word = a1
      any_stage.a2.word = a2
      expect any_stage.is_stable()
        == poles_of(any_stage).all(it => it.rounded.radius() < 1.0 - 1e-9)
    }
  }
}
