// One stage of the cascade, with its coefficients before and after rounding:
//
//     y[n] = b0 x[n] + b1 x[n-1] + b2 x[n-2] - a1 y[n-1] - a2 y[n-2]
import json { Json }
import ./fixed { WordLength }
import ./pairing { Section }
import ./roots { Root }

pub data Coefficient is Json { ideal: F64, word: Int }

pub data Biquad is Json {
  section: Section,
  bits: WordLength,
  b0: Coefficient,
  b1: Coefficient,
  b2: Coefficient,
  a1: Coefficient,
  a2: Coefficient,
}

// Whether each word is the nearest to its ideal coefficient that a word of this length can be.
pub spec fn Biquad.is_rounded_to(self, bits: WordLength) -> Bool {
  @bits == bits
    and every it in [@b0, @b1, @b2, @a1, @a2] { fixed.is_rounding(it.word, it.ideal, bits) }
}

// Whether the ideal coefficients are those of the stage's own roots, with this gain.
pub spec fn Biquad.has_its_roots(self, gain: F64) -> Bool {
  identical(@b0.ideal, gain)
    and identical(@b1.ideal, gain * minus_sum(@section.zeros))
    and identical(@b2.ideal, gain * product(@section.zeros))
    and identical(@a1.ideal, minus_sum(@section.poles))
    and identical(@a2.ideal, product(@section.poles))
}

// Vieta's formulas, where a missing root counts as one at the origin.
spec fn minus_sum(pair: [Root]) -> F64 {
  match pair {
    [:conjugates(re, _)] => -2.0 * re
    [:real(x), :real(y)] => -(x + y)
    [:real(x)] => -x
    else => 0.0
  }
}

spec fn product(pair: [Root]) -> F64 {
  match pair {
    [:conjugates(re, im)] => re * re + im * im
    [:real(x), :real(y)] => x * y
    else => 0.0
  }
}

pub fn Biquad.new(take section: Section, gain: F64, bits: WordLength) -> Biquad {
  claim [result.b0, result.b1, result.b2, result.a1, result.a2].all(coefficient => {
    coefficient.word == fixed.round(coefficient.ideal, bits)
  })

  claim identical(result.section, old section)
  claim result.has_its_roots(gain) and result.is_rounded_to(bits)

  (b1, b2) = expand(section.zeros)
  (a1, a2) = expand(section.poles)
  Biquad {
    section,
    bits,
    b0: rounded(gain, bits),
    b1: rounded(gain * b1, bits),
    b2: rounded(gain * b2, bits),
    a1: rounded(a1, bits),
    a2: rounded(a2, bits),
  }
}

fn rounded(ideal: F64, bits: WordLength) -> Coefficient {
  Coefficient { ideal, word: fixed.round(ideal, bits) }
}

// Returns c1 and c2 such that 1 + c1/z + c2/z² has these roots.
fn expand(pair: [Root]) -> (F64, F64) {
  match pair {
    [] => (0.0, 0.0)
    [:real(x)] => (-x, 0.0)
    [:real(x), :real(y)] => (-(x + y), x * y)
    [:conjugates(re, im)] => (-2.0 * re, re * re + im * im)
    else => panic("a section has at most two poles and two zeros")
  }
}

pub fn Biquad.coefficients(self) -> List<(Text, Coefficient)> {
  [("b0", @b0), ("b1", @b1), ("b2", @b2), ("a1", @a1), ("a2", @a2)]
}

// Whether rounding leaves every coefficient as it was.
pub fn Biquad.is_exact(self) -> Bool {
  [@b0, @b1, @b2, @a1, @a2].all(it => fixed.value_of(it.word, @bits) == it.ideal)
}

// Whether every word is the one that a format with no limits would give.
pub spec fn Biquad.is_within_format(self) -> Bool {
  every it in [@b0, @b1, @b2, @a1, @a2] { fixed.is_nearest(it.word, it.ideal, @bits) }
}

pub fn Biquad.saturated(self) -> List<Text> {
  claim if @is_rounded_to(@bits) { result.is_empty() == @is_within_format() }

  @coefficients().filter(((_, it)) => fixed.saturates(it.ideal, @bits)).map(((name, _)) => name)
}

// A stage *works* unless rounding has left it unstable or silent.
pub fn Biquad.works(self) -> Bool {
  claim result == @is_working()

  @is_stable() and not @is_silent()
}

// What claims mean by `works`. It's kept apart, so that a slip in the code can't change them too.
pub spec fn Biquad.is_working(self) -> Bool { @is_stable() and not @is_silent() }

// Whether both rounded poles are inside the unit circle. This is the stability triangle, which is
// exact on words, where a radius that's computed from them might not be.
pub fn Biquad.is_stable(self) -> Bool {
  claim result == has_poles_inside(1 << (@bits - 2), @a1.word, @a2.word)

  one = fixed.one(@bits)
  @a2.word < one and @a1.word.abs() < one + @a2.word
}

// Whether the roots of one z² + a1 z + a2 are inside the unit circle, by the quadratic formula.
// Complex roots have a squared radius of a2 / one. Of real ones, the farther is at
// (|a1| + √discriminant) / (2 one).
spec fn has_poles_inside(one: Int, a1: Int, a2: Int) -> Bool {
  discriminant = a1 * a1 - 4 * one * a2
  if discriminant < 0 { return a2 < one }
  room = 2 * one - a1.abs()
  room > 0 and discriminant < room * room
}

// Whether the numerator has rounded to nothing, so that no signal gets through.
pub fn Biquad.is_silent(self) -> Bool {
  // A quadratic that's 0 in three places is 0 everywhere. These are z = 0, 1 and -1.
  claim result == every z in -1..=1 { @b0.word * z * z + @b1.word * z + @b2.word == 0 }

  @b0.word == 0 and @b1.word == 0 and @b2.word == 0
}
