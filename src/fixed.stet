// The fixed-point format of a coefficient. A word has two integer bits, counting the sign, so it
// covers -2 up to one step under 2. It's held as a count of steps.

pub type WordLength = Int where 2 <= it <= 32

// The type doesn't use these, since it's saved, and rewording it would give the data a new version.
pub const min_bits: WordLength = 2
pub const max_bits: WordLength = 32
claim every bits: WordLength { min_bits <= bits <= max_bits }

// The word that stands for 1.
pub fn one(bits: WordLength) -> Int { 1 << (bits - 2) }

pub fn value_of(word: Int, bits: WordLength) -> F64 { F64(word) / F64(one(bits)) }

// Whether a format with no limits would round this coefficient to this word. In half steps, the
// midpoints on either side of a word are whole numbers, and scaling by a power of two is exact.
pub spec fn is_nearest(word: Int, coefficient: F64, bits: WordLength) -> Bool {
  halves = coefficient * F64(1 << (bits - 1))
  if word % 2 == 0 {
    F64(2 * word - 1) <= halves <= F64(2 * word + 1)
  } else {
    F64(2 * word - 1) < halves < F64(2 * word + 1)
  }
}

// Whether this word is the format's limit, and the coefficient is beyond it on the same side.
pub spec fn is_at_limit(word: Int, coefficient: F64, bits: WordLength) -> Bool {
  halves = coefficient * F64(1 << (bits - 1))
  (word == (1 << (bits - 1)) - 1 and halves > F64(2 * word))
    or (word == -(1 << (bits - 1)) and halves < F64(2 * word))
}

// Whether this is the format's nearest word, with ties to even.
pub spec fn is_rounding(word: Int, coefficient: F64, bits: WordLength) -> Bool {
  -(1 << (bits - 1)) <= word < 1 << (bits - 1)
    and (is_nearest(word, coefficient, bits) or is_at_limit(word, coefficient, bits))
}

// Rounds a coefficient to the nearest word, with ties to even, and saturates at the format's
// limits.
pub fn round(coefficient: F64, bits: WordLength) -> Int {
  claim -(1 << (bits - 1)) <= result < 1 << (bits - 1)
  claim is_rounding(result, coefficient, bits)

  // Nothing wraps to the other sign.
  claim if coefficient >= 0.0 { result >= 0 } else { result <= 0 }

  nearest_word(in_half_steps(coefficient, bits), 2 * one(bits))
}

// Whether a format with no limits would round this coefficient to another word.
pub fn saturates(coefficient: F64, bits: WordLength) -> Bool {
  claim if not coefficient.is_nan() {
    result == not is_nearest(round(coefficient, bits), coefficient, bits)
  }

  claim if result { is_at_limit(round(coefficient, bits), coefficient, bits) }

  claim every word: Int {
    if is_rounding(word, coefficient, bits) { result == not is_nearest(word, coefficient, bits) }
  }

  // No coefficient moves by more than half a step without a warning.
  tested claim if not result and not coefficient.is_nan() {
    (value_of(round(coefficient, bits), bits) - coefficient).abs() <= value_of(1, bits) / 2.0
  }

  halves = in_half_steps(coefficient, bits)
  limit = 2 * one(bits)
  halves >= F64(2 * limit - 1) or halves < F64(-2 * limit - 1)
}

// The product is exact, since its factor is a power of two.
fn in_half_steps(coefficient: F64, bits: WordLength) -> F64 { coefficient * F64(2 * one(bits)) }

// Returns the nearest word in `-limit..limit`. Counting in half steps makes each tie a whole
// number, so the claims need no arithmetic on floats, which would round too.
fn nearest_word(halves: F64, limit: Int) -> Int {
  require not halves.is_nan(), 2 <= limit <= 1 << 31

  claim -limit <= result < limit

  // A value that's past the midpoint to a neighboring word, if there is one, never gets this word.
  claim result == limit - 1 or halves <= F64(2 * result + 1)
  claim result == -limit or halves >= F64(2 * result - 1)

  // A value that's on a midpoint gets the even word.
  claim if result < limit - 1 and halves == F64(2 * result + 1) { result % 2 == 0 }
  claim if result > -limit and halves == F64(2 * result - 1) { result % 2 == 0 }

  // Nothing wraps to the other sign.
  claim if halves >= 0.0 { result >= 0 } else { result <= 0 }

  if halves >= F64(2 * limit - 2) { return limit - 1 }
  if halves <= F64(-2 * limit) { return -limit }
  below = (halves.floor().to_int() else panic("it's within the format")).floor_div(2)
  midpoint = F64(2 * below + 1)
  if halves < midpoint or (halves == midpoint and below % 2 == 0) { below } else { below + 1 }
}
