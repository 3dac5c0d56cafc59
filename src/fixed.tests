test "a tie goes to the even word" {
  // Four bits have steps of a quarter.
  expect [0.125, 0.375, 0.625, -0.125, -0.375].map(x => round(x, 4)) == [0, 2, 2, 0, -2]
  expect round(0.125.nextafter(1.0), 4) == 1 and round(0.375.nextafter(0.0), 4) == 1
}

test "a coefficient beyond the format saturates" {
  expect [2.0, 1e300, F64.infinity()].all(x => round(x, 16) == 32_767 and saturates(x, 16))
  expect [-2.1, -1e300].all(x => round(x, 16) == -32_768 and saturates(x, 16))
  expect round(-2.0, 16) == -32_768 and not saturates(-2.0, 16)
  expect round(2.0, 32) == 2_147_483_647 and round(-2.0, 32) == -2_147_483_648

  // The even side of this tie is out of range.
  expect round(1.875, 4) == 7 and saturates(1.875, 4) and not saturates(1.87, 4)
}

test "rounding agrees with a search of every word" {
  bits = WordLength.of(each(2..=7)) else panic("that's a word length")
  limit = 1 << (bits - 1)
  for numerator in -400..=400 {
    x = F64(numerator) / 128.0
    words = List.filled_by(2 * limit, i => i - limit)
    nearest = words.min_by(word => ((F64(2 * word) / F64(limit) - x).abs(), word.floor_mod(2)))
    expect round(x, bits) == nearest
  }
}

test "a word's own value rounds back to it" (word: i32, bits: WordLength) {
  fitted = Int(word) >> (32 - bits)
  expect round(value_of(fitted, bits), bits) == fitted
}

test "a tie just under the lowest word rounds to it without saturating" {
  expect round(-2.125, 4) == -8 and not saturates(-2.125, 4) and saturates(-2.126, 4)
}

// The claims count in half steps, so this checks that scaling loses nothing, at any word length.
test "the floats on either side of a tie go to different words" (seed: i32, bits: WordLength) {
  highest = 2.pow(bits - 1) - 1
  below = [Int(seed) >> (32 - bits), highest, -highest - 2][each(0..3)]
  tie = (F64(below) + 0.5).ldexp(2 - bits)
  for (x, unlimited) in [
    (tie.nextafter(-4.0), below),
    (tie, below + below.floor_mod(2)),
    (tie.nextafter(4.0), below + 1),
  ] {
    expect round(x, bits) == unlimited.clamp(-highest - 1, highest)
    expect saturates(x, bits) == (round(x, bits) != unlimited)
  }
}
