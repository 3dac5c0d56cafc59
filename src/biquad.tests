import ./testing/samples { biquad_of }

fn Biquad.words(self) -> List<Int> { @coefficients().map(((_, it)) => it.word) }

test "roots are multiplied out, and the gain goes to the numerator" {
  expect biquad_of("0.5±0.25j", "-1, -1", 0.25, 8).words() == [16, 32, 16, -64, 20]
  expect biquad_of("0.5, -0.25", "±1j", -0.5, 8).words() == [-32, 0, -32, -16, -8]
  expect biquad_of("0.5", "", 1.0, 8).words() == [64, 0, 0, -32, 0]
  expect biquad_of("", "0.5", 1.0, 8).words() == [64, -32, 0, 0, 0]
}

test "a coefficient that saturates is named" {
  loud = biquad_of("0.5", "-1, -1", 1.0, 8)
  expect loud.b1.word == 127 and loud.saturated() == ["b1"]
  expect biquad_of("0.5", "1, 1", 1.0, 8).saturated() == []
}

test "rounding can push a pole onto the unit circle" {
  poles = each("0.999", "-0.999", "0.7±0.713j", "0.99±0.01j", "0.999, -0.999")
  expect not biquad_of(poles, "", 1.0, 8).is_stable() and biquad_of(poles, "", 1.0, 20).is_stable()
}

test "rounding can silence a stage" {
  expect biquad_of("", "-1, -1", 0.003, 8).is_silent()
    and not biquad_of("", "-1, -1", 0.004, 8).is_silent()
  expect not biquad_of("", "±2j", 0.003, 8).is_silent()
    and not biquad_of("", "", 0.01, 8).is_silent()
}

test "a stage works just when it's neither unstable nor silent" {
  expect biquad_of("0.5", bits: 8).works()
  expect not biquad_of("0.999", bits: 8).works()
    and not biquad_of("0.5", gain: 0.001, bits: 8).works()
}

test "any one word, of either sign, lets a signal through" {
  var faint = biquad_of("", "", 0.001, 8)
  expect faint.is_silent()
  word = each(-1, 1)
  match each(0..3) {
    0 => faint.b0.word = word
    1 => faint.b1.word = word
    else => faint.b2.word = word
  }

  expect not faint.is_silent()
}
