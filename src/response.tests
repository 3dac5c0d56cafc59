import random
import ./fixed
import ./testing/samples { biquad_of, section_of }

// The textbook formula, straight from the words.
fn plain_level(stage: Biquad, frequency: F64) -> F64 {
  size_of([stage.b0.word, stage.b1.word, stage.b2.word], frequency)
    - size_of([fixed.one(stage.bits), stage.a1.word, stage.a2.word], frequency)
}

fn size_of(words: [Int], frequency: F64) -> F64 {
  var re = 0.0, im = 0.0
  for delay, word in words {
    re += F64(word) * (2.0 * pi * frequency * F64(delay)).cos()
    im -= F64(word) * (2.0 * pi * frequency * F64(delay)).sin()
  }

  10.0 * (re * re + im * im).log10()
}

fn is_just_above(reported: Int, true_db: F64) -> Bool {
  true_db <= F64(reported) / 1000.0 < true_db + 0.002
}

test "ideal and rounded levels agree with the textbook formula" {
  exact = section_of(
    each("", "0.5", "0.75, -0.5", "0.5±0.75j"),
    each("", "-0.5", "1.5, 0.25", "0.25±1.25j"),
  )
  stage = Biquad(exact, 0.5, 16)
  for frequency in [0.0, 0.01, 0.2, 0.37, 0.5] {
    expected = plain_level(stage, frequency)
    expect Transfer.rounded(stage).level(frequency).is_near(expected, 1e-9)
    expect Transfer.ideal(exact, 20.0 * 0.5.log10()).level(frequency).is_near(expected, 1e-9)
  }
}

test "a resonance is found however sharp it is" {
  radius = each(0.9, 0.9999, 0.999999999)
  angle = each(0.3, 1.0, 3.0)
  pole = Root.conjugates(radius * angle.cos(), radius * angle.sin())
  stage = Biquad(Section { poles: [pole], zeros: [] }, 1.0, 32)
  a1 = fixed.value_of(stage.a1.word, 32)
  a2 = fixed.value_of(stage.a2.word, 32)
  exact = -20.0 * ((1.0 - a2) * (1.0 - a1 * a1 / (4.0 * a2)).sqrt()).log10()
  expect is_just_above(peaks_of_sets([Transfer.rounded(stage)])[1], exact)
}

test "the sharpest poles that 32 bits can hold are found at either end" {
  var stage = biquad_of("0, 0", bits: 32)
  stage.a1.word = each(-1, 1) * 2_147_483_646
  stage.a2.word = 1_073_741_823

  // The peak is 1 / ((1 - a2) sin(angle)), and sin(angle) is 2^-15.
  expect is_just_above(peaks_of_sets([Transfer.rounded(stage)])[1], 45.0 * 20.0 * 2.0.log10())
}

test "an ideal pole may be as close to the unit circle as a float can be" {
  poles =
    each("0.9999999999999999, 0.9999999999999999", "-0.9999999999999999", "±0.9999999999999999j")
  expect 300.0 < peak([Transfer.ideal(section_of(poles, ""), 0.0)]) < 650.0
}

fn random_root(edit rng: random.Rng, largest: F64) -> Root {
  radius = largest * rng.float().pow(0.2)
  angle = pi * rng.float()
  :conjugates(radius * angle.cos(), radius * angle.sin())
}

test "every set's peak is just above what a dense even grid finds" {
  var rng = random.new(each(0..20))
  stages = List.filled_by(3, _ => {
    exact = Section { poles: [random_root(edit rng, 0.97)], zeros: [random_root(edit rng, 1.2)] }
    Biquad(exact, 0.5, 12)
  })

  levels = List.filled_by(10_001, i => stages.map(stage => plain_level(stage, F64(i) / 20_000.0)))
  peaks = peaks_of_sets(stages.map(stage => Transfer.rounded(stage)))
  for set in 1..8 {
    members = [0, 1, 2].filter(index => ((set >> index) & 1) == 1)
    highest =
      levels.map(at => math.sum(members.map(index => at[index]))).max() else panic("it has some")
    expect is_just_above(peaks[set], highest)
  }
}

// The two halves of the argument at the top of response.stet. A slip in either puts a peak only a
// little too low, and only for some filters, so a comparison with a grid is unlikely to show it.
test "the margin covers the most that a peak can lose between two samples" {
  expect -20.0 * (peak_step / 2.0).cos().log10() < sampling_error_db
}

// The angle of z + a1 + a2 / z on the unit circle, straight from the words.
fn plain_phase(stage: Biquad, frequency: F64) -> F64 {
  angle = 2.0 * pi * frequency
  one = fixed.one(stage.bits)
  (F64(one - stage.a2.word) * angle.sin()).atan2(
    F64(one + stage.a2.word) * angle.cos() + F64(stage.a1.word)
  )
}

test "the samples cover every frequency, in small steps of all the stages' phase" (seed: u64) {
  var rng = random.new(seed)
  stages = List.filled_by(each(1, 16), _ => {
    Biquad(Section { poles: [random_root(edit rng, 0.999)], zeros: [] }, 1.0, 24)
  })

  samples = frequencies(stages.map(stage => Transfer.rounded(stage)), peak_step)
  expect samples.first() == 0.0 and samples.last() == 0.5
  phases = samples.map(at => math.sum(stages.map(stage => plain_phase(stage, at))))
  for i in 1..phases.size { expect 0.0 < phases[i] - phases[i - 1] <= peak_step + 1e-8 }
}
