// Magnitude responses and their peaks. A frequency is a share of the sample rate, from 0 to 0.5.
//
// Use a `Transfer` for a stage's gain at one frequency, as the peaks and the charts do. The error
// is a difference of two gains, which the argument below doesn't cover. So its search uses a
// `bounds.Shape`, which bounds a gain over a whole span of frequencies, in more precise arithmetic.
//
// An even grid would step over a sharp resonance, so peaks are sampled at even steps of the phase
// of the stages' denominators, which turns fastest where the poles are close. By Bernstein's
// inequality for rational functions (Borwein and Erdélyi), a magnitude is at least cos(d) of its
// peak wherever that phase is within d of the peak's. This holds for the product of any of the
// stages.
part proofs/response

import math { pi }
import ./biquad { Biquad }
import ./fixed
import ./ordering { Stage, StageSet, set_of }
import ./pairing { Section }
import ./roots { Root }

// With this step, some sample is within cos(pi / 256) of each peak, which is 0.00066 dB.
const peak_step = pi / 128.0
const sampling_error_db = 0.0007

// c0 + c1/z + c2/z², held as c0 + c1 + c2, c0 - c1 + c2 and c0 - c2. This form stays accurate
// beside a root that's close to 1 or -1, where the terms of the usual one cancel. Plain floats are
// enough for a sample, though a bound needs the `PreciseQuadratic` in bounds.stet.
data Quadratic { at_dc: F64, at_nyquist: F64, skew: F64 }

// Its value on the unit circle, times z.
fn Quadratic.at(self, frequency: F64) -> (F64, F64) {
  sine = (pi * frequency).sin()
  cosine = (pi * (0.5 - frequency)).sin()
  (@at_dc * cosine * cosine - @at_nyquist * sine * sine, 2.0 * @skew * sine * cosine)
}

fn Quadratic.level(self, frequency: F64) -> F64 {
  (re, im) = @at(frequency)
  20.0 * re.hypot(im).log10()
}

// If both roots are inside the unit circle, this rises steadily from 0 to pi.
fn Quadratic.phase(self, frequency: F64) -> F64 {
  (re, im) = @at(frequency)
  im.atan2(re)
}

// Reflects its roots into the unit circle, which keeps its level at every frequency. One at 1 or -1
// moves in by a hair, or it would have no phase there.
fn Quadratic.with_roots_inside(self) -> Quadratic {
  Quadratic {
    at_dc: max(@at_dc.abs(), 1e-40),
    at_nyquist: max(@at_nyquist.abs(), 1e-40),
    skew: @skew.hypot(max(-@at_dc * @at_nyquist, 0.0).sqrt()),
  }
}

fn Quadratic.of_roots(pair: [Root]) -> Quadratic {
  var at_dc = 1.0, at_nyquist = 1.0, product = 1.0
  for root in pair {
    match root {
      :real(x) => {
        at_dc *= 1.0 - x
        at_nyquist *= 1.0 + x
        product *= x
      }
      :conjugates(re, im) => {
        at_dc *= (1.0 - re) * (1.0 - re) + im * im
        at_nyquist *= (1.0 + re) * (1.0 + re) + im * im
        product *= re * re + im * im
      }
    }
  }

  is_second_order = pair.sum(root => root.count()) == 2
  Quadratic { at_dc, at_nyquist, skew: if is_second_order { 1.0 - product } else { 1.0 } }
}

fn Quadratic.of_words(c0: Int, c1: Int, c2: Int) -> Quadratic {
  Quadratic { at_dc: F64(c0 + c1 + c2), at_nyquist: F64(c0 - c1 + c2), skew: F64(c0 - c2) }
}

// The transfer function of one stable stage, which can be sampled at any frequency.
pub type Transfer { numerator: Quadratic, denominator: Quadratic, gain_db: F64 }

pub fn Transfer.ideal(section: Section, gain_db: F64) -> Transfer {
  require section.poles.all(pole => pole.radius() < 1.0)

  Transfer {
    numerator: Quadratic.of_roots(section.zeros),
    denominator: Quadratic.of_roots(section.poles),
    gain_db,
  }
}

pub fn Transfer.rounded(stage: Biquad) -> Transfer {
  require stage.is_stable()

  Transfer {
    numerator: Quadratic.of_words(stage.b0.word, stage.b1.word, stage.b2.word),
    denominator: Quadratic.of_words(fixed.one(stage.bits), stage.a1.word, stage.a2.word),
    gain_db: 0.0,
  }
}

// The gain in dB, which is minus infinity at a zero.
pub fn Transfer.level(self, frequency: F64) -> F64 {
  @gain_db + @numerator.level(frequency) - @denominator.level(frequency)
}

// One over its gain, so that its dips can be found as peaks are.
pub fn Transfer.inverse(self) -> Transfer {
  Transfer {
    numerator: @denominator,
    denominator: @numerator.with_roots_inside(),
    gain_db: -@gain_db,
  }
}

// Returns rising frequencies from 0 to 0.5, between which the phase turns by at most `step`.
pub fn frequencies(stages: [Transfer], step: F64) -> List<F64> {
  var found: List<F64> = [0.0], phase = 0.0
  var ahead: List<(F64, F64)> = [(0.5, total_phase(stages, 0.5))]
  while ahead.last() is some((next, next_phase)) {
    here = found[found.size - 1]
    middle = (here + next) / 2.0

    // An ideal pole can be so sharp that no float lies between. A rounded one can't.
    if next_phase - phase > step and here < middle < next {
      ahead.push((middle, total_phase(stages, middle)))
    } else {
      found.push(next)
      phase = next_phase
      _ = ahead.pop()
    }
  }

  found
}

fn total_phase(stages: [Transfer], frequency: F64) -> F64 {
  math.sum(stages.map(stage => stage.denominator.phase(frequency)))
}

// The whole cascade's peak gain in dB, to within 0.001.
pub fn peak(stages: [Transfer]) -> F64 {
  levels = frequencies(stages, peak_step).map(at => math.sum(stages.map(stage => stage.level(at))))
  levels.max() else panic("there's always a frequency")
}

// The peak gain of these members of the stages in series, in whatever order they run.
pub spec fn peak_of(stages: [Transfer], members: [Stage]) -> Int {
  reported(highest_level(stages, members, frequencies(stages, peak_step)))
}

spec fn highest_level(stages: [Transfer], members: [Stage], samples: [F64]) -> F64 {
  last = samples.last() else return -F64.infinity()
  higher(
    level_of(stages, members, last),
    highest_level(stages, members, samples[..samples.size - 1]),
  )
}

spec fn level_of(stages: [Transfer], members: [Stage], frequency: F64) -> F64 {
  last = stages.last() else return 0.0
  before = level_of(stages[..stages.size - 1], members, frequency)
  if members.any(it => it == stages.size - 1) { before + last.level(frequency) } else { before }
}

spec fn higher(level: F64, peak: F64) -> F64 {
  if level > peak { level } else { peak }
}

// Returns the peak gain of every set of the stages, where a set has a bit for each. A peak is in
// thousandths of a dB. It's never under the true one, and less than 0.002 dB over it.
pub fn peaks_of_sets(stages: [Transfer]) -> List<Int> {
  require stages.size <= 16

  claim result.size == 1 << stages.size
  claim every members: List<Stage> {
    if members.size > 0 and members.all(it => it < stages.size) {
      result.get(set_of(members)) == peak_of(stages, members)
    }
  }

  samples = frequencies(stages, peak_step)
  peaks = sampled_peaks(stages, samples).map(sampled => reported(sampled))
  prove every members: List<Stage> {
    if members.size > 0 and members.all(it => it < stages.size) {
      peaks.get(set_of(members)) == peak_of(stages, members)
    }
  } by {
    set_is_its_members(stages, members, samples)
  }

  peaks
}

// Rounds a sampled peak up, past any true one that could lie between the samples.
fn reported(sampled: F64) -> Int {
  ((sampled + sampling_error_db) * 1000.0).ceil().to_int() else panic("no stage is silent")
}

fn sampled_peaks(stages: [Transfer], samples: [F64]) -> List<F64> {
  require stages.size <= 16

  claim result.size == 1 << stages.size
  claim every set in 1..result.size { identical(result[set], highest_of_set(stages, set, samples)) }

  var levels = List.filled(1 << stages.size, 0.0)
  var peaks = List.filled(levels.size, -F64.infinity())
  peaks[0] = 0.0
  for at, frequency in samples {
    // Each set has its highest level at the samples so far.
    invariant every set in 1..peaks.size {
      identical(peaks[set], highest_of_set(stages, set, samples[..at]))
    }

    add_sample(stages, frequency, edit levels, edit peaks)
  }

  peaks
}

// Raises each set's peak to its level at this frequency. `levels` is only room to work in.
fn add_sample(stages: [Transfer], frequency: F64, edit levels: [F64], edit peaks: [F64]) {
  require stages.size <= 16, levels.size == 1 << stages.size, peaks.size == levels.size
  proved require identical(levels[0], 0.0)

  claim identical(levels[0], 0.0)
  claim every set in 1..peaks.size {
    identical(peaks[set], higher(level_of_set(stages, set, frequency), (old peaks)[set]))
  }

  for index, stage in stages {
    invariant every set in 0..1 << index {
      identical(levels[set], level_of_set(stages[..index], set, frequency))
    }

    invariant every set in 1..peaks.size {
      identical(
        peaks[set],
        if set < 1 << index { higher(levels[set], (old peaks)[set]) } else { (old peaks)[set] },
      )
    }

    own = stage.level(frequency)
    first = 1 << index
    add_stage(own, levels[..first], edit levels[first..2 * first], edit peaks[first..2 * first])
  }
}

// Extends each set of the earlier stages by one whose level is `own`.
fn add_stage(own: F64, earlier: [F64], edit levels: [F64], edit peaks: [F64]) {
  require levels.size == earlier.size, peaks.size == earlier.size

  claim every set, before in earlier {
    identical(levels[set], before + own)
      and identical(peaks[set], higher(before + own, (old peaks)[set]))
  }

  for set, before in earlier {
    level = before + own
    levels[set] = level
    peaks[set] = if level > peaks[set] { level } else { peaks[set] }
  }
}
