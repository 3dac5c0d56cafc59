// The magnitude response at each node of a cascade, sampled for drawing.
import json { Json }
import math { pi }
import ./cascade { Cascade }
import ./response { Transfer }

// JSON can't hold the minus infinity at a zero. This is under any level that a gain can give.
const silence_db = -10_000.0

const even_steps = 256
const phase_step = pi / 16.0  // Each peak is drawn to within 0.05 dB.

// Each list of levels is in dB, and has one for each frequency.
pub data Curves is Json {
  frequencies: List<F64>,
  ideal: List<List<F64>>,    // at each stage's output
  rounded: List<List<F64>>,  // the same, or empty if the rounded filter doesn't work
}

pub fn of(built: Cascade) -> Curves {
  (ideal, rounded) = transfers(built)

  var frequencies = List.filled_by(even_steps + 1, i => 0.5 * F64(i) / F64(even_steps))
  for stages in [ideal, rounded] { add_features(stages, edit frequencies) }
  Curves {
    ideal: at_nodes(ideal, frequencies),
    rounded: at_nodes(rounded, frequencies),
    frequencies,
  }
}

// Where a logarithmic axis of frequencies begins.
pub const lowest_frequency = 0.00001

const log_steps = 280

// The whole filter's levels in dB, for a logarithmic axis.
pub data Output is Json {
  frequencies: List<F64>,
  ideal: List<F64>,
  rounded: List<F64>?,  // There's none if the rounded filter doesn't work.
}

// The samples include the frequency where the error is worst, so that the curves show all of it.
pub fn of_output(built: Cascade, worst: F64?) -> Output {
  (ideal, rounded) = transfers(built)
  var frequencies = List.filled_by(log_steps, i => {
    lowest_frequency * (0.5 / lowest_frequency).pow(F64(i) / F64(log_steps))
  })

  if worst is some(frequency) { frequencies.push(frequency) }
  for stages in [ideal, rounded] { add_features(stages, edit frequencies) }
  frequencies.retain(frequency => frequency >= lowest_frequency)
  Output {
    ideal: at_nodes(ideal, frequencies).last() else panic("a filter has a stage"),
    rounded: at_nodes(rounded, frequencies).last(),
    frequencies,
  }
}

// Adds the frequencies that show each node's resonances and dips, and leaves them all in order.
fn add_features(stages: [Transfer], edit frequencies: List<F64>) {
  frequencies = merged(frequencies, response.frequencies(stages, phase_step))

  // A dip is by a zero, or between two resonances. Closing in on one takes dozens of samples, so
  // only those where a curve turns are kept.
  by_zeros = response.frequencies(stages.map(it => it.inverse()), phase_step)
  midpoints = List.filled_by(frequencies.size - 1, i => (frequencies[i] + frequencies[i + 1]) / 2.0)
  fine = merged(frequencies, by_zeros + midpoints)
  var turns = List<F64>()
  for levels in at_nodes(stages, fine) {
    var last_change = 0.0
    for i in 0..levels.size - 1 {
      change = levels[i + 1] - levels[i]
      if change * last_change < 0.0 { turns.push(fine[i]) }
      if change != 0.0 { last_change = change }
    }
  }

  frequencies = merged(frequencies, turns)
}

fn merged(first: [F64], second: [F64]) -> List<F64> {
  var all = (first + second).sorted_by(frequency => frequency)
  all.dedup()
  all
}

// The ideal stages, and the rounded ones if they work.
fn transfers(built: Cascade) -> (List<Transfer>, List<Transfer>) {
  gain_db = 20.0 * built.stage_gain.log10()
  ideal = built.stages.map(stage => response.ideal(stage.section, gain_db))
  if not built.works() { return (ideal, []) }
  (ideal, built.stages.map(stage => response.rounded(stage)))
}

fn at_nodes(stages: [Transfer], frequencies: [F64]) -> List<List<F64>> {
  var levels = List.filled(frequencies.size, 0.0), nodes = List<List<F64>>()
  for stage in stages {
    for i, frequency in frequencies { levels[i] += stage.level(frequency) }
    nodes.push(levels.map(level => max(level, silence_db).round_to(2)))
  }

  nodes
}
