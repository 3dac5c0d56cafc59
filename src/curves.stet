// A cascade's magnitude responses, sampled for a chart with a linear or a logarithmic axis.
import json { Json }
import math { pi }
import ./cascade { Cascade }
import ./response { Transfer }

// Where a logarithmic axis of frequencies begins.
pub const lowest_frequency = 0.00001

const linear_steps = 256
const log_steps = 280
const phase_step = pi / 16.0  // Each peak is drawn to within 0.05 dB.

// JSON can't hold the minus infinity at a zero. This is under any level that a gain can give.
const silence_db = -10_000.0

// The gain in dB from the input to one node, at each frequency.
pub data Levels is Json {
  ideal: List<F64>,
  rounded: List<F64>?,  // There's none if the filter doesn't work.
}

// The top of the higher curve.
pub fn Levels.highest(self) -> F64 {
  (@ideal + (@rounded else [])).max() else panic("a curve has points")
}

// The last of the nodes is the filter's output.
pub data Curves is Json { frequencies: List<F64>, nodes: List<Levels> }

pub fn Curves.output(self) -> read Levels { @nodes.last() else panic("a filter has a stage") }

// Has a node for each stage's output.
pub fn for_linear_axis(built: Cascade) -> Curves {
  grid = List.filled_by(linear_steps + 1, i => 0.5 * F64(i) / F64(linear_steps))
  sampled(built, grid, lowest: 0.0)
}

// Has just the filter's output. The samples include the frequency where the error is worst, so that
// the curves show all of it.
pub fn for_log_axis(built: Cascade, worst: F64?) -> Curves {
  var grid = List.filled_by(log_steps, i => {
    lowest_frequency * (0.5 / lowest_frequency).pow(F64(i) / F64(log_steps))
  })

  if worst is some(frequency) { grid.push(frequency) }
  all = sampled(built, grid, lowest: lowest_frequency)
  Curves { frequencies: all.frequencies, nodes: [all.output()] }
}

// Samples every node on the grid and at its own features, from the lowest frequency up.
fn sampled(built: Cascade, grid: [F64], lowest: F64) -> Curves {
  gain_db = 20.0 * built.stage_gain.log10()
  ideal = built.stages.map(stage => Transfer.ideal(stage.section, gain_db))
  rounded = if built.works() { some(cascade.rounded_transfers(built.stages)) } else { none }

  var frequencies = with_features(grid, ideal)
  if rounded is some(stages) { frequencies = with_features(frequencies, stages) }
  frequencies.retain(frequency => frequency >= lowest)

  var nodes = List<Levels>()
  for levels in take at_nodes(ideal, frequencies) {
    nodes.push(Levels { ideal: levels, rounded: none })
  }

  if rounded is some(stages) {
    for node, levels in take at_nodes(stages, frequencies) { nodes[node].rounded = levels }
  }

  Curves { frequencies, nodes }
}

// Adds the frequencies that show each node's resonances and dips, and puts them all in order.
fn with_features(frequencies: [F64], stages: [Transfer]) -> List<F64> {
  with_resonances = merged(frequencies, response.frequencies(stages, phase_step))

  // Closing in on a dip takes dozens of samples, so only those where a curve turns are kept.
  fine = merged(with_resonances, near_dips(stages, with_resonances))
  merged(with_resonances, at_nodes(stages, fine).flat_map(levels => turns(fine, levels)))
}

// A dip is by a zero, or between two resonances, which these sorted frequencies have to show.
fn near_dips(stages: [Transfer], frequencies: [F64]) -> List<F64> {
  by_zeros = response.frequencies(stages.map(it => it.inverse()), phase_step)
  midpoints = List.filled_by(frequencies.size - 1, i => (frequencies[i] + frequencies[i + 1]) / 2.0)
  by_zeros + midpoints
}

// The frequencies at which a curve changes from falling to rising, or back.
fn turns(frequencies: [F64], levels: [F64]) -> List<F64> {
  var found = List<F64>(), last_change = 0.0
  for i in 0..levels.size - 1 {
    change = levels[i + 1] - levels[i]
    if change * last_change < 0.0 { found.push(frequencies[i]) }
    if change != 0.0 { last_change = change }
  }

  found
}

fn merged(first: [F64], second: [F64]) -> List<F64> {
  var all = (first + second).sorted_by(frequency => frequency)
  all.dedup()
  all
}

fn at_nodes(stages: [Transfer], frequencies: [F64]) -> List<List<F64>> {
  var levels = List.filled(frequencies.size, 0.0), nodes = List<List<F64>>()
  for stage in stages {
    for i, frequency in frequencies { levels[i] += stage.level(frequency) }
    nodes.push(levels.map(level => max(level, silence_db).round_to(2)))
  }

  nodes
}
