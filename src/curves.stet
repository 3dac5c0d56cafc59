// The magnitude response at each node of a cascade, sampled for drawing.
import json { Json }
import math { pi }
import ./cascade { Cascade }
import ./response { Transfer }

// JSON can't hold the minus infinity at a zero. This is under any level that a gain can give.
const silence_db = -10_000.0

const even_steps = 256
const phase_step = pi / 16.0  // Each peak is drawn to within 0.05 dB.

// Each list of levels is in dB, and has one for each frequency.
pub data Curves is Json {
  frequencies: List<F64>,
  ideal: List<List<F64>>,    // at each stage's output
  rounded: List<List<F64>>,  // the same, or empty if the rounded filter doesn't work
}

pub fn of(built: Cascade) -> Curves {
  gain_db = 20.0 * built.stage_gain.log10()
  ideal = built.stages.map(stage => response.ideal(stage.section, gain_db))
  rounded: List<Transfer> = if built.choice is none {
    []
  } else {
    built.stages.map(stage => response.rounded(stage))
  }

  // The even steps show the notches, and the others the resonances.
  var frequencies = List.filled_by(even_steps + 1, i => 0.5 * F64(i) / F64(even_steps))
  frequencies.append(response.frequencies(ideal, phase_step))
  frequencies.append(response.frequencies(rounded, phase_step))
  frequencies.sort_by(frequency => frequency)
  frequencies.dedup()
  Curves {
    ideal: at_nodes(ideal, frequencies),
    rounded: at_nodes(rounded, frequencies),
    frequencies,
  }
}

fn at_nodes(stages: [Transfer], frequencies: [F64]) -> List<List<F64>> {
  var levels = List.filled(frequencies.size, 0.0), nodes = List<List<F64>>()
  for stage in stages {
    for i, frequency in frequencies { levels[i] += stage.level(frequency) }
    nodes.push(levels.map(level => max(level, silence_db).round_to(2)))
  }

  nodes
}
