// Turns a filter into rounded stages, in the order that they should run.
import json { Json }
import ./biquad { Biquad }
import ./filter { Decibels, Filter, Headroom }
import ./fixed
import ./ordering { Choice, Stage, StageCount, is_ordering }
import ./pairing { Section, is_at_one_real_place, is_pair, order_of }
import ./response { Transfer, peak_of }
import ./roots { Root }

pub data Cascade is Json {
  stages: List<Biquad>,
  stage_gain: F64,  // The size of each stage's share of the filter's gain.
  choice: Choice?,  // There's one just when the filter works.
}

// A filter works when all of its stages do. One that doesn't has no ordering, peak or error.
pub fn Cascade.works(self) -> Bool {
  claim result == @is_working()

  @stages.all(stage => stage.works())
}

// What claims mean by `works`.
pub spec fn Cascade.is_working(self) -> Bool { @stages.all(it => it.is_working()) }

// The peak gain at the output of the stage that's at this position.
pub fn Cascade.node_peak(self, position: Size) -> Decibels? {
  choice = try @choice
  Decibels.units(choice.node_peaks[position])
}

pub fn build(filter: Filter) -> Cascade {
  // The stages keep every pole and zero, and add none.
  claim every root: Root {
    result.stages.sum(it => it.section.poles.count_of(root)) == filter.poles.count_of(root)
  }

  claim every root: Root {
    result.stages.sum(it => it.section.zeros.count_of(root)) == filter.zeros.count_of(root)
  }

  // There are no more stages than the filter's order needs, and none is over second order.
  claim result.stages.size == (max(order_of(filter.poles), order_of(filter.zeros)) + 1) / 2
  claim every it in result.stages { is_pair(it.section.poles) and is_pair(it.section.zeros) }

  // Zeros are with the nearest poles that they could have, and no tie goes against an even stage.
  claim every own in result.stages {
    every other in result.stages { not pairing.misses_nearer_poles(own.section, other.section) }
  }

  claim every own in result.stages {
    every other in result.stages { not pairing.is_passed_over(other.section, own.section) }
  }

  // A filter such as a Butterworth high-pass never gets a lopsided stage.
  claim if order_of(filter.poles) == order_of(filter.zeros) and is_at_one_real_place(filter.zeros) {
    every it in result.stages { order_of(it.section.poles) == order_of(it.section.zeros) }
  }

  // Each stage's words are its own roots' coefficients, rounded to the design's word length.
  claim every it in result.stages {
    it.is_rounded_to(filter.word_length)
      and (it.has_its_roots(result.stage_gain) or it.has_its_roots(-result.stage_gain))
  }

  // Just one stage takes a negative gain's sign, since a second would cancel it.
  claim result.stages.count(it => it.b0.ideal < 0.0)
    == if filter.gain is some(gain) and gain < 0.0 { 1 } else { 0 }

  // Only a filter that still works is ordered, and it only fits if all of its nodes do.
  claim (result.choice is not none) == result.is_working()
  claim if result.choice is some(choice) {
    choice.node_peaks.size == result.stages.size
      and if choice.fits {
        choice.node_peaks.all(peak => peak <= filter.headroom.units)
      } else {
        choice.peak > filter.headroom.units
      }
  }

  // The stages run in the chosen order, and each node's peak is that of the stages up to it.
  spec paired = unordered(filter).stages
  claim if result.choice is some(choice) {
    is_ordering(choice.order, paired.size) and is_arranged(result.stages, paired, choice.order)
  }

  claim if result.choice is some(choice) {
    every at, peak in choice.node_peaks {
      peak == peak_of(rounded_transfers(paired), choice.order[..at + 1])
    }
  }

  // The reported peak is the highest node's, and every ordering has a node that's at least as high.
  claim if result.choice is some(choice) {
    choice.node_peaks.has(choice.peak) and choice.node_peaks.all(peak => peak <= choice.peak)
  }

  claim if result.choice is some(choice) {
    every other: List<Stage> {
      if is_ordering(other, paired.size) {
        any at in 0..other.size {
          peak_of(rounded_transfers(paired), other[..at + 1]) >= choice.peak
        }
      }
    }
  }

  found = unordered(filter)
  if not found.works() { return found }
  choice = best_choice(rounded_transfers(found.stages), filter.headroom)
  Cascade { ..found, stages: arranged(found.stages, choice.order), choice }
}

// Has the stages in the order that they were paired, which is how a choice numbers them.
fn unordered(filter: Filter) -> Cascade {
  sections = pairing.sections(filter.poles, filter.zeros)
  stage_gain = gain_of_each(filter, sections)
  is_inverted = filter.gain is some(gain) and gain < 0.0
  stages = rounded_stages(sections, stage_gain, is_inverted, filter.word_length)
  Cascade { stages, stage_gain, choice: none }
}

pub fn rounded_transfers(stages: [Biquad]) -> List<Transfer> {
  claim result.size == stages.size
  claim every at, it in result { identical(it, Transfer.rounded(stages[at])) }

  stages.map(stage => Transfer.rounded(stage))
}

// Restates the search's answer in terms of the stages, in place of a table of peaks.
fn best_choice(stages: [Transfer], headroom: Headroom) -> Choice {
  claim stages.size <= 16 and is_ordering(result.order, stages.size)
  claim result.order.size == stages.size and result.node_peaks.size == stages.size
  claim every at, peak in result.node_peaks { peak == peak_of(stages, result.order[..at + 1]) }
  claim result.node_peaks.has(result.peak) and result.node_peaks.all(peak => peak <= result.peak)
  claim result.fits == (result.peak <= headroom.units)
  claim every other: List<Stage> {
    if is_ordering(other, stages.size) {
      any at in 0..other.size { peak_of(stages, other[..at + 1]) >= result.peak }
    }
  }

  count = StageCount.of(stages.size) else panic("a filter has 1 to 16 sections")
  peaks = response.peaks_of_sets(stages)
  choice = ordering.choose(peaks, count, headroom.units)
  proof ordering.has_each_once(choice.order, count)
  prove every other: List<Stage> {
    if is_ordering(other, stages.size) {
      any at in 0..other.size { peak_of(stages, other[..at + 1]) >= choice.peak }
    }
  } by {
    ordering.has_each_once(other, count)
  }

  choice
}

// The shares are equal, so a stage's coefficients don't depend on where it's put.
fn gain_of_each(filter: Filter, sections: [Section]) -> F64 {
  count = F64(sections.size)
  if filter.gain is some(gain) { return gain.abs().pow(1.0 / count) }
  peak_db = response.peak(sections.map(section => Transfer.ideal(section, 0.0)))
  10.0.pow(-peak_db / 20.0 / count)
}

// One stage takes the sign of the filter's gain.
fn rounded_stages(
  sections: [Section],
  gain: F64,
  is_inverted: Bool,
  bits: fixed.WordLength,
) -> List<Biquad> {
  require gain > 0.0

  claim every root: Root {
    result.sum(it => it.section.poles.count_of(root)) == sections.sum(it => it.poles.count_of(root))
  }

  claim every root: Root {
    result.sum(it => it.section.zeros.count_of(root)) == sections.sum(it => it.zeros.count_of(root))
  }

  claim result.size == sections.size
  claim every at, it in result {
    identical(it.section, sections[at])
      and it.is_rounded_to(bits)
      and it.has_its_roots(if at == 0 and is_inverted { -gain } else { gain })
  }

  claim result.count(it => it.b0.ideal < 0.0)
    == if is_inverted and sections.size > 0 { 1 } else { 0 }

  stages = List.filled_by(
    sections.size,
    i => Biquad(sections[i], if i == 0 and is_inverted { -gain } else { gain }, bits),
  )

  if sections.size > 0 {
    prove stages[1..].count(it => it.b0.ideal < 0.0) == 0
  }

  stages
}

spec fn is_arranged(placed: [Biquad], stages: [Biquad], order: [Stage]) -> Bool {
  placed.size == order.size
    and every at, stage in order { stage < stages.size and identical(placed[at], stages[stage]) }
}

fn arranged(stages: [Biquad], order: [Stage]) -> List<Biquad> {
  proved require stages.size <= 16 and is_ordering(order, stages.size)

  claim is_permutation(result, stages)
  claim is_arranged(result, stages, order)

  proof keeps_each_stage(stages, order)
  order.map(stage => stages[stage])
}

proof fn keeps_each_stage(stages: [Biquad], order: [Stage]) {
  require stages.size <= 16, is_ordering(order, stages.size)

  claim order.all(stage => stage < stages.size)
    and is_permutation(order.map(stage => stages[stage]), stages)

  prove every wanted: Biquad {
    order.map(stage => stages[stage]).count_of(wanted) == stages.count_of(wanted)
  } by {
    counts_match(stages, order, wanted, stages.size)
  }
}

// The order picks `wanted` from the first `limit` stages as often as it's among them.
proof fn counts_match(stages: [Biquad], order: [Stage], wanted: Biquad, limit: Int) {
  require 0 <= limit <= stages.size <= 16, is_ordering(order, stages.size)

  claim picks(stages, order, wanted, limit) == stages[..limit].count_of(wanted)

  if limit > 0 {
    counts_match(stages, order, wanted, limit - 1)
    one_more_pick(stages, order, wanted, limit - 1)
  }
}

spec fn picks(stages: [Biquad], order: [Stage], wanted: Biquad, limit: Int) -> Int {
  order.count(stage => stage < limit and stage < stages.size and identical(stages[stage], wanted))
}

proof fn one_more_pick(stages: [Biquad], order: [Stage], wanted: Biquad, next: Stage) {
  require next < stages.size

  claim picks(stages, order, wanted, next + 1)
    == picks(stages, order, wanted, next)
      + if identical(stages[next], wanted) { order.count_of(next) } else { 0 }
}
