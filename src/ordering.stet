// Orders a cascade's stages so that its highest node peaks as low as it can.
//
// A node's response is the product of the stages before it, in whatever order they come. So its
// peak depends only on that set of stages, and it's enough to search the 2^n sets in place of the
// n! orderings. Throughout, `peaks[set]` is that peak, and a set has a bit for each stage.
import json { Json }

pub type StageCount = Int where 1 <= it <= 16
pub type Stage = Int where 0 <= it < 16
pub type StageSet = Int where 0 <= it < 1 << 16

// `node_peaks[i]` is the peak at the output of `order[i]`, and `peak` is the highest of those.
pub data Choice is Json { order: List<Stage>, node_peaks: List<Int>, peak: Int, fits: Bool }

pub spec fn is_ordering(order: [Stage], count: Int) -> Bool {
  every stage: Stage {
    order.count_of(stage) == if stage < count { 1 } else { 0 }
  }
}

pub spec fn set_of(stages: [Stage]) -> StageSet {
  last = stages.last() else return 0
  including(set_of(stages[..stages.size - 1]), last)
}

pub spec fn peak_after(peaks: [Int], stages: [Stage]) -> Int { peaks.get(set_of(stages)) else 0 }

pub spec fn highest_peak(peaks: [Int], order: [Stage]) -> Int {
  claim every at in 0..order.size { peak_after(peaks, order[..at + 1]) <= result }
  claim result == Int.min_value()
    or any at in 0..order.size { peak_after(peaks, order[..at + 1]) == result }

  if order.size == 0 { return Int.min_value() }
  max(highest_peak(peaks, order[..order.size - 1]), peak_after(peaks, order))
}

pub fn choose(peaks: [Int], count: StageCount, headroom: Int) -> Choice {
  require peaks.size == 1 << count

  claim is_ordering(result.order, count)
  claim result.node_peaks.size == result.order.size
  claim every at, peak in result.node_peaks { peak == peak_after(peaks, result.order[..at + 1]) }

  // The reported peak is achieved, and no ordering has a lower one.
  claim result.peak == highest_peak(peaks, result.order)
  claim every other: List<Stage> {
    if is_ordering(other, count) { result.peak <= highest_peak(peaks, other) }
  }

  claim result.fits == (result.peak <= headroom)

  // It never claims success while a node clips, and never gives up on a design that could fit.
  claim if result.fits {
    every peak in result.node_peaks { peak <= headroom }
  }

  claim every other: List<Stage> {
    if is_ordering(other, count) and highest_peak(peaks, other) <= headroom { result.fits }
  }

  lowest = lowest_peaks(peaks)
  order = best_order(peaks, lowest, (1 << count) - 1)
  prove every other: List<Stage> {
    if is_ordering(other, count) { lowest[(1 << count) - 1] <= highest_peak(peaks, other) }
  } by {
    has_every_stage(other, count)
    none_is_lower(peaks, lowest, other)
  }

  var node_peaks = List<Int>(), set: StageSet = 0, peak = Int.min_value()
  for at, stage in order {
    invariant set == set_of(order[..at]) and peak == highest_peak(peaks, order[..at])
    invariant node_peaks.size == at

    set = including(set, stage)
    node_peaks.push(peaks[set])
    peak = max(peak, peaks[set])
  }

  Choice { order, node_peaks, peak, fits: peak <= headroom }
}

pub fn holds(set: StageSet, stage: Stage) -> Bool { ((set >> stage) & 1) == 1 }
fn including(set: StageSet, stage: Stage) -> StageSet { set | (1 << stage) }

fn excluding(set: StageSet, stage: Stage) -> StageSet {
  claim if holds(set, stage) { result < set and including(result, stage) == set }

  set & ~(1 << stage)
}

// Returns, for each set, the lowest that any ordering of it can keep its highest node.
fn lowest_peaks(peaks: [Int]) -> List<Int> {
  require 1 <= peaks.size <= 1 << 16

  claim result.size == peaks.size and is_solved(peaks, result)

  var lowest: List<Int> = [Int.min_value()]
  for set in 1..peaks.size {
    // Taking a stage out of a set gives a smaller number, so that set is already solved.
    invariant lowest.size == set and is_solved(peaks, lowest)

    lowest.push(max(peaks[set], lowest[excluding(set, best_last(lowest, set))]))
  }

  lowest
}

spec fn is_solved(peaks: [Int], lowest: [Int]) -> Bool {
  1 <= lowest.size <= peaks.size <= 1 << 16
    and lowest[0] == Int.min_value()
    and every set in 1..lowest.size {
      peaks[set] <= lowest[set]
        and (every stage: Stage {
          if holds(set, stage) {
            lowest[set] <= max(peaks[set], lowest[excluding(set, stage)])
          }
        })
        and any stage: Stage {
          holds(set, stage) and lowest[excluding(set, stage)] <= lowest[set]
        }
    }
}

// Returns the stage of `set` that's best put last, as it leaves the others their lowest peak.
fn best_last(lowest: [Int], set: StageSet) -> Stage {
  require 1 <= set <= lowest.size

  claim holds(set, result)
  claim every stage: Stage {
    if holds(set, stage) {
      lowest[excluding(set, result)] <= lowest[excluding(set, stage)]
    }
  }

  var best: Stage = 0
  for stage in 0..16 {
    invariant every seen: Stage {
      if seen < stage and holds(set, seen) {
        holds(set, best) and lowest[excluding(set, best)] <= lowest[excluding(set, seen)]
      }
    }

    if not holds(set, stage) { continue }
    if not holds(set, best) or lowest[excluding(set, stage)] <= lowest[excluding(set, best)] {
      best = stage
    }
  }

  best
}

fn best_order(peaks: [Int], lowest: [Int], set: StageSet) -> List<Stage> {
  proved require set < lowest.size and is_solved(peaks, lowest)

  decreases set
  claim terminates
  claim set_of(result) == set and highest_peak(peaks, result) <= lowest[set]
  claim every stage: Stage {
    result.count_of(stage) == if holds(set, stage) { 1 } else { 0 }
  }

  if set == 0 { return [] }
  last = best_last(lowest, set)

  // allow(deep-input): each call takes a stage out of the set, which has at most 16.
  best_order(peaks, lowest, excluding(set, last)) + [last]
}

proof fn none_is_lower(peaks: [Int], lowest: [Int], order: [Stage]) {
  require is_solved(peaks, lowest), set_of(order) < lowest.size

  claim lowest[set_of(order)] <= highest_peak(peaks, order)

  if order.last() is some(last) {
    before = order[..order.size - 1]
    adding_is_undone(set_of(before), last)
    none_is_lower(peaks, lowest, before)
  }
}

proof fn adding_is_undone(set: StageSet, stage: Stage) {
  claim including(set, stage) >= max(set, 1) and holds(including(set, stage), stage)
  claim if holds(set, stage) {
    including(set, stage) == set
  } else {
    excluding(including(set, stage), stage) == set
  }
}

proof fn has_every_stage(order: [Stage], count: StageCount) {
  require is_ordering(order, count)

  claim set_of(order) == (1 << count) - 1

  holds_its_stages(order)
}

pub proof fn holds_its_stages(stages: [Stage]) {
  claim every stage: Stage { holds(set_of(stages), stage) == (stages.count_of(stage) > 0) }

  if stages.size > 0 { holds_its_stages(stages[..stages.size - 1]) }
}

pub proof fn has_each_once(order: [Stage], count: StageCount) {
  require is_ordering(order, count)

  claim order.size == count and order.all(stage => stage < count)

  counts_up_to(order, count, 16)
}

proof fn counts_up_to(order: [Stage], count: StageCount, limit: Int) {
  require is_ordering(order, count), 0 <= limit <= 16

  claim order.count(stage => stage < limit) == min(limit, count)

  if limit > 0 {
    counts_up_to(order, count, limit - 1)
    prove order.count(stage => stage < limit)
      == order.count(stage => stage < limit - 1) + order.count_of(limit - 1)
  }
}
