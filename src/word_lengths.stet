// Tries a filter at every word length, and picks the shortest that passes.
import json { Json }
import server/cached
import server/http { Request }
import ./analysis { Analysis }
import ./cascade
import ./deviation
import ./filter { Decibels, Filter }
import ./fixed { WordLength, max_bits, min_bits }

const word_length_count = max_bits - min_bits + 1

// How a filter does at one word length. It has no peak or error if it doesn't work.
pub data Trial is Json {
  word_length: WordLength,
  is_unstable: Bool,
  is_silent: Bool,
  saturates: Bool,
  peak: Decibels?,  // the lowest achievable
  fits: Bool,
  error: Decibels?,
  is_within_tolerance: Bool,
}

pub fn Trial.works(self) -> Bool { not @is_unstable and not @is_silent }

// A filter that doesn't work neither fits nor is within tolerance.
pub fn Trial.passes(self) -> Bool { @fits and @is_within_tolerance }

// As with an analysis, the cache's key is the whole filter, so an edit needs no invalidation.
// `cores.map` would be quicker, but on a server with one core it holds up the other pages.
pub fn of(request: Request, filter: Filter) -> List<Trial> {
  cached.any_answer("word_lengths", 720h, filter, () => {
    found = request.compute(() => trials(filter))
    Log.line("tried {found.size} word lengths")
    found
  })
}

// The filter's own word length makes no difference.
fn trials(filter: Filter) -> List<Trial> uses nothing {
  claim result.size == word_length_count
  claim every at, it in result {
    it.word_length == min_bits + at and it == trial(Filter { ..filter, word_length: min_bits + at })
  }

  // README.md's range is written out here, so that a slip in the constants can't go unnoticed.
  claim result.first()?.word_length == 2 and result.last()?.word_length == 32

  List.filled_by(word_length_count, at => trial(Filter { ..filter, word_length: min_bits + at }))
}

fn trial(filter: Filter) -> Trial {
  claim result.word_length == filter.word_length

  built = cascade.build(filter)
  error = deviation.of_filter(built, deviation.floor_of(built, filter.depth))?.error
  Trial {
    word_length: filter.word_length,
    is_unstable: built.stages.any(stage => not stage.is_stable()),
    is_silent: built.stages.any(stage => stage.is_silent()),
    saturates: built.stages.any(stage => not stage.saturated().is_empty()),
    peak: built.choice.map(choice => Decibels.units(choice.peak)),
    fits: built.choice?.fits == true,
    error,
    is_within_tolerance: deviation.is_within(error, filter.tolerance),
  }
}

// The trial of this word length, in a list that has one for each, from the shortest up.
spec fn trial_at(all: [Trial], bits: WordLength) -> Trial {
  require all.size == word_length_count

  all[bits - min_bits]
}

pub type Advice =
  | passes(shortest: WordLength, longer_failures: List<WordLength>)
  | none_passes(shortest_within_tolerance: WordLength?)

pub fn advise(all: [Trial]) -> Advice {
  require all.size == word_length_count, every at, it in all { it.word_length == min_bits + at }

  // The one that's named passes, no shorter one does, and just the longer failures are listed.
  claim if result is :passes(shortest, failures) {
    trial_at(all, shortest).passes()
      and (every it in all {
        if it.word_length < shortest { not it.passes() }
      })
      and every it in all {
        failures.has(it.word_length) == (it.word_length > shortest and not it.passes())
      }
  }

  claim if result is :none_passes(within) {
    every it in all {
      not it.passes()
        and if it.is_within_tolerance { within is some(bits) and bits <= it.word_length }
    }
  }

  claim if result is :none_passes(some(bits)) { trial_at(all, bits).is_within_tolerance }

  first = all.find_where(it => it.passes())
    else return :none_passes(all.first_where(it => it.is_within_tolerance)?.word_length)

  failures = all[first..].filter(it => not it.passes())
  :passes(all[first].word_length, failures.map(it => it.word_length))
}

// Whether a trial says what a design's pages and download do, since they're made from its analysis.
spec fn Trial.agrees_with(self, found: Analysis, filter: Filter) -> Bool {
  stages = found.cascade.stages
  works = found.cascade.is_working()
  @word_length == filter.word_length
    and @is_unstable == stages.any(it => not it.is_stable())
    and @is_silent == stages.any(it => it.is_silent())
    and @works() == works
    and @saturates == stages.any(it => not it.is_within_format())
    and @peak?.units == found.cascade.choice?.peak
    and @error == found.deviation?.error
    and (@peak is not none) == works
    and (@error is not none) == works
    and @fits
      == (found.cascade.choice is some(choice)
        and choice.node_peaks.all(peak => peak <= filter.headroom.units))
    and @is_within_tolerance == (found.deviation is some(worst) and worst.error <= filter.tolerance)
    and @passes() == (works and @fits and @is_within_tolerance)
}

// Someone who saves a word length from the table gets what its row said.
pub proof fn rows_can_be_trusted(filter: Filter, word_length: WordLength) {
  spec saved = Filter { ..filter, word_length }
  claim if trials(filter) returns all and analysis.analyze(saved) returns found {
    trial_at(all, word_length).agrees_with(found, saved)
  }

  trial_agrees(saved)
}

proof fn trial_agrees(filter: Filter) {
  claim if trial(filter) returns it and analysis.analyze(filter) returns found {
    it.agrees_with(found, filter)
  }
}
