// Tries a filter at every word length, and picks the shortest that passes.
import json { Json }
import server/cached
import server/http { Request }
import ./cascade
import ./deviation
import ./filter { Decibels, Filter }
import ./fixed { WordLength }

// How a filter does at one word length. It has no peak or error if it's unstable or silent.
pub data Trial is Json {
  word_length: WordLength,
  is_unstable: Bool,
  is_silent: Bool,
  saturates: Bool,
  peak: Decibels?,  // the lowest achievable
  fits: Bool,
  error: Decibels?,
  is_within_tolerance: Bool,
}

// A filter that doesn't work neither fits nor is within tolerance.
pub fn Trial.passes(self) -> Bool { @fits and @is_within_tolerance }

// As with an analysis, the cache's key is the whole filter, so an edit needs no invalidation.
// `cores.map` would be quicker, but on a server with one core it holds up the other pages.
pub fn of(request: Request, filter: Filter) -> List<Trial> {
  cached.any_answer("word_lengths", 720h, filter, () => {
    found = request.compute(() => trials(filter))
    Log.line("tried {found.size} word lengths")
    found
  })
}

// The filter's own word length makes no difference.
fn trials(filter: Filter) -> List<Trial> uses nothing {
  List.filled_by(31, at => trial(Filter { ..filter, word_length: at + 2 }))
}

fn trial(filter: Filter) -> Trial {
  built = cascade.build(filter)
  error = deviation.of_filter(built, deviation.floor_of(built, filter.depth))?.error
  Trial {
    word_length: filter.word_length,
    is_unstable: built.stages.any(stage => not stage.is_stable()),
    is_silent: built.stages.any(stage => stage.is_silent()),
    saturates: built.stages.any(stage => not stage.saturated().is_empty()),
    peak: built.choice.map(choice => Decibels.units(choice.peak)),
    fits: built.choice?.fits == true,
    error,
    is_within_tolerance: deviation.is_within(error, filter.tolerance),
  }
}

pub type Advice =
  | passes(shortest: WordLength, longer_failures: List<WordLength>)
  | none_passes(shortest_within_tolerance: WordLength?)

// The trials have to be in order, from the shortest word.
pub fn advise(all: [Trial]) -> Advice {
  first = all.find_where(it => it.passes())
    else return :none_passes(all.first_where(it => it.is_within_tolerance)?.word_length)

  failures = all[first..].filter(it => not it.passes())
  :passes(all[first].word_length, failures.map(it => it.word_length))
}
