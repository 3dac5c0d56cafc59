// The final coefficients, as a sheet for the firmware's build.
import csv
import ./analysis { Analysis }
import ./biquad { Biquad }
import ./deviation
import ./filter { Decibels, Filter }

// The fields' names are the sheet's columns.
data Row is csv.Csv {
  stage: Int,
  b0: Int,
  b1: Int,
  b2: Int,
  a1: Int,
  a2: Int,
  word_length: Int,
  fraction_bits: Int,
  peak_db: Decibels,
  clips: Bool,
  saturates: Bool,
  error_db: Decibels,  // This and `strays` are the whole filter's, and the same in every row.
  strays: Bool,
}

// Has a row for each stage, in the order that they run. There's no sheet for a filter that doesn't
// work, since a build that fetches it wouldn't see the page's warning.
pub fn sheet(found: Analysis, filter: Filter) -> csv.Writer? {
  var writer = csv.Writer.for_programs(',')
  writer.write_header<Row>()
  for row in try rows(found, filter) {
    writer.write_record(row) catch _ { panic("the header has each of a row's columns") }
  }

  writer
}

fn rows(found: Analysis, filter: Filter) -> List<Row>? {
  spec stages = found.cascade.stages

  // An analysis lacks these just when its filter doesn't work, which `flags_can_be_trusted` uses.
  claim (result is none) == (found.cascade.choice is none or found.deviation is none)
  claim if result is some(made)
      and found.cascade.choice is some(choice)
      and found.deviation is some(worst) {
    made.size == stages.size and every at, row in made {
      at < choice.node_peaks.size
        and row.stage == at + 1
        and row.shows(stages[at])
        and row.peak_db.units == choice.node_peaks[at]
        and row.clips == (choice.node_peaks[at] > filter.headroom.units)
        and row.error_db == worst.error
        and row.strays == (worst.error > filter.tolerance)
    }
  }

  built = found.cascade
  choice = try built.choice
  worst = try found.deviation
  List.filled_by(built.stages.size, at => {
    row_of(at + 1, built.stages[at], Decibels.units(choice.node_peaks[at]), worst.error, filter)
  })
}

spec fn Row.shows(self, stage: Biquad) -> Bool {
  (@b0, @b1, @b2) == (stage.b0.word, stage.b1.word, stage.b2.word)
    and (@a1, @a2) == (stage.a1.word, stage.a2.word)
    and (@word_length, @fraction_bits) == (stage.bits, stage.bits - 2)
    and if stage.is_rounded_to(stage.bits) { @saturates == not stage.is_within_format() }
}

fn row_of(
  number: Int,
  stage: Biquad,
  peak_db: Decibels,
  error_db: Decibels,
  filter: Filter,
) -> Row {
  claim result.stage == number and result.shows(stage)
  claim result.peak_db == peak_db and result.clips == (peak_db > filter.headroom)
  claim result.error_db == error_db and result.strays == (error_db > filter.tolerance)

  Row {
    stage: number,
    b0: stage.b0.word,
    b1: stage.b1.word,
    b2: stage.b2.word,
    a1: stage.a1.word,
    a2: stage.a2.word,
    word_length: stage.bits,
    fraction_bits: stage.bits - 2,
    peak_db,
    clips: peak_db > filter.headroom,
    saturates: not stage.saturated().is_empty(),
    error_db,
    strays: not deviation.is_within(error_db, filter.tolerance),
  }
}

// What a firmware build that checks `clips` and `saturates` relies on, from the design to its rows.
pub proof fn flags_can_be_trusted(filter: Filter) {
  claim if analysis.analyze(filter) returns found and rows(found, filter) returns some(made) {
    (found.cascade.choice?.fits == true) == made.all(row => not row.clips)
      and made.size == found.cascade.stages.size
      and every at, stage in found.cascade.stages {
        stage.is_stable()
          and made[at].word_length == filter.word_length
          and made[at].saturates == not stage.is_within_format()
      }
  }

  // However far a filter strays, it's only withheld if it doesn't work.
  claim if analysis.analyze(filter) returns found and rows(found, filter) returns made {
    (made is not none) == found.cascade.is_working()
  }
}
