// The final coefficients, as a sheet for the firmware's build.
import csv
import ./biquad { Biquad }
import ./cascade { Cascade }
import ./filter { Decibels, Filter, Headroom }

// The fields' names are the sheet's columns.
data Row is csv.Csv {
  stage: Int,
  b0: Int,
  b1: Int,
  b2: Int,
  a1: Int,
  a2: Int,
  word_length: Int,
  fraction_bits: Int,
  peak_db: Decibels,
  clips: Bool,
  saturates: Bool,
}

// Has a row for each stage, in the order that they run. There's no sheet for a filter that rounding
// has made unstable or silent, since a build that fetches it wouldn't see the page's warning.
pub fn sheet(built: Cascade, headroom: Headroom) -> csv.Writer? {
  var writer = csv.Writer.for_programs(',')
  writer.write_header<Row>()
  for row in try rows(built, headroom) {
    writer.write_record(row) catch _ { panic("the header has each of a row's columns") }
  }

  writer
}

fn rows(built: Cascade, headroom: Headroom) -> List<Row>? {
  claim (result is none) == (built.choice is none)
  claim if result is some(found) and built.choice is some(choice) {
    found.size == built.stages.size and every at, row in found {
      at < choice.node_peaks.size
        and row.stage == at + 1
        and row.shows(built.stages[at])
        and row.peak_db.units == choice.node_peaks[at]
        and row.clips == (choice.node_peaks[at] > headroom.units)
    }
  }

  choice = try built.choice
  List.filled_by(built.stages.size, at => {
    row_of(at + 1, built.stages[at], Decibels.units(choice.node_peaks[at]), headroom)
  })
}

spec fn Row.shows(self, stage: Biquad) -> Bool {
  (@b0, @b1, @b2) == (stage.b0.word, stage.b1.word, stage.b2.word)
    and (@a1, @a2) == (stage.a1.word, stage.a2.word)
    and (@word_length, @fraction_bits) == (stage.bits, stage.bits - 2)
    and if stage.is_rounded_to(stage.bits) { @saturates == not stage.is_within_format() }
}

fn row_of(number: Int, stage: Biquad, peak_db: Decibels, headroom: Headroom) -> Row {
  claim result.stage == number and result.shows(stage)
  claim result.peak_db == peak_db and result.clips == (peak_db > headroom)

  Row {
    stage: number,
    b0: stage.b0.word,
    b1: stage.b1.word,
    b2: stage.b2.word,
    a1: stage.a1.word,
    a2: stage.a2.word,
    word_length: stage.bits,
    fraction_bits: stage.bits - 2,
    peak_db,
    clips: peak_db > headroom,
    saturates: not stage.saturated().is_empty(),
  }
}

// What a firmware build that checks `clips` and `saturates` relies on, from the design to its rows.
pub proof fn flags_can_be_trusted(filter: Filter) {
  claim if cascade.build(filter) returns built
      and rows(built, filter.headroom) returns some(found) {
    (built.choice?.fits == true) == found.all(row => not row.clips)
      and found.size == built.stages.size
      and every at, stage in built.stages {
        stage.is_stable()
          and found[at].word_length == filter.word_length
          and found[at].saturates == not stage.is_within_format()
      }
  }
}
