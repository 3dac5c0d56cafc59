// The final coefficients, as a sheet for the firmware's build.
import csv
import ./cascade { Cascade }
import ./filter { Headroom }

const columns: List<Text> = [
  "stage", "b0", "b1", "b2", "a1", "a2", "word_length", "fraction_bits", "peak_db", "clips",
  "saturates",
]

// Has a row for each stage, in the order that they run. There's no sheet for a filter that rounding
// has made unstable or silent, since a build that fetches it wouldn't see the page's warning.
pub fn sheet(built: Cascade, headroom: Headroom) -> csv.Writer? {
  var rows = csv.Writer.for_programs(',')
  rows.write_row(columns)
  for position, stage in built.stages {
    peak = try built.node_peak(position)
    rows.write_cell("{position + 1}")
    for (_, coefficient) in stage.coefficients() { rows.write_cell("{coefficient.word}") }
    rows.write_cell("{stage.bits}")
    rows.write_cell("{stage.bits - 2}")
    rows.write_cell("{peak}")
    rows.write_cell("{peak > headroom}")
    rows.write_cell("{not stage.saturated().is_empty()}")
    rows.end_row()
  }

  rows
}
