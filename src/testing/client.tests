// What a browser or a script does to the server, for use inside `with_server`.
import time
import server/scenarios { Reply, anonymous, checkpoint, wait }
import ../form { Fields }
import ./forms { Version, tone }
import ./readers { SheetRow, revision_in, sheet_rows }

pub fn encoded(fields: Fields) -> Text {
  pairs: List<(Text, Text)> = [
    ("name", fields.name),
    ("poles", fields.poles),
    ("zeros", fields.zeros),
    ("word_length", fields.word_length),
    ("headroom", fields.headroom),
    ("gain", fields.gain),
    ("tolerance", fields.tolerance),
    ("depth", fields.depth),
    ("revision", if fields.revision is some(revision) { "{revision}" } else { "" }),
  ]

  pairs.map(((name, value)) => "{name}={value.percent_encode()}").join("&")
}

pub fn submit(path: Str, fields: Fields) -> Reply { anonymous().post(path, encoded(fields), :form) }

// Saves a new design, and returns its page's path.
pub fn saved(fields: Fields) -> Text {
  reply = submit("/designs", fields)
  expect reply.status() == 303
  reply.header("location")
}

pub fn open_editor(path: Str) -> Reply { anonymous().get("{path}/edit") }

pub fn save_from(page: Reply, path: Str, fields: Fields) -> Reply {
  submit(path, Fields { ..fields, revision: revision_in(page, path) })
}

pub fn delete_with(path: Str, revision: Str) -> Reply {
  anonymous().post("{path}/delete", "revision={revision}", :form)
}

pub fn open_table(path: Str) -> Reply { anonymous().get("{path}/word-lengths") }

pub fn download(path: Str) -> Reply { anonymous().get("{path}/coefficients.csv") }

// Returns the download's rows, as they're written.
pub fn lines_of(path: Str) -> List<Text> { sheet_rows(download(path)).map(row => row.line) }

// Returns b0, b1, b2, a1 and a2 of each stage in the download.
pub fn words_of(path: Str) -> List<List<Int>> { sheet_rows(download(path)).map(row => row.words) }

pub fn a1_of(path: Str) -> Int { sheet_rows(download(path))[0].a1() }

// Returns the highest peak in dB, from the page of a design that has to fit.
pub fn fitting_peak(path: Str) -> F64 {
  page = anonymous().get(path)
  expect page.contains("Every node is within the headroom.")
  rest = page.body.cut_text("The highest peak is ").1 else panic("the page gives the peak")
  rest.cut(' ').0.to_float() else panic("the peak is a number")
}

pub fn server_time() -> Moment { Moment.from_ms(checkpoint().at) }

pub fn date_on(sheet: Reply) -> Moment {
  time.parse_http(sheet.header("last-modified"), server_time()) else panic("it's an HTTP date")
}

// Returns the path of a new Tone, and its date, once 3 s have passed.
pub fn dated_tone() -> (Text, Moment) {
  path = saved(tone)
  wait(3s)
  (path, date_on(download(path)))
}

// Expects the download, the overview and the stage's page all to show this version.
pub fn expect_shown(path: Str, version: Version) {
  expect lines_of(path) == [version.row]
  row = SheetRow.read(version.row)
  overview = anonymous().get(path)
  expect overview.contains("peak is {row.peak_db} dB")
  expect overview.contains("Every node is within the headroom.") == not row.clips
  expect overview.contains("The error is {row.error_db} dB")
  expect overview.contains("Not within tolerance.") == row.strays
  stage = anonymous().get("{path}/stages/1")
  expect row.words.all(word => stage.body.contains("<td>{word}</td>"))
  expect stage.contains("Clips:") == row.clips
}

// What the server logs each time that it can't reuse an earlier result.
pub table Work | log_line: Str {
  responses    | "computed the responses"
  word_lengths | "tried 31 word lengths"
}

// Counts how often the server does this work during these steps.
pub fn times_done(work: Work, steps: fn()) -> Int {
  since = checkpoint()
  steps()
  since.log_lines().count(line => line.contains(work.log_line))
}
