// Reads back what a page or a download shows.
import markup
import server/scenarios { Reply }
import ../filter { Decibels }

pub fn between(text: Str, opening: Str, closing: Str) -> Str? {
  rest = try text.cut_text(opening).1
  rest.cut_text(closing).0
}

fn number_in(text: Str) -> F64 { text.to_float() else panic("it's a number") }
fn integer_in(text: Str) -> Int { text.to_int() else panic("it's an integer") }

// The text of each row of a page's tables, with | between its cells and a space between lines.
pub fn rows_in(page: Str) -> List<Text> {
  page.replace("&#39;", "'").split_text("<tr>").map(row => "{row}")[1..].map(row => {
    marked = row.cut_text("</tr>").0.replace("</th>", " | ").replace("</td>", " | ")
    texts = marked.split('<').map(part => "{part.cut('>').1 else part}")
    texts.join(" ").words().map(word => "{word}").join(" ")
  })
}

pub fn table_rows(page: Html) -> List<Text> { rows_in(page.text()) }

// Returns the numbers in one cell of a row.
pub fn numbers_in(row: Str, cell: Size) -> List<F64> {
  row.split('|').list()[cell].replace("%", "").words().filter_map(word => word.to_float())
}

// Returns each notice's kind and its words in bold, from the top of the page.
pub fn notices_on(page: Reply) -> List<Text> {
  page.body.replace("\"", "'").split_text("<p class='notice").list()[1..].map(notice => {
    "{notice.cut('\'').0.trim()}: {between(notice.cut_text("</p>").0, "<b>", "</b>") else ""}"
  })
}

pub const fits_notice = "good: Every node is within the headroom."
pub const warning_notice = "bad: Not within tolerance."
pub const within_notice = "good: Within tolerance."

pub fn error_on(page: Reply) -> Decibels? {
  Decibels.read(try between(page.body, "tolerance.</b> The error is ", " dB,"))
}

// Returns where each row's "Edit" link goes, in the list's order.
pub fn edit_links(list: Reply) -> List<Text> {
  list.body.split_text("<li>").list()[1..].map(row => {
    link = row.split_text("<a ").first_where(it => it.contains(">Edit</a></li>"))
    "{between(link else "", "href='", "'") else "no link"}"
  })
}

// Returns the revision that a browser would send with the page's form for `action`.
pub fn revision_in(page: Reply, action: Str) -> Int? {
  form = between(page.body, "action=\"{action}\"", "</form>") else panic("the page has that form")
  (try between(form, `name="revision" value="`, `"`)).to_int()
}

pub fn field_in(page: Reply, name: Str) -> Text {
  "{between(page.body, "name=\"{name}\" value=\"", "\"") else panic("the page has that field")}"
}

// Returns what a browser would send from this page's form for a design.
pub fn pairs_on(page: Reply) -> List<(Text, Text)> {
  form = between(page.body, `class="design">`, "</form>") else panic("the page has the form")
  form.split_text(` name="`).list()[1..].map(field => {
    (name, rest) = field.cut('"')
    value = if rest?.starts_with(" value=") == true {
      between(field, `value="`, `"`)
    } else {
      between(field, ">", "<")
    }

    ("{name}", "{value else panic("a field has a value")}")
  })
}

// Returns the cells of a word length's row: its bits, error, peak and remarks.
pub fn row_for(table_page: Reply, bits: Int) -> List<Text> {
  rows_in(table_page.body)[bits - 1].split('|').map(cell => "{cell.trim()}")[..4]
}

// The ideal curve comes first. A point is its x in pixels, and its level as the axis reads.
pub data Chart { curves: List<List<(F64, F64)>>, bottom: F64 }

pub fn drawn_chart(page: Str, label: Str) -> Chart {
  rest = page.cut_text("aria-label=\"{label}\"").1 else panic("the page has that chart")
  chart = rest.cut_text("</svg>").0
  ticks = chart.split_text(`text-anchor="end">`).list()[1..=7].map(it => number_in(it.cut('<').0))
  (bottom, top) = (ticks[0], ticks[6])
  curves = chart.split_text("points='").list()[1..].map(curve => {
    curve.cut('\'').0.words().map(point => {
      [x, y] = point.split(',').map(it => number_in(it)) else panic("a point has two numbers")
      (x, top - (top - bottom) * (y - 10.0) / 288.0)
    })
  })

  Chart { curves, bottom }
}

// A row of the download. Its decibels are left as they're written, to be compared with a page's.
pub data SheetRow {
  line: Text,
  words: List<Int>,  // b0, b1, b2, a1 and a2
  word_length: Int,
  peak_db: Text,
  clips: Bool,
  error_db: Text,
  strays: Bool,
}

pub fn SheetRow.read(line: Str) -> SheetRow {
  [_, b0, b1, b2, a1, a2, bits, _, peak_db, clips, _, error_db, strays] =
    line.split(',').list() else panic("a row has 13 cells")
  SheetRow {
    line,
    words: [b0, b1, b2, a1, a2].map(word => integer_in(word)),
    word_length: integer_in(bits),
    peak_db,
    clips: flag_in(clips),
    error_db,
    strays: flag_in(strays),
  }
}

pub fn SheetRow.a1(self) -> Int { @words[3] }

fn flag_in(cell: Str) -> Bool {
  expect cell is "true" | "false"
  cell == "true"
}

// Returns the rows that come after a download's header.
pub fn sheet_rows(sheet: Reply) -> List<SheetRow> {
  sheet.body.lines()[1..].map(line => SheetRow.read(line))
}
