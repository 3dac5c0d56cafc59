// These tests run the real server on a simulated network, disk and clock.
import server/scenarios { Reply, anonymous }
import ./filter { Decibels }
import ./form { Fields }
import ./testing/client { download, fitting_peak, open_editor, open_table, saved, submit }
import ./testing/forms { baseline, coarse, loud, lowpass, narrow, silent, smooth, tone, unstable }
import ./testing/readers {
  between, error_on, fits_notice, notices_on, revision_in, row_for, rows_in, sheet_rows,
  warning_notice, within_notice,
}
import ./testing/samples { is_reported_for }

with scenarios

pub fn with_server(scenario: fn()) { scenarios.run(main, scenario) }

test "a new server has no designs, and its errors are pages" {
  with_server(() => {
    expect anonymous().get("/").contains("There are no designs yet.")
    missing = anonymous().get("/nowhere")
    expect missing.status() == 404 and missing.contains("<h1>Error 404</h1>")
  })
}

test "the pages compare a stage's ideal and rounded poles" {
  with_server(() => {
    path = saved(coarse)
    overview = anonymous().get(path)
    expect overview.contains("Every node is within the headroom.")
      and overview.contains("{path}/stages/1")
    stage = anonymous().get("{path}/stages/1")
    for shown in [overview, stage] {
      expect shown.contains("0.50000000 + 0.51000000j")
        and shown.contains("0.50000000 - 0.50000000j")
      expect shown.contains("Magnitude response")
      expect shown.contains("7.857%") and shown.contains("-1.00000000")
    }

    expect stage.body.contains("<td>0.7142128534</td><td>0.7071067812</td>")  // the radii
    expect stage.body.contains("<td>0</td><td>0.7071</td>")                   // their slopes
    expect stage.body.contains("<th>a2</th><td>0.5101000000</td><td>0.5000000000</td>")
  })
}

test "a design or a stage that doesn't exist isn't found" {
  with_server(() => {
    path = saved(lowpass)
    expect anonymous().get("{path}/stages/2").contains("stage 2 of 2")
    for missing in [
      "/designs/nothing",
      "/designs/nothing/stages/1",
      "/designs/nothing/word-lengths",
      "{path}/stages/0",
      "{path}/stages/3",
    ] {
      expect anonymous().get(missing).status() == 404
    }
  })
}

test "a stage that's unstable, silent or saturated is pointed out" {
  with_server(() => {
    for (fields, warning) in [(unstable, "Unstable:"), (silent, "Silent:")] {
      path = saved(fields)
      page = anonymous().get(path)
      expect page.contains(warning)
        and page.contains("doesn't work")
        and not page.contains("within the")
      expect anonymous().get("{path}/stages/1").contains(warning)
    }

    page = anonymous().get(saved(Fields { ..loud, zeros: "-1, -1", headroom: "40" }))
    expect page.contains("b1 saturates.") and page.contains("But a coefficient saturates")
  })
}

fn is_worst_near(page: Reply, frequency: F64, within: F64) -> Bool {
  shown = between(page.body, "worst at the frequency ", ".\n") else return false
  shown.to_float() is some(it) and it.is_near(frequency, within)
}

test "a design that fits but has strayed gets a warning, above the headroom's notice" {
  with_server(() => {
    path = saved(baseline)
    page = anonymous().get(path)
    expect notices_on(page) == [warning_notice, fits_notice] and fitting_peak(path) == 4.919
    expect is_reported_for(error_on(page), 20.730) and is_worst_near(page, 0.00032, 0.000005)

    expect submit(path, Fields { ..baseline, depth: "3", revision: 0 }).status() == 303
    shallow = anonymous().get(path)
    expect is_reported_for(error_on(shallow), 7.513) and is_worst_near(shallow, 0.0010, 0.00005)
  })
}

test "the depth decides whether a design is within tolerance, and an equal error is" {
  with_server(() => {
    for (depth, notice) in [("", warning_notice), ("40", warning_notice), ("3", within_notice)] {
      expect notices_on(anonymous().get(saved(Fields { ..smooth, depth }))) == [notice, fits_notice]
    }

    error = error_on(anonymous().get(saved(smooth))) else panic("it has an error")
    for (tolerance, notice) in [(error, within_notice), (error - 0.001, warning_notice)] {
      page = anonymous().get(saved(Fields { ..smooth, tolerance: "{tolerance}" }))
      expect notices_on(page) == [notice, fits_notice]
    }
  })
}

test "each stage's row and page show the error that it causes alone" {
  with_server(() => {
    path = saved(narrow)
    page = anonymous().get(path)
    expect is_reported_for(error_on(page), 3.521) and is_worst_near(page, 0.0, 0.0)
    expect anonymous().get("{path}/stages/1").contains("<td>16221</td>")
    cuts: List<Decibels> = [0.961, 3.491]
    for position, cut in cuts {
      stage = anonymous().get("{path}/stages/{position + 1}")
      shown = between(stage.body, "alone were rounded: ", " dB") else panic("it has an error")
      expect is_reported_for(Decibels.read(shown), cut)
      expect between(page.body, ">Stage {position + 1}<", "</tr>") is some(row)
        and row.contains("<td>{shown} dB</td>")
    }
  })
}

test "a broken filter has no error and isn't within any tolerance, but a saturated one has" {
  with_server(() => {
    for fields in [unstable, silent, Fields { ..narrow, word_length: "12" }] {
      page = anonymous().get(saved(Fields { ..fields, tolerance: "100" }))
      expect notices_on(page) == [warning_notice, "bad: The rounded filter doesn't work."]
      expect error_on(page) is none
    }

    saturated = anonymous().get(saved(Fields { ..tone, gain: "3" }))
    expect saturated.contains("b0 saturates.") and is_reported_for(error_on(saturated), 3.522)
  })
}

test "the table leads from a warning to a word length that passes" {
  with_server(() => {
    path = saved(baseline)
    expect anonymous().get(path).contains("href=\"{path}/word-lengths\"")
    before = open_table(path)
    expect before.contains("passes is 19 bits.</b>") and before.contains("don't pass: 22, 23, 24.")
    expect rows_in(before.body).size == 32 and revision_in(open_editor(path), path) == 0
    for bits in 2..=32 {
      row = row_for(before, bits)
      expect row[0] == if bits == 16 { "16 (saved)" } else { "{bits}" }
      expect row[3].contains("Doesn't work") == (bits <= 14)
      expect row[3].contains("Not within tolerance.") == (bits is 15..=18 | 22..=24)
      expect row[3].contains("Passes.") == (bits is 19..=21 | 25..=32)
    }

    longer = Fields { ..baseline, word_length: "19" }
    expect submit(path, Fields { ..longer, revision: 0 }).status() == 303
    page = anonymous().get(path)
    expect notices_on(page) == [within_notice, fits_notice]
      and is_reported_for(error_on(page), 0.229)
    expect page.contains("The error is {row_for(before, 19)[1]},")
    expect page.contains("peak is {row_for(before, 19)[2]},")
    expect not sheet_rows(download(path))[0].strays
    expect row_for(open_table(path), 19)[0] == "19 (saved)"

    expect submit(path, Fields { ..longer, tolerance: "0.1", revision: 1 }).status() == 303
    expect notices_on(anonymous().get(path)) == [warning_notice, fits_notice]
    expect open_table(path).contains("passes is 25 bits.")
  })
}

test "a broken design links to its table, which still names a word length" {
  with_server(() => {
    path = saved(Fields { ..narrow, word_length: "12" })
    expect download(path).status() == 409 and anonymous().get(path).contains("{path}/word-lengths")
    expect open_table(path).contains("passes is 20 bits.</b> Every longer one passes too.")
  })
}

test "the table says so if every longer word length passes" {
  with_server(() => {
    expect between(open_table(saved(tone)).body, "<p class='notice good'>", "</p>")
      == "<b>The shortest word length that passes is 3 bits.</b> Every longer one passes too."
  })
}

test "the table says so if no word length passes" {
  with_server(() => {
    clipping = open_table(saved(Fields { ..tone, headroom: "3" }))
    expect notices_on(clipping) == ["bad: No word length passes."]
    expect clipping.contains("The shortest that's within tolerance is 3 bits")
    expect row_for(clipping, 2)[3] == "Not within tolerance."
    expect row_for(clipping, 3)[3] == "Doesn't fit the headroom."
    expect open_table(saved(Fields { ..tone, gain: "3" }))
      .contains("passes.</b> None is within tolerance.")
  })
}

test "each row says what the page and the download say once its word length is saved" {
  fields = each(
    Fields { ..baseline, headroom: "1", depth: "40", tolerance: "2" },
    Fields { ..lowpass, zeros: "-1, -1, ±9j", gain: "0.001", headroom: "14" },
    Fields { ..tone, poles: "0.98", gain: "2", headroom: "40" },
  )

  with_server(() => {
    path = saved(fields)
    table_page = open_table(path)
    for bits in 2..=32 {
      expect submit(path, Fields { ..fields, word_length: "{bits}", revision: bits - 2 }).status()
        == 303
      (page, sheet) = (anonymous().get(path), download(path))
      [_, error, peak, remarks] = row_for(table_page, bits) else panic("a row has four cells")
      expect remarks.contains("Passes.")
        == (notices_on(page).first_items(2) == [within_notice, fits_notice])
      expect remarks.contains("unstable") == page.contains("Unstable:")
      expect remarks.contains("silent") == page.contains("Silent:")
      expect remarks.contains("saturates") == page.contains("saturates.")
      expect remarks.contains("Doesn't work") == (sheet.status() == 409)
      if sheet.status() == 409 {
        expect error == "not computed" and peak == "not computed"
        continue
      }

      expect page.contains("The error is {error},") and page.contains("peak is {peak},")
      rows = sheet_rows(sheet)
      expect remarks.contains("headroom") == rows.any(row => row.clips)
      expect rows.all(
        row => "{row.error_db} dB" == error and row.strays == remarks.contains("tolerance")
      )
    }
  })
}

const steady_tones = "Peaks are for steady tones. A step or other sudden change can go higher."

test "a design that a step would clip still fits, but its pages say what a peak leaves out" {
  with_server(() => {
    path = saved(Fields { ..baseline, headroom: "1", word_length: "19" })
    expect fitting_peak(path) == 0.001
    for page in [path, "{path}/stages/1", "{path}/word-lengths"] {
      expect anonymous().get(page).body.contains(steady_tones)
    }
  })
}

test "whichever page shows one of a design's peaks says that they're for steady tones" {
  with_server(() => {
    path = saved(each(lowpass, loud, narrow, Fields { ..tone, gain: "3" }))
    peaks = sheet_rows(download(path)).map(row => "{row.peak_db} dB")
    var showing = 0
    for (method, pattern) in scenarios.served_routes() {
      if method != "GET" { continue }
      for address in scenarios.fill_in_path(pattern, [path.trim_prefix("/designs/"), "1", "2"]) {
        page = anonymous().get(address).body
        if not peaks.any(peak => page.contains(peak)) { continue }
        expect page.contains(steady_tones)
        showing += 1
      }
    }

    expect showing >= 2 + peaks.size  // the overview, the word lengths and each stage
  })
}
