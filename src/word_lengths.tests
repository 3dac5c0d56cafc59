import server/scenarios { anonymous }
import ./analysis
import ./form { Fields }
import ./main { with_server }
import ./testing/client { download, open_editor, open_table, saved, submit }
import ./testing/forms { baseline, filter_in, lowpass, narrow, tone }
import ./testing/readers {
  between, error_on, fits_notice, notices_on, revision_in, row_for, rows_in, sheet_rows,
  warning_notice, within_notice,
}
import ./testing/samples { filter_of, is_reported_for }

test "a longer word can be worse" {
  all = trials(filter_in(baseline))
  for it in all {
    expect (it.is_unstable or it.is_silent) == (it.word_length <= 14)
    expect (it.error is none) == (it.word_length <= 14)
    if it.word_length <= 18 { expect not it.is_within_tolerance }
  }

  cuts: List<(Int, Decibels)> = [(19, 0.229), (22, 1.842), (23, 0.936), (24, 0.515)]
  for (bits, cut) in cuts { expect is_reported_for(all[bits - 2].error, cut) }
  expect advise(all) == :passes(19, [22, 23, 24])
  expect advise(trials(Filter { ..filter_in(baseline), tolerance: 0.1 })) is :passes(25, _)
}

test "the advice doesn't depend on the saved word length, even if that doesn't work" {
  filter = Filter { ..filter_in(narrow), word_length: each(12, 16) }
  expect advise(trials(filter)) == :passes(20, [])
}

test "if none passes, the shortest that's within tolerance is named, if there's one" {
  all = trials(filter_of("0.5", "", 1.0, headroom: 3))
  expect all[0].fits and is_reported_for(all[0].error, 6.020)
  expect all[1..].all(it => is_reported_for(it.error, 0) and not it.fits)
  expect advise(all) == :none_passes(3)
  expect advise(trials(filter_of("0.5", "", 3.0, headroom: 20))) == :none_passes(none)
}

test "saturation alone doesn't fail a word length" {
  all = trials(filter_of("0.5", "", 2.0, headroom: 20))
  expect all.all(it => it.saturates) and advise(all) == :passes(6, [])
}

test "each trial is what the filter's own analysis gives at that word length" {
  filter = each(filter_of("0.8±0.4j, 0.7±0.15j", "-1, -1, 0.28±0.96j", headroom: 0.1), Filter {
    ..filter_of("0.999, ±0.5j", "±3j", -0.2, headroom: 60),
    depth: 60,
    tolerance: 2,
  })

  all = trials(filter)
  expect all.size == 31
  for word_length in 2..=32 {
    it = all[word_length - 2]
    found = analysis.analyze(Filter { ..filter, word_length })
    expect it.word_length == word_length and it.error == found.deviation?.error
    expect it.peak?.units == found.cascade.choice?.peak
    expect it.passes()
      == (it.peak is some(peak)
        and peak <= filter.headroom
        and it.error is some(error)
        and error <= filter.tolerance)
  }

  expect json.decode<List<Trial>>(json.encode(all)) == all
}

test "the table leads from a warning to a word length that passes" with scenarios {
  with_server(() => {
    path = saved(baseline)
    expect anonymous().get(path).contains("href=\"{path}/word-lengths\"")
    before = open_table(path)
    expect before.contains("passes is 19 bits.</b>") and before.contains("don't pass: 22, 23, 24.")
    expect rows_in(before.body).size == 32 and revision_in(open_editor(path), path) == 0
    for bits in 2..=32 {
      row = row_for(before, bits)
      expect row[0] == if bits == 16 { "16 (saved)" } else { "{bits}" }
      expect row[3].contains("Doesn't work") == (bits <= 14)
      expect row[3].contains("Not within tolerance.") == (bits is 15..=18 | 22..=24)
      expect row[3].contains("Passes.") == (bits is 19..=21 | 25..=32)
    }

    longer = Fields { ..baseline, word_length: "19" }
    expect submit(path, Fields { ..longer, revision: 0 }).status() == 303
    page = anonymous().get(path)
    expect notices_on(page) == [within_notice, fits_notice]
      and is_reported_for(error_on(page), 0.229)
    expect page.contains("The error is {row_for(before, 19)[1]},")
    expect page.contains("peak is {row_for(before, 19)[2]},")
    expect not sheet_rows(download(path))[0].strays
    expect row_for(open_table(path), 19)[0] == "19 (saved)"

    expect submit(path, Fields { ..longer, tolerance: "0.1", revision: 1 }).status() == 303
    expect notices_on(anonymous().get(path)) == [warning_notice, fits_notice]
    expect open_table(path).contains("passes is 25 bits.")
  })
}

test "a design that doesn't work links to its table, which still names a word length"
    with scenarios {
  with_server(() => {
    path = saved(Fields { ..narrow, word_length: "12" })
    expect download(path).status() == 409 and anonymous().get(path).contains("{path}/word-lengths")
    expect open_table(path).contains("passes is 20 bits.</b> Every longer one passes too.")
  })
}

test "the table says so if every longer word length passes" with scenarios {
  with_server(() => {
    expect between(open_table(saved(tone)).body, "<p class='notice good'>", "</p>")
      == "<b>The shortest word length that passes is 3 bits.</b> Every longer one passes too."
  })
}

test "the table says so if no word length passes" with scenarios {
  with_server(() => {
    clipping = open_table(saved(Fields { ..tone, headroom: "3" }))
    expect notices_on(clipping) == ["bad: No word length passes."]
    expect clipping.contains("The shortest that's within tolerance is 3 bits")
    expect row_for(clipping, 2)[3] == "Not within tolerance."
    expect row_for(clipping, 3)[3] == "Doesn't fit the headroom."
    expect open_table(saved(Fields { ..tone, gain: "3" }))
      .contains("passes.</b> None is within tolerance.")
  })
}

test "each row says what the page and the download say once its word length is saved"
    with scenarios {
  fields = each(
    Fields { ..baseline, headroom: "1", depth: "40", tolerance: "2" },
    Fields { ..lowpass, zeros: "-1, -1, ±9j", gain: "0.001", headroom: "14" },
    Fields { ..tone, poles: "0.98", gain: "2", headroom: "40" },
  )

  with_server(() => {
    path = saved(fields)
    table_page = open_table(path)
    for bits in 2..=32 {
      expect submit(path, Fields { ..fields, word_length: "{bits}", revision: bits - 2 }).status()
        == 303
      (page, sheet) = (anonymous().get(path), download(path))
      [_, error, peak, remarks] = row_for(table_page, bits) else panic("a row has four cells")
      expect remarks.contains("Passes.")
        == (notices_on(page).first_items(2) == [within_notice, fits_notice])
      expect remarks.contains("unstable") == page.contains("Unstable:")
      expect remarks.contains("silent") == page.contains("Silent:")
      expect remarks.contains("saturates") == page.contains("saturates.")
      expect remarks.contains("Doesn't work") == (sheet.status() == 409)
      if sheet.status() == 409 {
        expect error == "not computed" and peak == "not computed"
        continue
      }

      expect page.contains("The error is {error},") and page.contains("peak is {peak},")
      rows = sheet_rows(sheet)
      expect remarks.contains("headroom") == rows.any(row => row.clips)
      expect rows.all(
        row => "{row.error_db} dB" == error and row.strays == remarks.contains("tolerance")
      )
    }
  })
}
