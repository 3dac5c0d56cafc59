// These tests run the real server on a simulated network, disk and clock.
import server/scenarios { anonymous }
import ./form { Fields }
import ./testing/client { download, fitting_peak, saved }
import ./testing/forms { baseline, coarse, loud, lowpass, narrow, silent, tone, unstable }
import ./testing/readers { sheet_rows }

with scenarios

pub fn with_server(scenario: fn()) { scenarios.run(main, scenario) }

test "a new server has no designs, and its errors are pages" {
  with_server(() => {
    expect anonymous().get("/").contains("There are no designs yet.")
    missing = anonymous().get("/nowhere")
    expect missing.status() == 404 and missing.contains("<h1>Error 404</h1>")
  })
}

test "the pages compare a stage's ideal and rounded poles" {
  with_server(() => {
    path = saved(coarse)
    overview = anonymous().get(path)
    expect overview.contains("Every node is within the headroom.")
      and overview.contains("{path}/stages/1")
    stage = anonymous().get("{path}/stages/1")
    for shown in [overview, stage] {
      expect shown.contains("0.50000000 + 0.51000000j")
        and shown.contains("0.50000000 - 0.50000000j")
      expect shown.contains("Magnitude response")
      expect shown.contains("7.857%") and shown.contains("-1.00000000")
    }

    expect stage.body.contains("<td>0.7142128534</td><td>0.7071067812</td>")  // the radii
    expect stage.body.contains("<td>0</td><td>0.7071</td>")                   // their slopes
    expect stage.body.contains("<th>a2</th><td>0.5101000000</td><td>0.5000000000</td>")
  })
}

test "a design or a stage that doesn't exist isn't found" {
  with_server(() => {
    path = saved(lowpass)
    expect anonymous().get("{path}/stages/2").contains("stage 2 of 2")
    for missing in [
      "/designs/nothing",
      "/designs/nothing/stages/1",
      "/designs/nothing/word-lengths",
      "{path}/stages/0",
      "{path}/stages/3",
    ] {
      expect anonymous().get(missing).status() == 404
    }
  })
}

test "a stage that's unstable, silent or saturated is pointed out" {
  with_server(() => {
    for (fields, warning) in [(unstable, "Unstable:"), (silent, "Silent:")] {
      path = saved(fields)
      page = anonymous().get(path)
      expect page.contains(warning)
        and page.contains("doesn't work")
        and not page.contains("within the")
      expect anonymous().get("{path}/stages/1").contains(warning)
    }

    page = anonymous().get(saved(Fields { ..loud, zeros: "-1, -1", headroom: "40" }))
    expect page.contains("b1 saturates.") and page.contains("But a coefficient saturates")
  })
}

const steady_tones = "Peaks are for steady tones. A step or other sudden change can go higher."

test "a design that a step would clip still fits, but its pages say what a peak leaves out" {
  with_server(() => {
    path = saved(Fields { ..baseline, headroom: "1", word_length: "19" })
    expect fitting_peak(path) == 0.001
    for page in [path, "{path}/stages/1", "{path}/word-lengths"] {
      expect anonymous().get(page).body.contains(steady_tones)
    }
  })
}

test "whichever page shows one of a design's peaks says that they're for steady tones" {
  with_server(() => {
    path = saved(each(lowpass, loud, narrow, Fields { ..tone, gain: "3" }))
    peaks = sheet_rows(download(path)).map(row => "{row.peak_db} dB")
    var showing = 0
    for (method, pattern) in scenarios.served_routes() {
      if method != "GET" { continue }
      for address in scenarios.fill_in_path(pattern, [path.trim_prefix("/designs/"), "1", "2"]) {
        page = anonymous().get(address).body
        if not peaks.any(peak => page.contains(peak)) { continue }
        expect page.contains(steady_tones)
        showing += 1
      }
    }

    expect showing >= 2 + peaks.size  // the overview, the word lengths and each stage
  })
}
