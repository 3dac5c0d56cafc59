// Which stage is marked "Needs more bits first."
import server/scenarios { anonymous }
import ./analysis
import ./fixed { WordLength }
import ./form { Fields }
import ./main { with_server }
import ./report/overview
import ./report/stage_page
import ./roots
import ./testing/client { download, saved }
import ./testing/forms { loud, lowpass, tone }
import ./testing/readers { numbers_in, rows_in, table_rows }

// Saves a design, and returns the text of each of its overview's rows that has the mark.
fn marked_rows(fields: Fields) -> List<Text> {
  rows_in(anonymous().get(saved(fields)).body).filter(row => row.contains("Needs more bits first."))
}

test "a sharp resonance has a larger error than damped ones, so it needs more bits first"
    with scenarios {
  with_server(() => {
    expect marked_rows(Fields { ..lowpass, poles: "0.1±0.5j, 0.7±0.7j, -0.8±0.3j" }) is [row]
      and row.contains("0.70000000 + 0.70000000j")
      and row.contains("| 0.018 dB |")
  })
}

test "a high-pass stage that rounding ruins needs more bits before a notch with a small error"
    with scenarios {
  with_server(() => {
    // The first pair is for 30 Hz at 48 kHz, and the notch's error is only 0.736 dB.
    poles = "0.9972±0.0028j, 0.7±0.713j"
    [row] = marked_rows(Fields { ..lowpass, poles, zeros: "1, 1, 0.7±0.714j" })
      else panic("just one stage is marked")
    expect row.contains("0.99720000 + 0.00280000j") and row.contains("| 18.798 dB |")

    // The row also warns how near the stage is to unstable. Its 1 + a1 + a2 is one step, so half a
    // step in each takes a pole from the rounded radius of 0.997219 to the circle.
    expect row.contains("| 99.46% ")
  })
}

test "close poles that are far from the unit circle have too small an error to be marked"
    with scenarios {
  with_server(() => {
    expect marked_rows(Fields { ..lowpass, poles: "0.5, 0.501, 0.7±0.713j", zeros: "" }) is [row]
      and row.contains("0.70000000 + 0.71300000j")
      and row.contains("| 0.195 dB |")
  })
}

test "the stage with the largest error needs more bits first, even if it has no poles"
    with scenarios {
  with_server(() => {
    poles = "0.99515152±0.030754j, 0.98939117±0.01266277j"
    expect marked_rows(Fields { ..lowpass, poles, zeros: "-1, -1, -1, -1" }) is [row]
      and row.contains("| 0.98939117 + 0.01266277j")
      and row.contains("| 0.924 dB |")

    zeros = "0.3±0.9j, -0.7±0.2j"
    expect marked_rows(Fields { ..lowpass, poles: "", zeros, gain: "1", word_length: "8" }) is [row]
      and row.contains("| 0.30000000 + 0.90000000j")
  })
}

test "a stage whose coefficients are exact doesn't need more bits" with scenarios {
  with_server(() => {
    resonator = Fields { ..loud, zeros: "1, -1, ±1j", headroom: "60", word_length: "12" }
    for poles in ["0.98±0.1j, 0, 0", "0.98±0.1j"] {
      expect marked_rows(Fields { ..resonator, poles }) is [row]
        and row.contains("| 0.98000000 + 0.10000000j")
    }

    expect marked_rows(Fields { ..loud, poles: "0.5±0.5j, -0.25" }) == []
  })
}

test "an unstable stage needs more bits before one that has more margin at risk" with scenarios {
  with_server(() => {
    poles = "0.99804246±0.00596405j, 0.9949229±0.00367446j, 0.99373647"
    expect marked_rows(Fields { ..lowpass, poles, zeros: "1, 1, 1, 1, 1" }) is [row]
      and row.contains("| 0.99492290 + 0.00367446j")
      and row.contains("Unstable:")
  })
}

test "poles that are on the unit circle only in decimals are saved, and marked as unstable"
    with scenarios {
  with_server(() => {
    on_circle = Fields { ..tone, poles: "0.5376±0.8432j" }
    expect marked_rows(on_circle) is [row] and row.contains("Unstable:")
    expect download(saved(on_circle)).status() == 409
  })
}

test "a stage with exact words is marked if the floats' own rounding gives it the largest error"
    with scenarios {
  with_server(() => {
    // In floats, its a2 is 1 - 2^-29 and its b2 is 1. The notch is narrow enough to feel the rest.
    poles = "0.5±0.8660254027090399j, 0.1"
    zeros = "0.5±0.8660254037844387j"
    expect marked_rows(Fields { ..loud, poles, zeros, word_length: "32", depth: "120" }) is [row]
      and row.contains("| 0.220 dB |")
  })
}

test "if every error is tiny, the stage with the most margin at risk needs more bits first"
    with scenarios {
  with_server(() => {
    poles = "0.1±0.5j, 0.7±0.7j, -0.8±0.3j"
    expect marked_rows(Fields { ..loud, poles, word_length: "32" }) is [row]
      and row.contains("| 0.70000000 + 0.70000000j")
  })
}

test "of stages that are equal in every way, the earliest is marked, and the overview says why"
    with scenarios {
  with_server(() => {
    twins = Fields { ..loud, poles: "0.7±0.7j, 0.7±0.7j", gain: each("1", "1e-30") }
    expect marked_rows(twins) is [row] and row.starts_with("Stage 1 |")
    expect anonymous().get(saved(twins)).contains("the most margin at risk wins")
  })
}

// At some word lengths these are exact, and at others unstable or silent, or have equal errors.
table Pair | text: Str {
  nothing  | ""
  origin   | "0, 0"
  lone     | "-0.25"
  exact    | "0.5±0.5j"
  damped   | "0.1±0.5j"
  ringing  | "0.7±0.7j"
  mirrored | "-0.7±0.7j"
  low      | "0.9949229±0.00367446j"
  lower    | "0.99804246±0.00596405j"
}

type Pairs = List<Pair> where it.size <= 4

test "the stage that's marked is the one that the pages' own numbers point to" (
  poles: Pairs,
  zeros: Pairs,
  word_length: WordLength,
) {
  filter = Filter {
    poles: poles.flat_map(pair => roots.parse(pair.text)),
    zeros: roots.parse("1") + zeros.flat_map(pair => roots.parse(pair.text)),
    word_length,
    headroom: 6,
    gain: each(1.0, 1e-4),
  }

  found = analysis.analyze(filter)
  rows = table_rows(overview.html("id", filter, found))[1..]
  var left = List.filled_by(rows.size, at => at)
  if rows.any(row => row.contains("Unstable:") or row.contains("Silent:")) {
    left.retain(at => rows[at].contains("Unstable:") or rows[at].contains("Silent:"))
  } else {
    left.retain(at => {
      coefficients = table_rows(stage_page.html("id", filter, found, at)).last_items(5)
      coefficients.any(row => numbers_in(row, 4) != [0.0])
    })

    errors = rows.map(row => max(numbers_in(row, 6)[0], 0.01))
    largest = left.map(at => errors[at]).max()
    left.retain(at => errors[at] == largest)
  }

  // The page has too few digits of a margin to tell near ones apart.
  risks = found.cascade.stages.map(stage => {
    sensitivity.poles_of(stage).map(pole => pole.margin_at_risk()).max() else 0.0
  })

  expected = left.first_where(at => left.all(other => risks[other] <= risks[at]))
  for at, row in rows {
    expect row.contains("Needs more bits first.") == (expected == at)
  }
}
