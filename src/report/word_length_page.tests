import ../testing/readers { table_rows }
import ../testing/samples { filter_of }

test "a word length's row has its own numbers, and every reason why it doesn't pass" {
  good = Trial {
    word_length: 6,
    is_unstable: false,
    is_silent: false,
    saturates: false,
    peak: 1.5,
    fits: true,
    error: 0.25,
    is_within_tolerance: true,
  }

  not_working = Trial { ..good, peak: none, fits: false, error: none, is_within_tolerance: false }
  trials = [
    Trial { ..not_working, word_length: 2, is_unstable: true, is_silent: true },
    Trial { ..not_working, word_length: 3, is_silent: true, saturates: true },
    Trial { ..good, word_length: 4, peak: 7, fits: false, error: 2, is_within_tolerance: false },
    Trial { ..good, word_length: 5, saturates: true },
    good,
    Trial { ..good, word_length: 7, peak: 7, fits: false },
  ]

  filter = filter_of("0.5", bits: 4)
  longer = List.filled_by(25, at => Trial { ..good, word_length: at + 8 })
  expect table_rows(html("id", filter, trials + longer))[..7] == [
    "Bits | Error | Lowest achievable peak | |",
    "2 | not computed | not computed | Doesn't work: a stage is unstable. Doesn't work: a stage is silent. |",
    "3 | not computed | not computed | Doesn't work: a stage is silent. A coefficient saturates. |",
    "4 (saved) | 2.000 dB | 7.000 dB | Doesn't fit the headroom. Not within tolerance. |",
    "5 | 0.250 dB | 1.500 dB | Passes. A coefficient saturates. |",
    "6 | 0.250 dB | 1.500 dB | Passes. |",
    "7 | 0.250 dB | 7.000 dB | Doesn't fit the headroom. |",
  ]
}

test "the advice speaks of longer word lengths only if there are any" {
  expect advice_notice(:passes(31, []))
    .into_text()
    .ends_with("</b> Every longer one passes too.</p>")
  expect advice_notice(:passes(31, [32])).into_text().ends_with("pass: 32.</p>")
  expect advice_notice(:passes(32, [])).into_text().ends_with("passes is 32 bits.</b></p>")
}
