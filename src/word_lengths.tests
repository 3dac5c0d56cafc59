import ./analysis
import ./testing/samples { filter_of, is_reported_for }

test "a longer word can be worse" {
  baseline = filter_of("0.99555712±0.00442323j", "1, 1", 0.99556697)
  all = trials(baseline)
  for it in all {
    expect (it.is_unstable or it.is_silent) == (it.word_length <= 14)
    expect (it.error is none) == (it.word_length <= 14)
    if it.word_length <= 18 { expect not it.is_within_tolerance }
  }

  cuts: List<(Int, Decibels)> = [(19, 0.229), (22, 1.842), (23, 0.936), (24, 0.515)]
  for (bits, cut) in cuts { expect is_reported_for(all[bits - 2].error, cut) }
  expect advise(all) == :passes(19, [22, 23, 24])
  expect advise(trials(Filter { ..baseline, tolerance: 0.1 })) is :passes(25, _)
}

test "the advice doesn't depend on the saved word length, even if that doesn't work" {
  poles = "0.99493055±0.01203293j, 0.98796664±0.00494932j"
  narrow = Filter { ..filter_of(poles, "-1, -1, -1, -1", 1.804e-9), word_length: each(12, 16) }
  expect advise(trials(narrow)) == :passes(20, [])
}

test "if none passes, the shortest that's within tolerance is named, if there's one" {
  all = trials(filter_of("0.5", "", 1.0, headroom: 3))
  expect all[0].fits and is_reported_for(all[0].error, 6.020)
  expect all[1..].all(it => is_reported_for(it.error, 0) and not it.fits)
  expect advise(all) == :none_passes(3)
  expect advise(trials(filter_of("0.5", "", 3.0, headroom: 20))) == :none_passes(none)
}

test "saturation alone doesn't fail a word length" {
  all = trials(filter_of("0.5", "", 2.0, headroom: 20))
  expect all.all(it => it.saturates) and advise(all) == :passes(6, [])
}

test "each trial is what the filter's own analysis gives at that word length" {
  filter = each(filter_of("0.8±0.4j, 0.7±0.15j", "-1, -1, 0.28±0.96j", headroom: 0.1), Filter {
    ..filter_of("0.999, ±0.5j", "±3j", -0.2, headroom: 60),
    depth: 60,
    tolerance: 2,
  })

  all = trials(filter)
  expect all.size == 31
  for word_length in 2..=32 {
    it = all[word_length - 2]
    found = analysis.analyze(Filter { ..filter, word_length })
    expect it.word_length == word_length and it.error == found.deviation?.error
    expect it.peak?.units == found.cascade.choice?.peak
    expect it.passes()
      == (it.peak is some(peak)
        and peak <= filter.headroom
        and it.error is some(error)
        and error <= filter.tolerance)
  }

  expect json.decode<List<Trial>>(json.encode(all)) == all
}
