import ./testing/samples { cascade_of, filter_of }

test "each node's curve rises to its reported peak, however sharp that is" {
  built = cascade_of("0.70710±0.70710j, -0.6±0.79999j, 0.5", "-1, -1, 1", bits: 24)
  curves = of(built)
  choice = built.choice else panic("the stages work")
  expect curves.ideal.size == 3 and curves.rounded.size == 3
  for node, peak in choice.node_peaks {
    expect curves.rounded[node].max() is some(top) and top.is_near(F64(peak) / 1000.0, 0.05)
  }

  expect curves.ideal[2].max() is some(output) and output.is_near(0.0, 0.05)
  expect curves.ideal[2][0] == silence_db
  expect json.decode<Curves>(json.encode(curves)) == curves
}

test "an unstable filter has only its ideal curves" {
  curves = of(cascade_of("0.999", "-1, -1, 1", bits: 8))
  expect curves.ideal.size == 2 and curves.rounded == []
}

test "the output's curves cover the logarithmic axis, and reach a narrow notch's bottom" {
  built = cascade.build(
    filter_of("0.599994±0.799992j, 0.5", "0.6±0.8j", gain: 1.0, bits: 20, headroom: 12)
  )
  output = of_output(built, 0.123)
  expect output.frequencies.first() == 0.00001 and output.frequencies.last() == 0.5
  expect output.frequencies.has(0.123) and output.frequencies.is_sorted()
  for levels in [output.ideal, output.rounded else panic("the stages work")] {
    expect levels.size == output.frequencies.size and levels.min() is some(it) and it < -60.0
    expect levels.first() == 6.02 and levels.last() == -3.52
  }

  expect of_output(cascade_of("0.999", "-1, -1, 1", bits: 8), none).rounded is none
}
