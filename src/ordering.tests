test "the best order may begin with a stage that's worse by itself" {
  // Stage 0 is the quietest, but it's loud with either of the others.
  peaks = [0, -9, 2, 20, 5, 20, 3, 0]
  expect choose(peaks, 3, 3)
    == Choice { order: [1, 2, 0], node_peaks: [2, 3, 0], peak: 3, fits: true }
  expect choose(peaks, 3, 2)
    == Choice { order: [1, 2, 0], node_peaks: [2, 3, 0], peak: 3, fits: false }
}

test "the output counts as a node, and the input doesn't" {
  expect not choose([0, 7], 1, 6).fits
  expect choose([99, -7], 1, 6) == Choice { order: [0], node_peaks: [-7], peak: -7, fits: true }
}

test "equal stages keep their order, however many there are" {
  expect choose(List.filled(1 << 16, 1), 16, 1).order == List.filled_by(16, stage => stage)
}

test "the peak is the lowest that trying all 24 orderings finds" (peaks: [i8; 16]) {
  var found = List<Int>()
  for digits in 0..256 {
    order = [digits % 4, digits / 4 % 4, digits / 16 % 4, digits / 64]
    if order.sorted() != [0, 1, 2, 3] { continue }
    nodes = [1, 2, 3, 4].map(size => Int(peaks[order[..size].sum(stage => 2.pow(stage))]))
    found.push(nodes.max() else panic("there are four"))
  }

  expect found.size == 24 and choose(peaks.map(peak => Int(peak)), 4, 0).peak == found.min()
}
