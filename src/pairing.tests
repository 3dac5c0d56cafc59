// Returns each section as "poles / zeros", in alphabetical order.
fn paired(poles: Str, zeros: Str) -> List<Text> {
  found = sections(roots.parse(poles), roots.parse(zeros))
  found.map(it => "{roots.format(it.poles)} / {roots.format(it.zeros)}".replace("\n", " ")).sorted()
}

test "each zero pair gets its nearest pole pair, in whatever order they're listed" {
  poles = each("0.8±0.4j, -0.5±0.5j, 0.1±0.9j", "0.1±0.9j, 0.8±0.4j, -0.5±0.5j")
  expect paired(poles, "±1j, -1, -1, 0.8±0.6j")
    == ["-0.5±0.5j / -1 -1", "0.1±0.9j / 0±1j", "0.8±0.4j / 0.8±0.6j"]
}

test "of two zero pairs that want one pole pair, the nearer gets it" {
  expect paired("0.8±0.4j, -0.5±0.5j", "0.6±0.8j, 0.8±0.6j")
    == ["-0.5±0.5j / 0.6±0.8j", "0.8±0.4j / 0.8±0.6j"]
}

test "a pair is as near as its nearer root" {
  expect paired("-0.9, 0.9, 0.5±0.1j", "0.95") == ["-0.9 0.9 / 0.95", "0.5±0.1j / "]
}

test "real roots are paired with their neighbors" {
  expect paired("0.9, -0.8, 0.7, -0.6, 0.95", "1, -1, 1, -1")
    == ["-0.8 -0.6 / -1 -1", "0.7 0.9 / ", "0.95 / 1 1"]
}

test "without a tie, nearness alone decides, however lopsided the sections are" {
  expect paired("0.9, -0.8±0.1j", "-1, 0.95±0.05j") == ["-0.8±0.1j / -1", "0.9 / 0.95±0.05j"]
}

test "tied, spare and missing roots all find a section" {
  expect paired("0.5±0.5j, 0.5±0.5j", "-1, -1, -1") == ["0.5±0.5j / -1", "0.5±0.5j / -1 -1"]
  expect paired("0.5", "±1j, 1, 1") == [" / 0±1j", "0.5 / 1 1"]
  expect paired("", "-1") == [" / -1"] and paired("", "") == []
}

test "there are no more sections than the filter's order needs" (poles: [Root], zeros: [Root]) {
  order = max(poles.sum(root => root.count()), zeros.sum(root => root.count()))
  expect sections(poles, zeros).size == order.ceil_div(2)
}
