test "real and complex roots are read in their usual spellings" {
  expect parse("") == [] and parse(" \r\n,") == []
  expect parse("-1, 0.5;1e-3\r\n0.25+0j") == [:real(-1.0), :real(0.5), :real(0.001), :real(0.25)]
  spelling = each(
    "0.9±0.3j",
    "0.9 +- 0.3i",
    "0.9+0.3j, 0.9-0.3j",
    "0.9 - 0.3i\n0.9 + 0.3i",
    "9e-1+3e-1j, 9E-1-3E-1j",
  )

  expect parse(spelling) == [:conjugates(0.9, 0.3)]
  expect parse("±1j") == [:conjugates(0.0, 1.0)] and parse("1j, -1j") == [:conjugates(0.0, 1.0)]
}

test "a repeated root is kept each time" {
  expect parse("-1, -1, 0.5±0j").size == 4
  expect parse("1j, 1j, -1j, -1j") == [:conjugates(0.0, 1.0), :conjugates(0.0, 1.0)]
}

test "a complex root needs its conjugate" {
  expect parse("0.9+0.3j") fails :no_conjugate(_)
  expect parse("0.9+0.3j, 0.9-0.31j") fails :no_conjugate(_)
  expect parse("0.9±0.3j, 0.9-0.3j") fails :no_conjugate(_)
}

test "anything else is refused" {
  expect parse(
    each("x", "j", "nan", "inf", "1 2", "1+2", "1-+2j", "1+ -2j", "é±1j", "1e999")
  ) fails :unreadable(_)
  expect parse(each("1000001", "0±2e6j")) fails :too_large(_)
  expect parse("0.5±0.5j\n".repeat(16)).size == 16
  expect parse("0.5±0.5j\n".repeat(16) + "0") fails :too_many
}

test "no text makes the reader panic" (text: Str) {
  _ = parse(text) catch _ { return }
}

test "roots read back exactly as they were written" (parts: [(Part, Part); 4]) {
  roots = parts.map(((re, im)) => if im == 0.0 { Root.real(re) } else { :conjugates(re, im.abs()) })
  expect parse(format(roots)) == roots
}
