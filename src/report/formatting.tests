test "numbers are shown to four digits, at any size" {
  expect [0.0, -0.0, 1.0, -0.123456, 99.996, 123456.0].map(x => number(x))
    == ["0", "0", "1", "-0.1235", "100", "123500"]
  expect number(1.23456e-9) == "1.235e-9" and number(5e-324) == "5e-324"
}

test "a point is shown with the sign of each part" {
  expect point(Point { re: -0.0, im: -0.25 }) == "0.00000000 - 0.25000000j"
  expect point(Point { re: -0.5, im: 0.0 }) == "-0.50000000"
}
