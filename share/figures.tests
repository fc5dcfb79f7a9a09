test "a figure keeps every digit that matters" {
  expect text(Figure(8), :percent) == "8%" and text(Figure(0), :percent) == "0%"
  expect text(Figure(-0.05), :percent) == "−0.05%"
  expect text(Figure(1_250_000), :sgd) == "S$1,250,000" and text(Figure(-10.5), :usd) == "−US$10.50"
  expect text(Figure(1.3405), :sgd) == "S$1.3405" and text(Figure(1.5), :multiple) == "1.5×"
  expect text(Figure(999_999_999_999.9999), :number) == "999,999,999,999.9999"
}

test "a gap between percentages is in points" {
  target = Target { measure: "Return", direction: :at_least, figure: Figure(8), unit: :percent }
  expect gap(target, Figure(8)) == "exactly on target"
  expect gap(target, Figure(9)) == "1 point above the target"
  expect gap(target, Figure(-1.5)) == "9.5 points below the target"
  expect gap(Target { ..target, unit: :sgd }, Figure(1_008)) == "S$1,000 above the target"
}

test "a figure reads back as itself" (figure: Figure) { expect Figure.read("{figure}") == figure }

test "a comma only separates thousands" {
  expect Figure.read("210,000") == Figure(210_000) and Figure.read(" −1,250.5 ") == Figure(-1_250.5)
  expect Figure.read("1.345") == Figure(1.345)
  expect Figure.read(
    each("1,5", "0,125", "12,34,567", "1.000,5", ",", "", "8%", "1.00001", "1000000000000")
  ) is none
}
