test "a figure keeps every digit that matters" {
  expect text(8, :percent) == "8%" and text(0, :percent) == "0%"
  expect text(-0.05, :percent) == "−0.05%"
  expect text(1_250_000, :sgd) == "S$1,250,000" and text(-10.5, :usd) == "−US$10.50"
  expect text(1.3405, :sgd) == "S$1.3405" and text(1.5, :multiple) == "1.5×"
  expect text(999_999_999_999.9999, :number) == "999,999,999,999.9999"
}

test "a gap between percentages is in points" {
  target = Target { measure: "Return", direction: :at_least, figure: 8, unit: :percent }
  expect gap(target, 8) == "exactly on target"
  expect gap(target, 9) == "1 point above the target"
  expect gap(target, -1.5) == "9.5 points below the target"
  expect gap(Target { ..target, unit: :sgd }, 1_008) == "S$1,000 above the target"
}

test "a plain figure reads back as itself" (figure: Figure) {
  expect Amount.read(plain(figure)) == figure
}
