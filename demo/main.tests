import system { FakeStdout }

test "the demo shows the rise after a price cut, and the cut that it left out" {
  var stdout = FakeStdout.new()
  with Console = edit stdout { _ = main() }
  lines = stdout.out.utf8_lossy().lines().map(line => Text(line))
  expect lines.size == 16
  expect lines[8] == "  0     3   47.1%   40.4%   50.0%"
  expect lines[15] == "Left out 2026-03-03: too little baseline (2 of 4 readings)"
}

test "only a dash is a missing figure" {
  expect units_sold("-") is none and units_sold("0") == 0.0
  expect units_sold("4O") fails NotAFigure { .. }
}
