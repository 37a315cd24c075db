import lineup { Problem, Reading, Window, line_up }
import ./helpers { between, counts, daily, days, means, numbered, reasons, rows }

test "windows are lined up at zero, in the order that their anchors were given" {
  found = line_up(numbered(30).reversed(), [20, 10], days(2, 3), :share)
  expect found.offsets.map(offset => offset.offset) == [-2, -1, 0, 1, 2]
  expect rows(found) == ["0: 18 19 20 21 22", "1: 8 9 10 11 12"]
  expect means(found) == [13.0, 14.0, 15.0, 16.0, 17.0]
  expect counts(found) == [2, 2, 2, 2, 2]
}

test "a missing reading isn't a zero, and a zero isn't missing" {
  found = line_up(daily([none, 4.0, none, 8.0, 0.0, none]), [1, 4], days(1, 2), :share)
  expect means(found) == [8.0, 2.0, none]
  expect counts(found) == [1, 2, 0]
}

test "a window that runs off the data keeps what it has" {
  expect rows(line_up(numbered(3), [0, 3], days(2, 2), :share)) == ["0: - - 0 1", "1: 1 2 - -"]
}

test "readings in one step are averaged, and each anchor still weighs the same" {
  readings = daily([1.0, none, 2.0, 6.0, 9.0])
  found = line_up(readings, [4, 8], Window { before: 4, after: 0, step: 4 }, :share)
  expect rows(found) == ["0: 3", "1: 9"]
  expect means(found) == [6.0] and counts(found) == [2]
}

test "an anchor with no readings is listed" {
  found = line_up(daily([1.0, none]), [1, 0, 50], days(0, 1), :share)
  expect rows(found) == ["1: 1"]
  expect reasons(found) == ["0: no readings in its window", "2: no readings in its window"]
}

test "with no anchors, every offset is still there" {
  found = line_up(numbered(5), [], days(1, 1), :share)
  expect counts(found) == [0, 0] and means(found) == [none, none]
}

test "a window may reach past the first or the last Int" {
  first = Int.min_value()
  last = Int.max_value()
  readings = [Reading { at: first, value: 1.0 }, Reading { at: last, value: 2.0 }]
  expect rows(line_up(readings, [first, last], days(1, 2), :share)) == ["0: - 1 -", "1: - 2 -"]
}

test "a bad window or a value that isn't finite is refused" {
  expect line_up([], [], Window { before: 7, after: 7, step: 2 }, :share) fails :invalid_window
  bad = each(F64.nan(), F64.infinity(), -F64.infinity())
  expect line_up(daily([1.0, none, bad]), [0], days(0, 1), :share) fails :not_finite(2)
}

test "a refusal names the first reading in the list that isn't finite" {
  readings = daily([1.0, F64.nan(), none, F64.infinity(), 2.0, 3.0])
  expect line_up(readings, [0], days(0, 1), :share) fails :not_finite(1)
  expect line_up(readings.reversed(), [0], days(0, 1), :share) fails :not_finite(2)
}

test "refusals come in order: the window, the baseline, the readings and then the size" {
  readings = daily([1.0, F64.nan()])
  expect line_up(readings, [0], days(0, 0), :share, between(0, 0), 0) fails :invalid_window
  expect line_up(readings, [0], days(0, 1), :share, between(0, 0), 0) fails :invalid_baseline
  expect line_up(readings, [0], days(0, 1), :share, max_bytes: 0) fails :not_finite(1)

  mended = daily([1.0, none])
  expect line_up(mended, [0], days(0, 1), :share, max_bytes: 0) fails :too_large
  expect rows(line_up(mended, [0], days(0, 1), :share, max_bytes: 112)) == ["0: 1"]
}

test "a refusal says what to mend" {
  expect "{Problem.not_finite(3)}" == "reading 3 is infinite or NaN; use none for a missing value"
  expect "{Problem.invalid_window}".starts_with("a window must be")
  expect "{Problem.invalid_baseline}".starts_with("a baseline needs")
  expect "{Problem.invalid_cycle}".starts_with("a cycle must be")
  expect "{Problem.too_large}".contains("max_bytes")
}
