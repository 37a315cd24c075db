import lineup { Overlap, Reading, Span, Window, line_up }
import ./helpers { counts, daily, days, numbered, reasons, rows }

test "shared windows are whole, even for anchors at the same time" {
  found = line_up(numbered(20), [5, 7, 7], days(2, 2), :share)
  expect rows(found) == ["0: 3 4 5 6", "1: 5 6 7 8", "2: 5 6 7 8"]
}

test "a reading goes to the nearest anchor" {
  found = line_up(numbered(20), [8, 5], days(3, 3), :midpoint)
  expect rows(found) == ["0: - - 7 8 9 10", "1: 2 3 4 5 6 -"]
  expect found.used.map(track => track.span) == [Span { from: -1, to: 3 }, Span { from: -3, to: 2 }]
  expect counts(found) == [1, 1, 2, 2, 2, 1]
}

test "a reading on the midpoint goes to the later anchor" {
  found = line_up(numbered(20), [5, 9], days(3, 3), :midpoint)
  expect rows(found) == ["0: 2 3 4 5 6 -", "1: - 7 8 9 10 11"]
}

test "a window can be cut on both sides" {
  found = line_up(numbered(20), [4, 5, 6], days(2, 2), :midpoint)
  expect rows(found) == ["0: 2 3 4 -", "1: - - 5 -", "2: - - 6 7"]
}

test "only the overlap is divided, however lopsided the window" {
  expect rows(line_up(numbered(20), [5, 11], days(1, 6), :midpoint))
    == ["0: 4 5 6 7 8 9 -", "1: 10 11 12 13 14 15 16"]
  expect rows(line_up(numbered(20), [6, 12], days(6, 1), :midpoint))
    == ["0: 0 1 2 3 4 5 6", "1: - 7 8 9 10 11 12"]
}

test "a midpoint inside a step divides that step's readings" {
  found = line_up(numbered(20), [4, 8], Window { before: 4, after: 4, step: 4 }, :midpoint)
  expect rows(found) == ["0: 1.5 4.5", "1: 6.5 9.5"]
}

test "of anchors at the same time, the first gets the window" {
  found = line_up(numbered(20), [5, 9, 5, 5], days(1, 1), :midpoint)
  expect rows(found) == ["0: 4 5", "1: 8 9"]
  expect reasons(found) == ["2: at the same time as anchor 0", "3: at the same time as anchor 0"]
}

test "a cut can leave an anchor with no readings" {
  found = line_up(daily([1.0]), [0, 1], days(2, 2), :midpoint)
  expect rows(found) == ["0: - - 1 -"]
  expect reasons(found) == ["1: no readings in its window"]
}

test "every window in a chain of overlaps is dropped" {
  found = line_up(numbered(30), [8, 20, 2, 5], days(2, 2), :drop)
  expect rows(found) == ["1: 18 19 20 21"]
  expect reasons(found) == [
    "0: overlaps the window of anchor 3",
    "2: overlaps the window of anchor 3",
    "3: overlaps the window of anchor 2",
  ]
}

test "windows that only touch are whole under every rule" {
  found = line_up(numbered(20), [3, 7], days(3, 1), each(Overlap.all))
  expect rows(found) == ["0: 0 1 2 3", "1: 4 5 6 7"]
}

test "anchors at the same time drop each other" {
  expect reasons(line_up(numbered(20), [5, 5], days(1, 1), :drop))
    == ["0: overlaps the window of anchor 1", "1: overlaps the window of anchor 0"]
}

test "a dropped anchor names one at its own time before any other" {
  found = line_up(numbered(30), [5, 7, 7, 9], days(2, 2), :drop)
  expect found.used.is_empty()
  expect found.excluded.map(left_out => left_out.reason)
    == [:overlaps(1), :overlaps(2), :overlaps(1), :overlaps(2)]
}

test "an anchor with no readings still makes its neighbor drop" {
  expect line_up(daily([1.0]), [1, 2], days(1, 1), :drop).used.is_empty()
}

test "anchors may be further apart than an Int can count" {
  anchors = [Int.min_value(), Int.max_value()]
  readings = anchors.map(at => Reading { at, value: 1.0 })
  expect rows(line_up(readings, anchors, days(1, 2), each(Overlap.all))) == ["0: - 1 -", "1: - 1 -"]
}
