// Baselines that reach past other anchors. Each reading's value is its day.
import lineup { Level, Lineup, Overlap, Reading, Span, line_up }
import ./helpers { between, days, numbered, reasons, rows }

const unshared = [Overlap.midpoint, Overlap.drop]

fn level(pieces: [(Int, Int)], count: Size, mean: F64) -> Level {
  Level { spans: pieces.map(((from, to)) => Span { from, to }), count, mean }
}

fn levels(found: Lineup) -> List<Level> { found.used.filter_map(track => track.baseline) }

test "each anchor has the same week last year" {
  baseline = between(-364, -357, min_readings: 4)
  found = line_up(numbered(800), [500, 600, 700], days(7, 7), each(unshared), baseline)
  expect levels(found) == [139.0, 239.0, 339.0].map(mean => level([(-364, -357)], 7, mean))
  expect found.offsets[7].offset == 0 and found.offsets[7].count == 3
  expect found.offsets[7].summary?.median == 361.0
}

test "a baseline skips another anchor's window" {
  found = line_up(numbered(800), [20, 40], days(2, 2), :midpoint, between(-25, -15))
  expect levels(found) == [level([(-25, -15)], 5, 2.0), level([(-25, -22), (-18, -15)], 6, 19.5)]
  expect found.used[1].values[2] == 20.5
}

test "only the readings that are left count toward min_readings" {
  baseline = between(-25, -15, min_readings: 7)
  found = line_up(numbered(800), [20, 40], days(2, 2), :midpoint, baseline)
  expect reasons(found)
    == ["0: too little baseline (5 of 7 readings)", "1: too little baseline (6 of 7 readings)"]
}

test "a missing reading changes no span, and each other reading weighs the same" {
  var readings = numbered(800)
  readings[15].value = none
  found = line_up(readings, [20, 40], days(2, 2), :midpoint, between(-25, -15))
  expect found.used[1].baseline == level([(-25, -22), (-18, -15)], 5, 20.4)
}

test "dropped anchors still hold their windows" {
  found = line_up(numbered(800), [20, 21, 40], days(2, 2), :drop, between(-25, -15))
  expect reasons(found)
    == ["0: overlaps the window of anchor 1", "1: overlaps the window of anchor 0"]
  expect levels(found) == [level([(-25, -22), (-17, -15)], 5, 19.0)]
}

test "a time that two baselines ask for goes to the earlier anchor, unless windows are shared" {
  whole = level([(-30, -20)], 10, 14.5)
  expect levels(line_up(numbered(800), [43, 40], days(1, 1), each(unshared), between(-30, -20)))
    == [level([(-23, -20)], 3, 21.0), whole]
  expect levels(line_up(numbered(800), [43, 40], days(1, 1), :share, between(-30, -20)))
    == [level([(-30, -20)], 10, 17.5), whole]
}

test "a baseline that lies wholly in another window has nothing" {
  found = line_up(numbered(800), [30, 44], days(7, 7), :midpoint, between(-21, -7, min_readings: 5))
  expect levels(found) == [level([(-21, -7)], 14, 15.5)]
  expect reasons(found) == ["1: too little baseline (0 of 5 readings)"]
}

test "all of 14 price cuts in a year are measured against the same week last year" {
  cuts = List.filled_by(14, k => 400 + 26 * k)
  baseline = between(-364, -357, min_readings: 4)
  found = line_up(numbered(800), cuts, days(7, 7), each(unshared), baseline)
  expect levels(found) == cuts.map(day => level([(-364, -357)], 7, F64(day - 361)))
}

test "an excluded anchor still holds its baseline" {
  // The anchor on day 40 is dropped, or else has no readings. It holds days 10 to 19.
  var readings = numbered(800)
  readings.remove_range(38, 42)
  found = line_up(readings, [39, 40, 43], days(1, 1), each(unshared), between(-30, -20))
  expect found.excluded.size == 2 and levels(found) == [level([(-23, -20)], 3, 21.0)]
}

test "an anchor loses no baseline to another at the same time" {
  found = line_up(numbered(800), [40, 40], days(1, 1), :midpoint, between(-30, -20))
  expect levels(found) == [level([(-30, -20)], 10, 14.5)]
}

test "a baseline skips windows that are further back than an Int can count" {
  first = Int.min_value()
  last = Int.max_value()
  readings = [first, -2, -1, 0, 1, 2, last].map(at => Reading { at, value: F64(at % 10) })
  found = line_up(readings, [first, -2, 1, last], days(0, 1), each(unshared), between(first, -9))
  expect found.used.last()?.baseline == level([(first, first + 2), (first + 3, -9)], 3, 1.0 / 3.0)
}
