// Baselines with a cycle, which measure each step against the readings at its own place.
import lineup {
  Baseline, Cycle, Level, Measure, Overlap, Place, Reading, Shortfall, Span, Window, line_up,
}
import ./helpers { between, counts, cycle_of, daily, days, means, numbered, reasons, rows }

const week = [10.0, 20.0, 30.0, 40.0, 50.0, 100.0, 30.0]
const weekly = Cycle { length: 7, min_readings: 1 }

const three_weeks = Baseline {
  from: -28,
  to: -7,
  min_readings: 1,
  measure: :percent_change,
  cycle: weekly,
}

// Ten weeks, of which the fifth sold half as much again.
fn sales() -> List<Reading> {
  daily(List.filled_by(70, day => week[day % 7] * if 28 <= day < 35 { 1.5 } else { 1.0 }))
}

fn place(count: Size, mean: F64?) -> Place { Place { count, mean } }

test "each day is measured against the same weekday" {
  found = line_up(sales(), [28], days(7, 7), :share, three_weeks)
  expect rows(found) == ["0: 0 0 0 0 0 0 0 50 50 50 50 50 50 50"]
  expect found.used[0].baseline == Level {
    spans: [Span { from: -28, to: -7 }],
    count: 21,
    mean: 40.0,
    places: List.filled_by(14, k => place(3, week[k % 7])),
  }
}

test "without a cycle, each day is measured against the one mean, and there are no places" {
  found = line_up(sales(), [28], days(7, 7), :share, Baseline { ..three_weeks, cycle: none })
  expect means(found)[7] == -62.5
  expect found.used[0].baseline is some(level) and level.places.is_empty()
}

test "a place with too few readings gives no value, and the anchor's others stand" {
  var readings = sales()
  for day in [1, 8] { readings[day].value = none }
  expect rows(line_up(readings, [28], days(7, 7), :share, three_weeks))
    == ["0: 0 0 0 0 0 0 0 50 50 50 50 50 50 50"]

  stricter = Baseline { ..three_weeks, cycle: Cycle { length: 7, min_readings: 2 } }
  found = line_up(readings, [28], days(7, 7), :share, stricter)
  expect rows(found) == ["0: 0 - 0 0 0 0 0 50 - 50 50 50 50 50"]
  k = each(1, 8)
  expect found.offsets[k].count == 0 and found.offsets[k].summary is none
  expect found.used[0].baseline is some(level) and level.places[k] == place(1, 20.0)
}

test "only a difference can be taken on a day when the shop is shut" {
  var readings = sales()
  for day in 6..70 by 7 { readings[day].value = 0.0 }
  (measure, expected) = each(
    (Measure.percent_change, "0: 0 0 0 0 0 0 - 50 50 50 50 50 50 -"),
    (Measure.ratio, "0: 1 1 1 1 1 1 - 1.5 1.5 1.5 1.5 1.5 1.5 -"),
    (Measure.difference, "0: 0 0 0 0 0 0 0 5 10 15 20 25 50 0"),
  )

  found = line_up(readings, [28], days(7, 7), :share, Baseline { ..three_weeks, measure })
  expect rows(found) == [expected]
  expect found.used[0].baseline is some(level) and level.places[each(6, 13)] == place(3, 0.0)
}

test "places are counted from each anchor, whatever its weekday" {
  found = line_up(sales(), [28, 31], days(0, 4), :share, Baseline { ..three_weeks, from: -21 })
  expect rows(found) == ["0: 50 50 50 50", "1: 50 50 50 50"] and counts(found) == [2, 2, 2, 2]
  expect found.used.map(track => track.baseline?.places else []) == [
    [10.0, 20.0, 30.0, 40.0].map(mean => place(2, mean)),
    [40.0, 50.0, 100.0, 30.0].map(mean => place(2, mean)),
  ]
}

test "an anchor with no reading at a usable place is excluded, unless an earlier reason applies" {
  short = Baseline { ..three_weeks, from: -5, to: 0 }
  expect reasons(line_up(sales(), [28, 70], days(0, 2), :share, short))
    == ["0: no matching baseline", "1: no readings in its window"]
  found = line_up(sales(), [28], days(0, 2), :share, Baseline { ..short, min_readings: 6 })
  expect found.excluded[0].reason == :too_little_baseline(Shortfall { found: 5, needed: 6 })
}

test "a usable place is no match if the window has no reading there" {
  readings = daily([1.0, none, none, 4.0])
  expect reasons(line_up(readings, [2], days(0, 2), :share, between(-2, 0, cycle: cycle_of(2))))
    == ["0: no matching baseline"]
}

test "a very long cycle is answered at once" {
  baseline = between(-28, -7, cycle: cycle_of(700_000_000_000_000_000))
  found = line_up(sales(), [28], days(7, 7), :share, baseline)
  expect reasons(found) == ["0: no matching baseline"]
}

test "a cycle that isn't whole steps, or needs no readings, is refused" {
  (step, length, min_readings) = each((1, 0, 1), (1, -7, 1), (1, 7, 0), (2, 3, 1))
  baseline = Baseline { ..three_weeks, cycle: Cycle { length, min_readings } }
  expect line_up(
    sales(),
    [28],
    Window { before: 2, after: 4, step },
    :share,
    baseline,
  ) fails :invalid_cycle
}

test "a cycle is checked right after the baseline" {
  readings = daily([F64.nan()])
  bad_cycle = between(-1, 0, cycle: cycle_of(0))
  bad_window = Window { before: 0, after: 1, step: 0 }
  bad_baseline = Baseline { ..bad_cycle, from: 0 }
  expect line_up(readings, [0], bad_window, :share, bad_cycle) fails :invalid_window
  expect line_up(readings, [0], days(0, 1), :share, bad_baseline) fails :invalid_baseline
  expect line_up(readings, [0], days(0, 1), :share, bad_cycle, 0) fails :invalid_cycle
}

test "a place has only the readings that the overlap rule leaves to its baseline" {
  overlap = each(Overlap.midpoint, Overlap.drop)
  baseline = between(-25, -15, cycle: cycle_of(7))
  found = line_up(numbered(70), [20, 40], days(2, 2), overlap, baseline)
  expect rows(found) == ["0: 14 - - 21", "1: 17.5 - - -"]
  expect found.used[1].baseline == Level {
    spans: [Span { from: -25, to: -22 }, Span { from: -18, to: -15 }],
    count: 6,
    mean: 19.5,
    places: [place(2, 20.5), place(0, none), place(0, none), place(0, none)],
  }

  expect counts(found) == [2, 0, 0, 1] and found.offsets[0].summary?.median == 15.75
}

test "each reading at a place weighs the same, however the steps divide them" {
  window = Window { before: 2, after: 4, step: 2 }
  found = line_up(numbered(70), [11], window, :share, between(-11, -2, cycle: cycle_of(4)))
  expect found.used[0].baseline?.places == [place(4, 3.5), place(5, 4.4), place(4, 3.5)]
  expect means(found) == [6.0, 11.5 - 4.4, 10.0]
}

test "a step with no reading still shows what was expected there" {
  baseline = between(-2, 0, cycle: cycle_of(2))
  found = line_up(daily([1.0, 2.0, none, 5.0]), [2], days(0, 2), :share, baseline)
  expect rows(found) == ["0: - 3"]
  expect found.used[0].baseline?.places == [place(1, 1.0), place(1, 2.0)]
}

test "a whole baseline that isn't positive excludes no anchor" {
  baseline = between(-2, 0, each(Measure.ratio, Measure.percent_change), cycle: cycle_of(2))
  found = line_up(daily([-9.0, 1.0, 3.0, 2.0]), [2], days(0, 2), :share, baseline)
  expect counts(found) == [0, 1] and found.used[0].baseline?.mean == -4.0
  expect reasons(line_up(daily([-9.0, 0.0, 3.0, 2.0]), [2], days(0, 2), :share, baseline))
    == ["0: no matching baseline"]
}

test "only a value that's measured can overflow" {
  readings = daily([1.0, 1e-300, 1.0, 1e300, 2.0])
  baseline = between(-3, 0, :ratio, cycle: cycle_of(2))
  expect line_up(readings, [3], days(0, 2), :share, baseline).excluded[0].reason == :overflow
  stricter = Baseline { ..baseline, cycle: Cycle { length: 2, min_readings: 2 } }
  expect rows(line_up(readings, [3], days(0, 2), :share, stricter)) == ["0: - 2"]
}

test "a step that a midpoint cut off still shows its place" {
  baseline = between(-6, 0, cycle: cycle_of(3))
  found = line_up(numbered(30), [10, 14], days(3, 3), :midpoint, baseline)
  expect rows(found) == ["0: 1.5 1.5 1.5 4.5 4.5 -", "1: - 0 0 - 3 3"]
  expect found.used[0].baseline is some(first) and first.places[5] == place(2, 7.5)
  expect found.used[1].baseline is some(second) and second.places[each(0, 3)] == place(0, none)
}

// With one reading, 15 places are kept in a list, and 16 in a map.
test "one reading among many places is found at its own place alone" {
  after = each(15, 16)
  readings = [(3, 4.0), (23, 10.0), (24, 7.0)].map(((at, value)) => Reading { at, value })
  baseline = between(-20, 0, :ratio, cycle: cycle_of(20))
  found = line_up(readings, [20], days(0, after), :share, baseline)
  expect found.used[0].values == List<F64?>.filled_by(after, k => if k == 3 { 2.5 } else { none })
  expect found.used[0].baseline?.places
    == List.filled_by(after, k => if k == 3 { place(1, 4.0) } else { place(0, none) })
}
