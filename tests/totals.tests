// Running totals, which add up each anchor's values from offset 0.
import lineup { Baseline, Cycle, Lineup, Offset, Overlap, Reading, Span, Summary, Window, line_up }
import ./helpers { between, counts, daily, days, means, numbered, rows }

// A month of 10 a day, with events on days 10 and 20.
fn sales() -> List<Reading> {
  var values: List<F64?> = List.filled(30, 10.0)
  for k, value in [15.0, 13.0, 11.0] { values[10 + k] = value }
  for k, value in [18.0, 9.0, 12.0] { values[20 + k] = value }
  daily(values)
}

fn totaled(
  readings: [Reading],
  anchors: [Int],
  window: Window,
  overlap: Overlap = :share,
  baseline: Baseline? = none,
) -> Lineup {
  line_up(readings, anchors, window, overlap, baseline, with_totals: true)
}

fn medians(offsets: [Offset]) -> List<F64?> { offsets.map(offset => offset.summary?.median) }

test "each anchor's values are added up from offset 0" {
  found = totaled(sales(), [10, 20], days(2, 3), :share, between(-7, -2))
  expect rows(found, :totals) == ["0: - - 5 8 9", "1: - - 8 7 9"]
}

test "totals add up the values that the result gives, by any measure or none" {
  percent = totaled(sales(), [10, 20], days(2, 3), :share, between(-7, -2, :percent_change))
  expect rows(percent, :totals) == ["0: - - 50 80 90", "1: - - 80 70 90"]
  expect rows(totaled(sales(), [10, 20], days(2, 3)), :totals)
    == ["0: - - 15 28 39", "1: - - 18 27 39"]
}

test "a longer step adds its mean" {
  found = totaled(sales(), [10], Window { before: 2, after: 4, step: 2 })
  expect rows(found, :totals) == ["0: - 14 24.5"]
}

test "a window that ends at its anchor is used, and has no totals" {
  expect rows(totaled(sales(), [10], Window { before: 2, after: 0, step: 2 }), :totals) == ["0: -"]
}

test "under the midpoint rule, each anchor adds up its own side" {
  found = totaled(sales(), [10, 14], days(4, 2), :midpoint)
  expect rows(found, :totals) == ["0: - - - - 15 28", "1: - - - - 10 20"]
}

test "with a cycle, totals add up what each step measures against its own place" {
  cycle = Cycle { length: 10, min_readings: 1 }
  baseline = Baseline { from: -14, to: 0, min_readings: 1, measure: :difference, cycle }
  expect rows(totaled(sales(), [20], days(0, 3), :share, baseline), :totals) == ["0: 3 -1 0"]
}

test "totals end at one that's too large, even if a later one would fit" {
  large = each(1e308, -1e308)
  found = totaled(daily([large, large, -large]), [0], days(0, 3))
  expect found.used[0].values == [large, large, -large]
  expect found.used[0].totals == [large, none, none]
}

test "totals end at a missing reading, which would otherwise count as zero" {
  found = totaled(daily([1.0, 0.0, none, 4.0, 8.0]), [0, 2, 3], days(1, 4))
  expect rows(found) == ["0: - 1 0 - 4", "1: 0 - 4 8 -", "2: - 4 8 - -"]
  expect rows(found, :totals) == ["0: - 1 1 - -", "1: - - - - -", "2: - 4 12 - -"]
}

test "totals end where a midpoint cuts the window" {
  found = totaled(sales(), [10, 14], days(4, 4), :midpoint)
  expect rows(found, :totals) == ["0: - - - - 15 28 - -", "1: - - - - 10 20 30 40"]
}

test "totals end at a place that can't be used" {
  cycle = Cycle { length: 3, min_readings: 1 }
  baseline = Baseline { from: -3, to: 0, min_readings: 1, measure: :ratio, cycle }
  found = totaled(daily([2.0, 0.0, 2.0, 3.0, 0.0, 4.0]), [3], days(0, 3), :share, baseline)
  expect rows(found) == ["0: 1.5 - 2"] and rows(found, :totals) == ["0: 1.5 - -"]
}

test "values before offset 0 can't make a total overflow" {
  expect rows(totaled(daily([1e308, 1e308, 1.0]), [2], days(2, 1)), :totals) == ["0: - - 1"]
}

test "there are no totals unless they're asked for" {
  found = line_up(sales(), [10], days(2, 3), :share)
  expect found.used[0].totals.is_empty() and found.totals.is_empty()
}

test "each offset counts and summarizes its totals, and has none before offset 0" {
  found = totaled(sales(), [10, 20], days(2, 3), :share, between(-7, -2))
  expect found.totals.map(offset => offset.offset) == [-2, -1, 0, 1, 2]
  expect counts(found, :totals) == [0, 0, 2, 2, 2] and counts(found) == [2, 2, 2, 2, 2]
  expect medians(found.totals) == [none, none, 6.5, 7.5, 9.0]
}

test "the median of the totals isn't the total of the medians" {
  found = totaled(sales(), [7, 10, 20], days(2, 3), :share, between(-7, -2))
  expect rows(found, :totals)[0] == "0: - - 0 0 0"
  expect medians(found.totals[2..]) == [5.0, 7.0, 9.0]
  expect medians(found.offsets[2..]) == [5.0, 0.0, 1.0]
  expect found.totals[3].summary == Summary {
    mean: 5.0,
    min: 0.0,
    lower_quartile: 3.5,
    median: 7.0,
    upper_quartile: 7.5,
    max: 8.0,
  }
}

test "an anchor whose totals have ended counts only toward the values" {
  found = totaled(daily([1.0, none, 2.0, 4.0, 8.0]), [0, 2], days(0, 3))
  expect counts(found, :totals) == [2, 1, 1] and counts(found) == [2, 1, 2]
  expect medians(found.totals) == [1.5, 6.0, 14.0]
}

test "excluded anchors have no totals" {
  found = totaled(sales(), [10, 14], days(4, 2), :drop)
  expect found.used.is_empty() and found.excluded.size == 2
  expect counts(found, :totals) == [0, 0, 0, 0, 0, 0]
  expect found.totals.all(offset => offset.summary is none)
}

test "totals that are further apart than a float can hold have a finite summary" {
  half = F64(1).ldexp(1022)  // With a power of two, the quartiles need no rounding.
  found = totaled(daily([half, half, -half, -half]), [0, 2], days(0, 2))
  expect found.totals[1].summary == Summary {
    mean: 0.0,
    min: -2.0 * half,
    lower_quartile: -half,
    median: 0.0,
    upper_quartile: half,
    max: 2.0 * half,
  }
}

test "totals include a step that a midpoint cut in two" {
  found = totaled(numbered(30), [4, 10], Window { before: 4, after: 6, step: 2 }, :midpoint)
  expect found.used.map(track => track.span) == [Span { from: -4, to: 3 }, Span { from: -3, to: 6 }]
  expect rows(found) == ["0: 0.5 2.5 4.5 6 -", "1: 7 8.5 10.5 12.5 14.5"]
  expect rows(found, :totals) == ["0: - - 4.5 10.5 -", "1: - - 10.5 23 37.5"]
  expect counts(found, :totals) == [0, 0, 2, 2, 1]
  expect means(found, :totals) == [none, none, 7.5, 16.75, 37.5]
}
