import lineup {
  Baseline, Level, Measure, Overlap, Reading, Shortfall, Span, Summary, Window, line_up,
}
import ./helpers { between, daily, days, means, numbered, reasons, rows }

test "each window is measured against its own baseline" {
  readings = daily([9.0, 11.0, 15.0, 200.0, 200.0, 150.0])
  (measure, expected) = each(
    (Measure.difference, "0: 1 5, 1: 0 -50"),
    (Measure.ratio, "0: 1.1 1.5, 1: 1 0.75"),
    (Measure.percent_change, "0: 10 50, 1: 0 -25"),
  )

  found = line_up(readings, [2, 5], days(1, 1), :share, between(-2, 0, measure, min_readings: 2))
  expect rows(found).join(", ") == expected
}

test "a baseline may end before the window starts" {
  baseline = Baseline { from: -8, to: -5, min_readings: 3, measure: :difference }
  found = line_up(numbered(20), [10], days(1, 1), :share, baseline)
  expect found.used[0].baseline == Level { spans: [Span { from: -8, to: -5 }], count: 3, mean: 3.0 }
  expect means(found) == [6.0, 7.0]
}

test "a baseline reaches as far back as it's asked to, and reports every reading there" {
  baseline = between(-3001, 0, min_readings: 2)
  found = line_up(numbered(5000), [4000], days(0, 1), each(Overlap.all), baseline)
  expect found.used[0].baseline
    == Level { spans: [Span { from: -3001, to: 0 }], count: 3001, mean: 2499.0 }
  expect means(found) == [1501.0]
}

test "a long baseline passes a distant window only if windows are shared" {
  overlap = each(Overlap.all)
  baseline = between(-4000, 0, min_readings: 2)
  found = line_up(numbered(5000), [1000, 4000], days(1, 1), overlap, baseline)
  expect found.used[1].baseline
    == if overlap is :share {
      Level { spans: [Span { from: -4000, to: 0 }], count: 4000, mean: 1999.5 }
    } else {
      Level { spans: [Span { from: -2999, to: 0 }], count: 2999, mean: 2500.0 }
    }
}

test "a baseline may start at the furthest offset that an Int can hold" {
  first = Int.min_value()
  readings = [Reading { at: first, value: 2.0 }, Reading { at: 0, value: 5.0 }]
  baseline = Baseline { from: first, to: 0, min_readings: 1, measure: :difference }
  expect rows(line_up(readings, [0], days(0, 1), each(Overlap.all), baseline)) == ["0: 3"]
}

test "a missing reading neither lowers a baseline nor counts toward it" {
  readings = daily([10.0, none, 20.0, 18.0, none])
  expect rows(line_up(readings, [3], days(0, 2), :share, between(-3, 0, min_readings: 2)))
    == ["0: 3 -"]
  found = line_up(readings, [3], days(0, 2), :share, between(-3, 0, min_readings: 3))
  expect found.excluded[0].reason == :too_little_baseline(Shortfall { found: 2, needed: 3 })
}

test "a baseline that reaches its own window stops at the previous one, unless windows are shared" {
  overlap = each(Overlap.all)
  found = line_up(numbered(20), [4, 10], days(2, 2), overlap, between(-8, 0))
  expect found.used[1].baseline?.spans
    == [Span { from: if overlap is :share { -8 } else { -4 }, to: 0 }]
}

test "a midpoint can leave too little baseline, and the excluded anchor still cuts its neighbor" {
  found = line_up(numbered(20), [5, 9], days(3, 3), :midpoint, between(-3, 0, min_readings: 3))
  expect rows(found) == ["0: -1 0 1 2 3 -"]
  expect reasons(found) == ["1: too little baseline (2 of 3 readings)"]
}

test "only a difference can be taken from a baseline that isn't positive" {
  level = each(0.0, -2.0)
  readings = daily([level, 1.0])
  expect means(line_up(readings, [1], days(0, 1), :share, between(-1, 0))) == [1.0 - level]

  divided = between(-1, 0, each(Measure.ratio, Measure.percent_change))
  expect reasons(line_up(readings, [1], days(0, 1), :share, divided))
    == ["0: its baseline of {level} isn't above zero"]
}

test "an anchor whose measured value overflows is listed" {
  (level, value, measure) = each(
    (1e-300, 1e300, Measure.ratio),
    (1.0, 1e307, Measure.percent_change),
    (1e308, -1e308, Measure.difference),
  )

  found = line_up(daily([level, value]), [1], days(0, 1), :share, between(-1, 0, measure))
  expect reasons(found) == ["0: a value is too large to measure against its baseline"]
}

test "a percent change that fits an F64 isn't an overflow, however large the readings" {
  (level, value, change) =
    each((1e307, 4e307, 300.0), (4e307, 1e307, -75.0), (1e308, -1e308, -200.0))
  found = line_up(daily([level, value]), [1], days(0, 1), :share, between(-1, 0, :percent_change))
  expect reasons(found).is_empty() and means(found) == [change]
}

test "no result is infinite or NaN, however large or small the readings" {
  ends = [F64.min_value(), -1e308, 0.0, 5e-324, 1e308, F64.max_value()]
  (a, b, c) = (each(ends), each(ends), each(ends))
  baseline = between(-2, 0, each(Measure.all))
  window = Window { before: 2, after: 2, step: 2 }
  found = line_up(daily([a, b, c, a, b, c]), [2, 3, 4], window, :share, each(none, baseline))
  for track in found.used {
    expect track.values.all(value => value is some(number) and number.is_finite())
    if track.baseline is some(level) { expect level.mean.is_finite() }
  }

  for summary in found.offsets.filter_map(offset => offset.summary) {
    Summary { mean, min: low, lower_quartile, median, upper_quartile, max: high } = summary
    expect [mean, low, lower_quartile, median, upper_quartile, high].all(x => x.is_finite())
  }
}

test "a baseline that's empty, passes the anchor or needs no readings is refused" {
  (from, to, min_readings) = each((-3, -3, 1), (-1, -3, 1), (-3, 1, 1), (-3, 0, 0))
  baseline = Baseline { from, to, min_readings, measure: :difference }
  expect line_up([], [], days(1, 1), :share, baseline) fails :invalid_baseline
}

test "readings at one time all count, toward a mean and toward min_readings" {
  given: List<(Int, F64?)> = [(0, 2.0), (0, 2.0), (0, 11.0), (1, 10.0), (1, none), (1, 20.0)]
  readings = given.map(((at, value)) => Reading { at, value })
  found = line_up(readings, [1], days(0, 1), :share, between(-1, 0, min_readings: 3))
  expect found.used[0].baseline == Level { spans: [Span { from: -1, to: 0 }], count: 3, mean: 5.0 }
  expect rows(found) == ["0: 10"]
  expect reasons(line_up(readings, [1], days(0, 1), :share, between(-1, 0, min_readings: 4)))
    == ["0: too little baseline (3 of 4 readings)"]
}
