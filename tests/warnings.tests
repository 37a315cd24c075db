// Figures that follow the rules but could mislead, with what README.md says to do about each.
import lineup { Baseline, Cycle, Reading, Span, Window, line_up }
import ./helpers { between, counts, cycle_of, daily, days, means, reasons }

// Price cuts on days 20 and 28 each lift sales by half for a week.
fn two_cuts() -> List<Reading> {
  daily(List.filled_by(50, day => if 20 <= day < 27 or 28 <= day < 35 { 150.0 } else { 100.0 }))
}

test "at the midpoint, a baseline inside the window includes an earlier event's effect" {
  baseline = between(-7, 0, :percent_change, min_readings: 4)
  found = line_up(two_cuts(), [20, 28], days(7, 7), :midpoint, baseline)
  expect found.used.map(track => track.baseline?.mean) == [100.0, 137.5]
  expect found.used.map(track => track.values[7]) == [50.0, 100.0 / 11.0]
}

test "at the midpoint, a baseline that ends before the window takes nothing from any window" {
  baseline = between(-21, -14, :percent_change, min_readings: 4)
  found = line_up(two_cuts(), [20, 28], days(7, 7), :midpoint, baseline)
  expect found.used.map(track => track.baseline?.mean) == [100.0, 100.0]
  expect found.used.map(track => track.values[7]) == [50.0, 50.0]

  // All of the second cut's baseline is now in the first one's window.
  nearer = between(-14, -7, :percent_change, min_readings: 4)
  expect reasons(line_up(two_cuts(), [20, 28], days(7, 7), :midpoint, nearer))
    == ["1: too little baseline (0 of 4 readings)"]
}

// Returns the last total of the two weeks from day 14.
fn total_of_two_weeks(readings: [Reading], step: Int) -> F64? {
  baseline = Baseline { from: -14, to: 0, min_readings: 1, measure: :difference }
  window = Window { before: 0, after: 14, step }
  found = line_up(readings, [14], window, :share, baseline, with_totals: true)
  try found.used[0].totals.last()
}

test "a total is the extra sales only when each step holds one reading" {
  by_day = daily(List.filled_by(28, day => if day < 14 { 10.0 } else { 15.0 }))
  expect total_of_two_weeks(by_day, 1) == 70.0
  expect total_of_two_weeks(by_day, 7) == 10.0

  by_week =
    List.filled_by(4, week => Reading { at: 7 * week, value: if week < 2 { 70.0 } else { 105.0 } })
  expect total_of_two_weeks(by_week, 7) == 70.0
}

test "a step that a midpoint cuts has the mean of the part that was kept, and the span shows it" {
  readings = daily(List.filled_by(412 * 24, hour => if hour % 24 < 12 { 10.0 } else { 30.0 }))
  window = Window { before: 96, after: 96, step: 24 }
  last_year = Baseline {
    from: -368 * 24,
    to: -361 * 24,
    min_readings: 1,
    measure: :percent_change,
    cycle: each(none, Cycle { length: 7 * 24, min_readings: 1 }),
  }

  found = line_up(readings, [400 * 24, 407 * 24], window, :midpoint, last_year)
  expect found.offsets.map(offset => offset.summary?.median)
    == [25.0, 0.0, 0.0, 0.0, 0.0, 0.0, 0.0, -25.0]
  expect counts(found) == List.filled(8, 2)
  expect found.used.map(track => track.span)
    == [Span { from: -96, to: 84 }, Span { from: -84, to: 96 }]
}

test "a change of clocks shifts an hourly cycle, unless the times are local" {
  // The shop is busy from 9 to 5, local time. The clocks go forward as day 7 starts.
  is_local = each(false, true)
  time_of = List.filled_by(9 * 24, hour => if is_local or hour < 7 * 24 { hour } else { hour - 1 })
  readings = List.filled_by(time_of.size, hour => {
    Reading { at: time_of[hour], value: if 9 <= hour % 24 < 17 { 100.0 } else { 10.0 } }
  })

  baseline = between(-7 * 24, -2 * 24, :percent_change, cycle: cycle_of(24))
  found = line_up(readings, [time_of[8 * 24]], days(0, 24), :share, baseline)
  var changes: List<F64?> = List.filled(24, 0.0)
  if not is_local {
    changes[9] = 900.0
    changes[17] = -90.0
  }

  expect means(found) == changes
}
