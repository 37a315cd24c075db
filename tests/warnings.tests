// Figures that follow the rules but could mislead, with what README.md says to do about each.
import lineup { Baseline, Cycle, Reading, Span, Window, line_up }
import ./helpers { counts, daily, days, reasons }

// Price cuts on days 20 and 28 each lift sales by half for a week.
fn two_cuts() -> List<Reading> {
  daily(List.filled_by(50, day => if 20 <= day < 27 or 28 <= day < 35 { 150.0 } else { 100.0 }))
}

fn percent_from(from: Int, to: Int) -> Baseline {
  Baseline { from, to, min_readings: 4, measure: :percent_change }
}

test "at the midpoint, a baseline inside the window includes an earlier event's effect" {
  found = line_up(two_cuts(), [20, 28], days(7, 7), :midpoint, percent_from(-7, 0))
  expect found.used.map(track => track.baseline?.mean) == [100.0, 137.5]
  expect found.used.map(track => track.values[7]) == [50.0, 100.0 / 11.0]
}

test "at the midpoint, a baseline that ends before the window takes nothing from any window" {
  found = line_up(two_cuts(), [20, 28], days(7, 7), :midpoint, percent_from(-21, -14))
  expect found.used.map(track => track.baseline?.mean) == [100.0, 100.0]
  expect found.used.map(track => track.values[7]) == [50.0, 50.0]

  // All of the second cut's baseline is now in the first one's window.
  expect reasons(line_up(two_cuts(), [20, 28], days(7, 7), :midpoint, percent_from(-14, -7)))
    == ["1: too little baseline (0 of 4 readings)"]
}
