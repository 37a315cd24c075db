// Each sample's value is its time.
fn numbered(count: Size) -> List<Sample> {
  List.filled_by(count, at => Sample { at, value: F64(at) })
}

fn every_nth(length: Int) -> Cycle { Cycle { length, min_readings: 1 } }

fn places_of(
  cycle: Cycle,
  window: Window,
  samples: [Sample],
  at: Int,
  pieces: [Span],
) -> List<Place> {
  count = series.values_in(samples, at, pieces).size
  profile_for(cycle, window, samples, at, pieces, count).places()
}

test "a cycle is a whole number of steps, and a place needs a reading" {
  window = Window { before: 2, after: 4, step: 2 }
  expect every_nth(each(2, 4, Int.max_value() - 1)).is_valid_for(window)
  expect not every_nth(each(0, -2, 1, 3, Int.min_value())).is_valid_for(window)
  expect not Cycle { length: 2, min_readings: each(0, -1) }.is_valid_for(window)
}

test "steps that are a cycle apart have the same place, and a piece may end inside a step" {
  window = Window { before: 2, after: 4, step: 2 }
  outer = Place { count: 4, mean: 3.5 }
  expect places_of(every_nth(4), window, numbered(20), 11, [Span { from: -11, to: -2 }])
    == [outer, Place { count: 5, mean: 4.4 }, outer]
}

test "a place has its readings from every piece, and no mean if there are none" {
  window = Window { before: 2, after: 0, step: 1 }
  pieces = [Span { from: -25, to: -22 }, Span { from: -18, to: -15 }]
  expect places_of(every_nth(7), window, numbered(50), 40, pieces)
    == [Place { count: 2, mean: 20.5 }, Place { count: 0, mean: none }]
}

test "a cycle may be as long as an Int can count" {
  first = Int.min_value()
  samples = [first, first + 1, first + 2, -1].map(at => Sample { at, value: F64(at % 10) })
  window = Window { before: 1, after: 1, step: 1 }
  expect places_of(every_nth(Int.max_value()), window, samples, 0, [Span { from: first, to: 0 }])
    == [Place { count: 2, mean: -4.5 }, Place { count: 1, mean: -7.0 }]
}
