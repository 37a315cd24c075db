// Sorts a baseline's readings by their places in a cycle, such as the days of a week.
import ./series { Sample }
import ./spans { Span, Window }
import ./statistics

// A pattern that repeats after `length`, in the unit of the times. Steps that are a whole number of
// cycles apart have the same place, and a place needs `min_readings` before it can be used.
pub data Cycle { length: Int, min_readings: Int }

// The number of a baseline's readings at one place, and their mean. It's none if there aren't any.
pub data Place { count: Size, mean: F64? }

pub fn Cycle.is_valid_for(self, window: Window) -> Bool {
  window.step > 0 and @length > 0 and @length % window.step == 0 and @min_readings >= 1
}

// Returns the place of each of the window's steps, from the samples in a baseline's pieces.
pub fn places_for(
  cycle: Cycle,
  window: Window,
  samples: [Sample],
  anchor: Int,
  pieces: [Span],
) -> List<Place> {
  require window.is_valid() and cycle.is_valid_for(window)
  proved require series.is_in_order(samples) and spans.are_separate(pieces)

  // Places are numbered from the window's first step. Only those that the window reaches get a
  // group, so a long cycle costs no more than a short one.
  steps_per_cycle = cycle.length / window.step
  var groups = List.filled(min(steps_per_cycle, window.step_count()), List<F64>())
  for piece in pieces {
    add_by_place(
      edit groups,
      series.around(samples, anchor, piece),
      anchor,
      window,
      steps_per_cycle,
    )
  }

  places = groups.map(values => Place { count: values.size, mean: statistics.mean(values) })
  List.filled_by(window.step_count(), k => places[k % steps_per_cycle])
}

// Adds each sample's value to the group for its place, if there is one.
fn add_by_place(
  edit groups: [List<F64>],
  samples: [Sample],
  anchor: Int,
  window: Window,
  steps_per_cycle: Int,
) {
  var step_end = Int.min_value(), place = 0
  for k, sample in samples {
    offset = sample.at - anchor
    if k == 0 or offset >= step_end + window.step {
      index = offset.floor_div(window.step)
      step_end = (index + 1) * window.step
      place = (index + window.before / window.step).floor_mod(steps_per_cycle)
    } else if offset >= step_end {
      // Dividing for the very next step too would make long shared baselines twice as slow.
      step_end += window.step
      place = if place + 1 == steps_per_cycle { 0 } else { place + 1 }
    }

    if place < groups.size { groups[place].push(sample.value) }
  }
}
