// Sorts a baseline's readings by their places in a cycle, such as the days of a week.
import ./series { Sample }
import ./spans { Span, Window }
import ./sparse { SparseList }
import ./statistics

part proofs/places

// A pattern that repeats after `length`, in the unit of the times. Steps that are a whole number of
// cycles apart have the same place, and a place needs `min_readings` before it can be used.
pub data Cycle { length: Int, min_readings: Int }

// The number of a baseline's readings at one place, and their mean. It's none if there aren't any.
pub data Place { count: Size, mean: F64? }

// What a step is measured against: its place, and whether the mean there counts as zero.
pub data Yardstick { place: Place, is_zero: Bool }

// A baseline's pattern over a cycle, which gives a yardstick for each of the window's steps.
pub type Profile { numbering: Numbering, yardsticks: SparseList<Yardstick> }

// Numbers the places around the anchor at `at`, starting from its window's first step.
data Numbering { at: Int, window: Window, steps_per_cycle: Int }
  where window.is_valid() and steps_per_cycle > 0

pub fn Cycle.is_valid_for(self, window: Window) -> Bool {
  // The claims on `line_up` use this, so it mustn't quietly start to refuse a fair cycle.
  claim result
    == (window.step >= 1
      and @length >= window.step
      and @length % window.step == 0
      and @min_readings > 0)

  window.step > 0 and @length > 0 and @length % window.step == 0 and @min_readings >= 1
}

// Sorts the samples in a baseline's pieces by their places. `reading_count` is the number of those
// samples, and the time that this takes goes by it, however many steps the window or the cycle has.
pub fn profile_for(
  cycle: Cycle,
  window: Window,
  samples: [Sample],
  at: Int,
  pieces: [Span],
  reading_count: Size,
) -> Profile {
  require window.is_valid() and cycle.is_valid_for(window)
  proved require series.is_in_order(samples) and spans.are_separate(pieces)
  proved require every piece in pieces { piece.to <= 0 }
  spec earlier = samples.filter(sample => spans.cover(pieces, sample.at - at))
  claim result.is_for(window)
  claim every k in 0..window.step_count() {
    sums_up(result.yardstick(k), values_for(cycle, window, k, earlier, at))
  }

  numbering = Numbering { at, window, steps_per_cycle: cycle.length / window.step }
  var groups = SparseList.new(List<F64>(), numbering.place_count(), reading_count)
  for done, piece in pieces {
    invariant numbering.are_groups(
      groups,
      samples.filter(sample => spans.cover(pieces[..done], sample.at - at)),
    )

    proof series.next_piece_follows(samples, at, pieces, done)
    numbering.add_by_place(edit groups, series.around(samples, at, piece))
  }

  proof groups_follow_rule(numbering, cycle, groups, earlier)
  Profile { numbering, yardsticks: groups.map(values => yardstick_of(values)) }
}

pub fn Profile.yardstick(self, k: Int) -> Yardstick {
  @yardsticks.get(k % @numbering.steps_per_cycle)
}

// Returns the place of each of the window's steps.
pub fn Profile.places(self) -> List<Place> {
  List.filled_by(@numbering.window.step_count(), k => @yardstick(k).place)
}

fn yardstick_of(values: [F64]) -> Yardstick {
  claim sums_up(result, values)

  mean = statistics.mean(values)
  Yardstick {
    place: Place { count: values.size, mean },
    is_zero: mean is some(number) and statistics.counts_as_zero(number, values),
  }
}

// Only the places that the window reaches are counted, so a long cycle costs no more than a short
// one.
fn Numbering.place_count(self) -> Int { min(@steps_per_cycle, @window.step_count()) }

// Adds each sample's value to the group for its place, if the window reaches that place.
fn Numbering.add_by_place(self, edit groups: SparseList<List<F64>>, samples: [Sample]) {
  proved require series.is_in_order(samples)
  proved require every sample in samples { Int.min_value() <= sample.at - @at < 0 }
  claim @have_gained(groups, old groups, samples)

  step = @window.step
  anchor_step = spans.anchor_step(@window)
  place_count = @place_count()

  // These describe the latest sample's step.
  var step_end = Int.min_value(), place = 0
  for k, sample in samples {
    invariant k == 0 or @is_step_of(samples[k - 1].at - @at, step_end, place)
    invariant @have_gained(groups, old groups, samples[..k])

    offset = sample.at - @at
    if k == 0 or offset >= step_end + step {
      steps_from_anchor = offset.floor_div(step)
      step_end = (steps_from_anchor + 1) * step
      place = (anchor_step + steps_from_anchor).floor_mod(@steps_per_cycle)
    } else if offset >= step_end {
      // Dividing for the very next step too would make long shared baselines twice as slow.
      step_end += step
      place = if place + 1 == @steps_per_cycle { 0 } else { place + 1 }
    }

    prove step_end == (offset.floor_div(step) + 1) * step
    prove place == @place_of(offset)
    if place < place_count { groups.change(place).push(sample.value) }
  }
}

// Whether the step that an offset is in starts a whole number of cycles from the window's step `k`.
spec fn matches(cycle: Cycle, window: Window, k: Int, offset: Int) -> Bool {
  cycle.is_valid_for(window)
    and (k * window.step - window.before - offset.floor_div(window.step) * window.step)
        % cycle.length
      == 0
}

pub spec fn Profile.is_for(self, window: Window) -> Bool { @numbering.window == window }

// The values of the samples that have the place of the window's step `k`.
pub spec fn values_for(cycle: Cycle, window: Window, k: Int, samples: [Sample], at: Int) -> [F64] {
  samples.filter(sample => matches(cycle, window, k, sample.at - at)).map(sample => sample.value)
}

pub spec fn describes(place: Place, values: [F64]) -> Bool {
  place.count == values.size and identical(place.mean, statistics.mean(values))
}

pub spec fn sums_up(yardstick: Yardstick, values: [F64]) -> Bool {
  describes(yardstick.place, values)
    and yardstick.is_zero
      == (yardstick.place.mean is some(mean) and statistics.is_dwarfed(mean, values))
}
