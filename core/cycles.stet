// Sorts a baseline's readings by their places in a cycle, such as the days of a week.
import ./series { Sample }
import ./spans { Span, Window }
import ./statistics

part proofs/places

// A pattern that repeats after `length`, in the unit of the times. Steps that are a whole number of
// cycles apart have the same place, and a place needs `min_readings` before it can be used.
pub data Cycle { length: Int, min_readings: Int }

// The number of a baseline's readings at one place, and their mean. It's none if there aren't any.
pub data Place { count: Size, mean: F64? }

// A place, and whether its mean counts as zero beside its own readings.
pub data Tally { place: Place, is_zero: Bool }

// What a baseline has at the place of each of a window's steps. Places are numbered from the
// window's first step.
pub type Tallies { steps_per_cycle: Int, by_place: ByPlace } where steps_per_cycle > 0

type ByPlace =
  | listed(List<Tally>)     // Every place that the window reaches.
  | keyed(Map<Int, Tally>)  // Just the places that have readings.

// A list is several times as fast as a map, but takes time for places that have no readings.
const max_listed_per_reading = 8

pub spec fn Tallies.reaches(self, step: Int) -> Bool {
  step >= 0 and if @by_place is :listed(tallies) { step % @steps_per_cycle < tallies.size }
}

pub fn Tallies.at(self, step: Int) -> Tally {
  proved require @reaches(step)

  place = step % @steps_per_cycle
  match @by_place {
    :listed(tallies) => tallies[place]
    :keyed(tallies) => tallies.get(place) else tally_of([])
  }
}

pub fn Cycle.is_valid_for(self, window: Window) -> Bool {
  // The claims on `line_up` use this, so it mustn't quietly start to refuse a fair cycle.
  claim result
    == (window.step >= 1
      and @length >= window.step
      and @length % window.step == 0
      and @min_readings > 0)

  window.step > 0 and @length > 0 and @length % window.step == 0 and @min_readings >= 1
}

// Whether the step that an offset is in starts a whole number of cycles from the window's step `k`.
spec fn matches(cycle: Cycle, window: Window, k: Int, offset: Int) -> Bool {
  cycle.is_valid_for(window)
    and (k * window.step - window.before - offset.floor_div(window.step) * window.step)
        % cycle.length
      == 0
}

// The values of the samples that have the place of the window's step `k`.
pub spec fn values_for(cycle: Cycle, window: Window, k: Int, samples: [Sample], at: Int) -> [F64] {
  samples.filter(sample => matches(cycle, window, k, sample.at - at)).map(sample => sample.value)
}

pub spec fn describes(place: Place, values: [F64]) -> Bool {
  place.count == values.size and identical(place.mean, statistics.mean(values))
}

pub spec fn sums_up(tally: Tally, values: [F64]) -> Bool {
  describes(tally.place, values)
    and tally.is_zero == (tally.place.mean is some(mean) and statistics.is_dwarfed(mean, values))
}

// Sorts the samples in a baseline's pieces by their places. `reading_count` is the number of those
// samples, and the time that this takes goes by it, however many steps the window or the cycle has.
pub fn tallies_for(
  cycle: Cycle,
  window: Window,
  samples: [Sample],
  at: Int,
  pieces: [Span],
  reading_count: Size,
) -> Tallies {
  require window.is_valid() and cycle.is_valid_for(window)
  proved require series.is_in_order(samples) and spans.are_separate(pieces)
  proved require every piece in pieces { piece.to <= 0 }
  spec earlier = samples.filter(sample => spans.cover(pieces, sample.at - at))
  claim every k in 0..window.step_count() {
    result.reaches(k) and sums_up(result.at(k), values_for(cycle, window, k, earlier, at))
  }

  steps_per_cycle = cycle.length / window.step
  place_count = min(steps_per_cycle, window.step_count())
  by_place: ByPlace = if place_count / max_listed_per_reading <= reading_count {
    :listed(list_tallies(samples, at, pieces, window, steps_per_cycle))
  } else {
    :keyed(key_tallies(samples, at, pieces, window, steps_per_cycle))
  }

  prove every k in 0..window.step_count() {
    identical(
      values_at(k % steps_per_cycle, earlier, at, window, steps_per_cycle),
      values_for(cycle, window, k, earlier, at),
    )
  } by {
    groups_match(cycle, window, earlier, at, k)
  }

  Tallies { steps_per_cycle, by_place }
}

fn key_tallies(
  samples: [Sample],
  at: Int,
  pieces: [Span],
  window: Window,
  steps_per_cycle: Int,
) -> Map<Int, Tally> {
  proved require window.is_valid() and steps_per_cycle > 0
  proved require series.is_in_order(samples) and spans.are_separate(pieces)
  proved require every piece in pieces { piece.to <= 0 }
  spec covered = samples.filter(sample => spans.cover(pieces, sample.at - at))
  claim every place: Int {
    values = values_at(place, covered, at, window, steps_per_cycle)
    if result.get(place) is some(tally) { sums_up(tally, values) } else { values.is_empty() }
  }

  var groups = Map<Int, List<F64>>()
  for done, piece in pieces {
    spec before = samples.filter(sample => spans.cover(pieces[..done], sample.at - at))

    invariant are_groups(groups, before, at, window, steps_per_cycle)

    proof series.next_piece_follows(samples, at, pieces, done)
    in_piece = series.around(samples, at, piece)
    for k, sample in in_piece {
      invariant are_groups(groups, before + in_piece[..k], at, window, steps_per_cycle)

      place = place_at(sample.at - at, window, steps_per_cycle)
      groups.get_or_insert(place, []).push(sample.value)
    }
  }

  prove are_groups(groups, covered, at, window, steps_per_cycle)
  Map.of(groups.keys(), place => (place, tally_of(groups[place])))
}

fn place_at(offset: Int, window: Window, steps_per_cycle: Int) -> Int {
  proved require window.is_valid() and steps_per_cycle > 0 and offset < 0
  claim result == place_of(offset, window, steps_per_cycle)

  (offset.floor_div(window.step) + spans.anchor_step(window)).floor_mod(steps_per_cycle)
}

fn list_tallies(
  samples: [Sample],
  at: Int,
  pieces: [Span],
  window: Window,
  steps_per_cycle: Int,
) -> List<Tally> {
  proved require window.is_valid() and steps_per_cycle > 0
  proved require series.is_in_order(samples) and spans.are_separate(pieces)
  proved require every piece in pieces { piece.to <= 0 }
  spec earlier = samples.filter(sample => spans.cover(pieces, sample.at - at))
  claim result.size == min(steps_per_cycle, window.step_count())
  claim every place, tally in result {
    sums_up(tally, values_at(place, earlier, at, window, steps_per_cycle))
  }

  // Only the places that the window reaches get a group, so a long cycle costs no more than a short
  // one.
  var groups = List.filled(min(steps_per_cycle, window.step_count()), List<F64>())
  spec size = groups.size
  for done, piece in pieces {
    invariant groups.size == size
    invariant every place, group in groups {
      identical(
        group,
        values_at(
          place,
          samples.filter(sample => spans.cover(pieces[..done], sample.at - at)),
          at,
          window,
          steps_per_cycle,
        ),
      )
    }

    proof series.next_piece_follows(samples, at, pieces, done)
    add_by_place(edit groups, series.around(samples, at, piece), at, window, steps_per_cycle)
  }

  groups.map(values => tally_of(values))
}

fn tally_of(values: [F64]) -> Tally {
  claim sums_up(result, values)

  mean = statistics.mean(values)
  Tally {
    place: Place { count: values.size, mean },
    is_zero: mean is some(number) and statistics.counts_as_zero(number, values),
  }
}

// Adds each sample's value to the group for its place, if there is one.
fn add_by_place(
  edit groups: [List<F64>],
  samples: [Sample],
  at: Int,
  window: Window,
  steps_per_cycle: Int,
) {
  proved require window.is_valid() and steps_per_cycle > 0 and series.is_in_order(samples)
  proved require every sample in samples { Int.min_value() <= sample.at - at < 0 }
  claim groups.size == (old groups).size
  claim every place, group in groups {
    identical(group, (old groups)[place] + values_at(place, samples, at, window, steps_per_cycle))
  }

  // These describe the latest sample's step.
  var step_end = Int.min_value(), place = 0
  for k, sample in samples {
    invariant k == 0
      or (step_end <= 0
        and step_end == ((samples[k - 1].at - at).floor_div(window.step) + 1) * window.step
        and place == place_of(samples[k - 1].at - at, window, steps_per_cycle))
    invariant every other, group in groups {
      identical(
        group,
        (old groups)[other] + values_at(other, samples[..k], at, window, steps_per_cycle),
      )
    }

    offset = sample.at - at
    if k == 0 or offset >= step_end + window.step {
      step_end = (offset.floor_div(window.step) + 1) * window.step
      place = place_at(offset, window, steps_per_cycle)
    } else if offset >= step_end {
      // Dividing for the very next step too would make long shared baselines twice as slow.
      step_end += window.step
      place = if place + 1 == steps_per_cycle { 0 } else { place + 1 }
    }

    prove step_end == (offset.floor_div(window.step) + 1) * window.step
    prove place == place_of(offset, window, steps_per_cycle)
    if place < groups.size { groups[place].push(sample.value) }
  }
}
