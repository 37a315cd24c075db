// Measures a window against the level of its anchor's earlier readings.
import ./cycles { Cycle, Place, Profile, Yardstick }
import ./reasons { Reason, Shortfall }
import ./series { Sample }
import ./spans { Span }
import ./statistics
import ./steps { StepValue }

// The baseline is the mean of the readings at offsets from `from` up to `to`, which is left out. It
// may lie inside the window or before it. An anchor with fewer than `min_readings` is excluded.
// With a cycle, each step is measured against just the readings at its own place.
pub data Baseline { from: Int, to: Int, min_readings: Int, measure: Measure, cycle: Cycle? = none }

pub type Measure =
  | difference      // value - baseline
  | ratio           // value / baseline
  | percent_change  // 100 * (value - baseline) / baseline

// What one anchor's baseline came to: the offsets that it could use, the number of readings there,
// and their mean. The spans come earliest first. None is empty, and no two touch. With a cycle,
// `places` has one for each of the window's offsets, and without one it's empty.
pub data Level { spans: List<Span>, count: Size, mean: F64, places: List<Place> = [] }

pub fn Baseline.is_valid(self) -> Bool {
  // The claims on `line_up` use this, so it mustn't quietly start to refuse a fair baseline.
  claim result == (@to - @from >= 1 and @to <= 0 and @min_readings > 0)

  @from < @to <= 0 and @min_readings >= 1
}

// Returns the number of samples in the pieces that an anchor's baseline may use, and their mean.
// Fails if there are too few, or if the values can't be measured against that mean.
pub fn count_and_mean(baseline: Baseline, samples: [Sample], at: Int, pieces: [Span]) -> (Size, F64)
    fails Reason {
  require baseline.is_valid()
  proved require series.is_in_order(samples) and spans.are_separate(pieces)

  earlier = series.values_in(samples, at, pieces)
  if earlier.size < baseline.min_readings {
    fail :too_little_baseline(Shortfall { found: earlier.size, needed: baseline.min_readings })
  }

  mean = statistics.mean(earlier) else panic("a baseline has at least one reading")
  if baseline.cycle is none and divides(baseline.measure) {
    if statistics.counts_as_zero(mean, earlier) { fail :baseline_not_positive(0.0) }
    if mean <= 0.0 { fail :baseline_not_positive(mean) }
  }

  (earlier.size, mean)
}

// Such a measure needs a mean above zero. A negative one would show a rise as a fall, and one that
// counts as zero would show an ordinary value as an enormous change.
fn divides(measure: Measure) -> Bool { measure is not :difference }

// Measures each value against the baseline's mean.
pub fn measure_all(values: [StepValue], measure: Measure, mean: F64) -> List<StepValue>
    fails Reason {
  measured = values.map(one => StepValue { ..one, value: measure_one(one.value, measure, mean) })
  if measured.any(has_overflowed) { fail :overflow }
  measured
}

// Measures each value against the mean at its own place, and leaves out those that can't be.
pub fn measure_by_place(
  values: [StepValue],
  measure: Measure,
  cycle: Cycle,
  profile: Profile,
) -> List<StepValue> fails Reason {
  claim (fails :no_matching_baseline) == every one in values {
    measure_at(one.value, measure, cycle, profile.yardstick(one.step)) is none
  }

  claim (fails :overflow) == any one in values {
    measure_at(one.value, measure, cycle, profile.yardstick(one.step)) is some(number)
      and not number.is_finite()
  }

  claim if fails reason { reason is :no_matching_baseline | :overflow }
  claim if succeeds { is_by_place(result, values, measure, cycle, profile) }

  measured = values.filter_map(one => {
    StepValue {
      ..one,
      value: try measure_at(one.value, measure, cycle, profile.yardstick(one.step)),
    }
  })

  if measured.is_empty() { fail :no_matching_baseline }
  if measured.any(has_overflowed) { fail :overflow }
  measured
}

// Whether `measured` has what each value comes to at its place, if anything, and nothing else.
pub spec fn is_by_place(
  measured: [StepValue],
  values: [StepValue],
  measure: Measure,
  cycle: Cycle,
  profile: Profile,
) -> Bool {
  (every out in measured {
    any one in values {
      one.step == out.step
        and identical(measure_at(one.value, measure, cycle, profile.yardstick(one.step)), out.value)
    }
  })
    and every one in values {
      measure_at(one.value, measure, cycle, profile.yardstick(one.step)) is none
        or any out in measured { out.step == one.step }
    }
}

// Returns none if the value's place can't be used.
pub fn measure_at(value: F64, measure: Measure, cycle: Cycle, yardstick: Yardstick) -> F64? {
  mean = try yardstick.place.mean
  if yardstick.place.count < cycle.min_readings { return none }
  if divides(measure) and (yardstick.is_zero or mean <= 0.0) { return none }
  measure_one(value, measure, mean)
}

fn has_overflowed(measured: StepValue) -> Bool { not measured.value.is_finite() }

pub fn measure_one(value: F64, measure: Measure, mean: F64) -> F64 {
  spec unchanged = if measure is :ratio { 1.0 } else { 0.0 }

  // A rise never shows as a fall, nor a fall as a rise, and a steady value shows as neither.
  claim if value.is_finite() and mean.is_finite() and (measure is :difference or mean > 0.0) {
    (if value >= mean { result >= unchanged }) and if value <= mean { result <= unchanged }
  }

  // Undoing the measure gives the value back, but for rounding. The ranges are for the prover,
  // which follows rounding only while every number stays under 1e60.
  claim if value.abs() <= 1e25
      and mean.abs() <= 1e25
      and (measure is :difference or mean >= 1e-25) {
    undone = match measure {
      :difference => mean + result
      :ratio => mean * result
      :percent_change => mean + mean * result / 100.0
    }

    (undone - value).abs() <= 1e-14 * (value.abs() + mean.abs()) + 1e-50
  }

  match measure {
    :difference => value - mean
    :ratio => value / mean
    :percent_change => {
      change = 100.0 * (value - mean) / mean

      // That keeps a small change accurate, but can overflow on the way to an answer that fits.
      if change.is_finite() { change } else { 100.0 * (value / mean - 1.0) }
    }
  }
}
