// What `line_up` promises about each used anchor's values, and about their summaries.

part of lineup

// Rule 1, rule 4, rule 6: an anchor has the value that `value_at` defines, at every step.
spec fn Call.has_right_values(self, track: Track) -> Bool {
  at = @anchors.get(track.anchor) else return false
  every k, value in track.values { identical(value, @value_at(at, k)) }
}

// Rule 1, rule 4: an anchor has a value at a step exactly when a reading with a value is in its
// part of that step, and any cycle has a usable place there. This goes by the caller's own readings
// and the span that the track reports, and doesn't depend on `value_at`.
spec fn Call.shows_readings(self, track: Track, readings: [Reading]) -> Bool {
  at = @anchors.get(track.anchor) else return false
  every k, value in track.values {
    (value is not none)
      == (@can_measure(at, k) and any reading in readings {
        reading.value is not none and is_in_step(track.span, k, reading.at - at, @window)
      })
  }
}

// With a cycle, no value is made up from too few readings. This goes by the places that the track
// reports, and doesn't depend on which readings have those places.
spec fn Call.has_enough_at_places(self, track: Track) -> Bool {
  cycle = @baseline?.cycle else return true
  level = track.baseline else return false
  every k, value in track.values {
    value is none
      or (level.places.get(k) is some(place)
        and place.count >= max(cycle.min_readings, 1)
        and place.mean is not none)
  }
}

// Rule 9: no ratio or percent change is taken against a mean that's negative, or zero, or what
// rounding left of readings that cancel. This goes by the means that the track reports, and doesn't
// depend on the reasons, or on which places can be used.
spec fn Call.divides_only_above_zero(self, track: Track) -> Bool {
  asked = @baseline else return true
  if asked.measure is :difference { return true }
  at = @anchors.get(track.anchor) else return false
  level = track.baseline else return false
  if asked.cycle is none { return is_fair_divisor(level.mean, @baseline_values(at)) }
  every k, value in track.values {
    value is none
      or (level.places.get(k)?.mean is some(mean) and is_fair_divisor(mean, @place_values(at, k)))
  }
}

// Rule 4: the offsets are the window's steps.
spec fn are_steps(offsets: [Offset], window: Window) -> Bool {
  window.is_valid()
    and offsets.size == window.step_count()
    and every k, offset in offsets { offset.offset == k * window.step - window.before }
}

// Rule 5: an offset counts exactly the anchors that have a figure there, and has no summary without
// one. A row has one anchor's values, or else its totals.
spec fn counts_contributors(offsets: [Offset], rows: [[F64?]]) -> Bool {
  (every row in rows { row.size == offsets.size }) and every k, offset in offsets {
    offset.count == rows.count(row => row.get(k) is some(value) and value is not none)
      and (offset.summary is none) == (offset.count == 0)
  }
}

// Rule 1, rule 5: a summary is made from each of those figures once, and from nothing else.
spec fn summarizes_contributors(offsets: [Offset], rows: [[F64?]]) -> Bool {
  every k, offset in offsets {
    identical(offset.summary, statistics.summarize(rows.filter_map(row => try row.get(k))))
  }
}

// The rest are the terms that those promises use.

// An anchor's value at step `k` is the mean of the readings that it kept there, measured against
// its own baseline if it has one.
spec fn Call.value_at(self, at: Int, k: Int) -> F64? {
  mean = try @kept_mean(at, k)
  asked = @baseline else return mean
  baselines.measure_one(mean, asked.measure, try @expected_mean(at, k))
}

spec fn Call.kept_mean(self, at: Int, k: Int) -> F64? {
  from = k * @window.step - @window.before
  in_step = @samples.filter(sample => {
    from <= sample.at - at < from + @window.step and @keeps(at, sample.at - at)
  })

  statistics.mean(in_step.map(sample => sample.value))
}

// What step `k` is measured against.
spec fn Call.expected_mean(self, at: Int, k: Int) -> F64? {
  if @baseline?.cycle is none { statistics.mean(@baseline_values(at)) } else { @usable_mean(at, k) }
}

// The mean of the baseline's readings at step `k`'s place, or none if that place can't be used.
spec fn Call.usable_mean(self, at: Int, k: Int) -> F64? {
  opaque
  asked = try @baseline
  cycle = try asked.cycle
  values = @place_values(at, k)
  mean = try statistics.mean(values)
  if values.size < cycle.min_readings { return none }
  is_above_zero = not (mean <= 0.0 or statistics.is_dwarfed(mean, values))
  if asked.measure is :difference or is_above_zero { mean } else { none }
}

spec fn Call.can_measure(self, at: Int, k: Int) -> Bool {
  @baseline?.cycle is none or @usable_mean(at, k) is not none
}

// `usable_mean` and the reasons don't use this, so that rule 9's promise checks them.
spec fn is_fair_divisor(mean: F64, values: [F64]) -> Bool {
  not (mean <= 0.0) and not statistics.is_dwarfed(mean, values)
}

spec fn is_in_step(span: Span, k: Int, offset: Int, window: Window) -> Bool {
  from = k * window.step - window.before
  span.covers(offset) and from <= offset < from + window.step
}

spec fn value_rows(tracks: [Track]) -> [[F64?]] { tracks.map(track => track.values[..]) }
