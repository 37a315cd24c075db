// What `line_up` promises about the calls that it refuses, and about the size of its result.

part of lineup

// A call fails exactly when this is true.
spec fn Call.must_fail(self, readings: [Reading], max_bytes: Int, with_totals: Bool) -> Bool {
  not @window.is_valid()
    or @has_invalid_baseline()
    or @has_invalid_cycle()
    or (any reading in readings { is_not_finite(reading) })
    or @needs_more_than(max_bytes, with_totals)
}

// Rule 6: a baseline that ends after its anchor is one of these.
spec fn Call.has_invalid_baseline(self) -> Bool {
  @baseline is some(asked) and not asked.is_valid()
}

// A cycle is checked right after the window and the baseline.
spec fn Call.fails_first_on_cycle(self) -> Bool {
  @window.is_valid() and not @has_invalid_baseline() and @has_invalid_cycle()
}

// Of the readings that aren't finite, a refusal names the first.
spec fn is_first_not_finite(readings: [Reading], index: Size) -> Bool {
  index < readings.size
    and is_not_finite(readings[index])
    and every earlier in 0..index { not is_not_finite(readings[earlier]) }
}

// Whether the steps and the anchors that can be used would take more than this many bytes.
spec fn Call.needs_more_than(self, bytes: Int, with_totals: Bool) -> Bool {
  per_step = if with_totals { 192 } else { 96 }
  per_anchor = (if @baseline?.cycle is none { 16 } else { 48 }) + if with_totals { 16 } else { 0 }
  @window.is_valid()
    and @window.step_count() * (per_step + per_anchor * @usable_count(@anchors.size)) > bytes
}

// The memory that a result's steps take, as README.md counts it.
spec fn bytes_in(found: Lineup) -> Int {
  96 * (found.offsets.size + found.totals.size)
    + 16 * found.used.sum(track => track.values.size)
    + 16 * found.used.sum(track => track.totals.size)
    + 32 * found.used.sum(track => track.baseline?.places.size else 0)
}

// The rest are the terms that those promises use.

spec fn Call.has_invalid_cycle(self) -> Bool {
  @baseline?.cycle is some(cycle) and not cycle.is_valid_for(@window)
}

// How many of the first `count` anchors have no reason to be excluded.
spec fn Call.usable_count(self, count: Int) -> Int {
  range_list(0, count).count(index => @is_usable(index))
}

spec fn Call.is_usable(self, index: Int) -> Bool {
  Size.of(index) is some(anchor) and @has_no_reason(anchor)
}
