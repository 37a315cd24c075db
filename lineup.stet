// Cuts a window of readings around each anchor event, lines the windows up at zero and summarizes
// each offset.
//
// Times are Ints in any one unit, such as day numbers or seconds. An offset is a time minus its
// anchor's time.
//
// Throughout the package, `anchor` is a position in the list `anchors`, and `at` is a time.

pub module

import ./core/baselines
import ./core/collisions
import ./core/cycles { Profile }
import ./core/reasons
import ./core/series { Sample }
import ./core/spans
import ./core/statistics
import ./core/steps { StepValue }
import ./core/timeline { Event }
import ./core/totals

part tracks
part promises/failures, promises/anchors, promises/windows
part promises/baselines, promises/values, promises/totals
part proofs/tracks, proofs/line_up

pub type Baseline = baselines.Baseline
pub type Cycle = cycles.Cycle
pub type Level = baselines.Level
pub type Measure = baselines.Measure
pub type Overlap = collisions.Overlap
pub type Place = cycles.Place
pub type Reading = series.Reading
pub type Reason = reasons.Reason
pub type Shortfall = reasons.Shortfall
pub type Span = spans.Span
pub type Summary = statistics.Summary
pub type Window = spans.Window

// `offsets` has every step of the window, earliest first. Each anchor is in either `used` or
// `excluded`, which keep the order in which the anchors were given.
pub data Lineup {
  offsets: List<Offset>,
  used: List<Track>,
  excluded: List<Exclusion>,

  // If totals were asked for, the same steps again, with the anchors' totals for their values.
  // They're kept apart so that an Offset is no larger in a call without them.
  totals: List<Offset> = [],
}

// The step that starts at `offset`. `count` anchors have a value there, and `summary` describes
// those values. It's none if there aren't any.
pub data Offset { offset: Int, count: Size, summary: Summary? }

// One anchor's window.
pub data Track {
  anchor: Size,        // The anchor's position in the list that was given.
  span: Span,          // The part of the window that it kept, which is all of it unless it was cut.
  baseline: Level?,    // What its values were measured against, if a baseline was asked for.
  values: List<F64?>,  // One for each of the Lineup's offsets, and none where nothing was measured.

  // If totals were asked for, each offset's sum of the values from offset 0 through it. It's none
  // before offset 0, and from the first value that's missing or the first sum that overflows.
  totals: List<F64?> = [],
}

pub data Exclusion { anchor: Size, reason: Reason }

// Why a whole call was refused. `not_finite` has the position of the first such reading.
pub type Problem = invalid_window | invalid_baseline | invalid_cycle | not_finite(Size) | too_large

Problem is Shown {
  fn text(self) -> Text {
    match self {
      :invalid_window =>
        "a window must be one or more whole steps, with its anchor on a step's edge"
      :invalid_baseline => "a baseline needs from < to <= 0 and min_readings >= 1"
      :invalid_cycle => "a cycle must be one or more whole steps long, with min_readings >= 1"
      :not_finite(index) => "reading {index} is infinite or NaN; use none for a missing value"
      :too_large => "the result would exceed max_bytes; use a longer step, or raise that limit"
    }
  }
}

pub const default_max_bytes = 4_000_000_000

// The memory that each step takes, rounded up: for working out its Offset, and in each Track,
// which has a Place beside each value if there's a cycle. Totals take a second Offset, and a second
// value in each Track.
const bytes_per_offset = 96
const bytes_per_value = 16
const bytes_per_place = 32

// Lines up the readings around each of the anchors' times. Neither list has to be in order. If a
// step has several readings, their mean is the anchor's value there. `max_bytes` limits the memory
// that the result's steps may take. `with_totals` adds running totals to the result.
pub fn line_up(
  readings: [Reading],
  anchors: [Int],
  window: Window,
  overlap: Overlap,
  baseline: Baseline? = none,
  max_bytes: Int = default_max_bytes,
  with_totals: Bool = false,
) -> Lineup fails Problem {
  spec call = Call { samples: series.samples_of(readings), anchors, window, overlap, baseline }

  // Each group of claims has a file in promises/, which says what they mean and cites the rules in
  // NOTES.md by number. Rule 12 is about time, and has tests in place of a claim.

  // `summarize` would panic on a NaN. That a mean of finite readings isn't one is only tested.
  claim never panics except [statistics.summarize]

  // Failures: rule 6.
  claim fails == call.must_fail(readings, max_bytes, with_totals)
  claim if fails :invalid_window { not window.is_valid() }
  claim if fails :invalid_baseline { call.has_invalid_baseline() }
  claim (fails :invalid_cycle) == call.fails_first_on_cycle()
  claim if fails :not_finite(index) { is_first_not_finite(readings, index) }
  claim if fails :too_large { call.needs_more_than(max_bytes, with_totals) }
  claim if succeeds { bytes_in(result) <= max_bytes }

  // Anchors: rules 3 and 7.
  claim if succeeds { lists_each_once(result.used, result.excluded, anchors.size) }
  claim if succeeds { keeps_order(result.used, result.excluded) }
  claim if succeeds {
    result.excluded.all(out => call.is_first_reason(out.reason, out.anchor))
  }

  claim if succeeds { result.used.all(track => call.has_no_reason(track.anchor)) }
  claim if succeeds { result.used.all(track => has_a_value(track)) }

  // Windows: rule 2.
  claim if succeeds { result.used.all(track => call.has_right_span(track)) }
  claim if succeeds { call.loses_no_reading(result.used, result.excluded) }
  claim if succeeds { call.gives_no_time_twice(result.used) }

  // Baselines: rules 1, 6 and 8.
  claim if succeeds { result.used.all(track => call.has_right_baseline(track)) }
  claim if succeeds { result.used.all(track => call.has_right_places(track)) }
  claim if succeeds { result.used.all(track => call.loses_only_to_others(track)) }
  claim if succeeds {
    result.used.all(track => call.stops_at_previous_window(track))
  }

  claim if succeeds { result.used.all(track => call.avoids_every_window(track)) }

  // Values: rules 1, 4, 5, 6 and 9.
  claim if succeeds { result.used.all(track => call.has_right_values(track)) }
  claim if succeeds {
    result.used.all(track => call.shows_readings(track, readings))
  }

  claim if succeeds { result.used.all(track => call.has_enough_at_places(track)) }
  claim if succeeds {
    result.used.all(track => call.divides_only_above_zero(track))
  }

  claim if succeeds { are_steps(result.offsets, window) }
  claim if succeeds { counts_contributors(result.offsets, value_rows(result.used)) }
  claim if succeeds {
    summarizes_contributors(result.offsets, value_rows(result.used))
  }

  // Totals: rules 1, 5, 7 and 10. Rule 11 compares two calls, and is `totals_change_nothing_else`.
  claim if succeeds and not with_totals { has_no_totals(result) }
  claim if succeeds and with_totals { result.used.all(track => has_right_totals(track, window)) }
  claim if succeeds { result.used.all(track => totals_skip_nothing(track, window)) }
  claim if succeeds and with_totals { has_right_total_summaries(result, window) }

  // This one only serves the proof of rule 11.
  claim if succeeds { call.is_as_cut(result.used, result.excluded, anchors.size) }

  if not window.is_valid() { fail :invalid_window }
  if baseline is some(given) and not given.is_valid() { fail :invalid_baseline }
  cycle = baseline?.cycle
  if cycle is some(given) and not given.is_valid_for(window) { fail :invalid_cycle }
  if readings.find_where(is_not_finite) is some(index) { fail :not_finite(index) }

  // Running out of memory would stop the caller's whole program.
  if result_bytes(window, cycle, with_totals, 0) > max_bytes { fail :too_large }

  samples = series.samples_of(readings)
  checked = Call { samples, anchors, window, overlap, baseline }
  events = timeline.events_of(anchors)
  var used = List<Track>(), excluded = List<Exclusion>()
  for anchor in 0..anchors.size {
    invariant overlap is :share
      or every track in used { stays_clear(track, anchors, events, window) }
    invariant used.size == call.usable_count(anchor)
    invariant result_bytes(window, cycle, with_totals, used.size) <= max_bytes
    invariant lists_each_once(used, excluded, anchor)
    invariant call.is_as_cut(used, excluded, anchor)
    invariant every track in used { call.is_right_track(track) }
    invariant used.sum(track => track.baseline?.places.size else 0)
      == if cycle is none { 0 } else { used.size * window.step_count() }
    invariant not with_totals or every track in used { track.totals.size == window.step_count() }
    invariant used.sum(track => track.values.size) == used.size * window.step_count()
    invariant used.sum(track => track.totals.size)
      == if with_totals { used.size * window.step_count() } else { 0 }

    var track = checked.cut_track(events, anchor) catch reason {
      excluded.push(Exclusion { anchor, reason })
      continue
    }

    if with_totals {
      track.totals = totals.running(track.values, spans.anchor_step(window))
    }

    used.push(track)
    if result_bytes(window, cycle, with_totals, used.size) > max_bytes { fail :too_large }
  }

  proof nothing_is_lost(call, used, excluded)
  proof all_are_apart(call, events, used)

  offsets = summarize_rows(used.map(track => track.values[..]), window)
  if not with_totals { return Lineup { offsets, used, excluded } }
  summed = summarize_rows(used.map(track => track.totals[..]), window)
  Lineup { offsets, used, excluded, totals: summed }
}

fn is_not_finite(reading: Reading) -> Bool {
  claim result
    == (reading.value is some(value) and (value.is_nan() or value.abs() == F64.infinity()))

  reading.value is some(value) and not value.is_finite()
}

fn result_bytes(window: Window, cycle: Cycle?, with_totals: Bool, track_count: Size) -> i128 {
  require window.is_valid()

  var per_step = bytes_per_offset, per_track = bytes_per_value
  if cycle is not none { per_track += bytes_per_place }
  if with_totals {
    per_step += bytes_per_offset
    per_track += bytes_per_value
  }

  i128(window.step_count()) * (per_step + per_track * track_count)
}

// Counts and summarizes each step. A row has one used anchor's values, or else its totals.
fn summarize_rows(rows: [[F64?]], window: Window) -> List<Offset> {
  proved require window.is_valid()
  proved require every row in rows { row.size == window.step_count() }
  claim are_steps(result, window) and counts_contributors(result, rows)
  claim summarizes_contributors(result, rows)

  List.filled_by(window.step_count(), k => {
    column = rows.filter_map(row => row[k])
    Offset {
      offset: spans.start_of(window, k),
      count: column.size,
      summary: statistics.summarize(column),
    }
  })
}
