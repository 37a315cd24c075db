// Cuts a window of readings around each anchor event, lines the windows up at zero and summarizes
// each offset.
//
// Times are Ints in any one unit, such as day numbers or seconds. An offset is a time minus its
// anchor's time.
//
// Throughout the package, `anchor` is a position in the list `anchors`, and `at` is a time.

pub module

import ./core/baselines
import ./core/collisions
import ./core/cycles { Profile }
import ./core/reasons
import ./core/series { Sample }
import ./core/spans
import ./core/statistics
import ./core/steps { StepValue }
import ./core/timeline { Event }
import ./core/totals

part tracks, terms, proofs/lemmas

pub type Baseline = baselines.Baseline
pub type Cycle = cycles.Cycle
pub type Level = baselines.Level
pub type Measure = baselines.Measure
pub type Overlap = collisions.Overlap
pub type Place = cycles.Place
pub type Reading = series.Reading
pub type Reason = reasons.Reason
pub type Shortfall = reasons.Shortfall
pub type Span = spans.Span
pub type Summary = statistics.Summary
pub type Window = spans.Window

// `offsets` has every step of the window, earliest first. Each anchor is in either `used` or
// `excluded`, which keep the order in which the anchors were given.
pub data Lineup {
  offsets: List<Offset>,
  used: List<Track>,
  excluded: List<Exclusion>,

  // If totals were asked for, the same steps again, with the anchors' totals for their values.
  // They're kept apart so that an Offset is no larger in a call without them.
  totals: List<Offset> = [],
}

// The step that starts at `offset`. `count` anchors have a value there, and `summary` describes
// those values. It's none if there aren't any.
pub data Offset { offset: Int, count: Size, summary: Summary? }

// One anchor's window.
pub data Track {
  anchor: Size,        // The anchor's position in the list that was given.
  span: Span,          // The part of the window that it kept, which is all of it unless it was cut.
  baseline: Level?,    // What its values were measured against, if a baseline was asked for.
  values: List<F64?>,  // One for each of the Lineup's offsets, and none where nothing was measured.

  // If totals were asked for, each offset's sum of the values from offset 0 through it. It's none
  // before offset 0, and from the first value that's missing or the first sum that overflows.
  totals: List<F64?> = [],
}

pub data Exclusion { anchor: Size, reason: Reason }

// Why a whole call was refused. `not_finite` has the position of the first such reading.
pub type Problem = invalid_window | invalid_baseline | invalid_cycle | not_finite(Size) | too_large

Problem is Shown {
  fn text(self) -> Text {
    match self {
      :invalid_window =>
        "a window must be one or more whole steps, with its anchor on a step's edge"
      :invalid_baseline => "a baseline needs from < to <= 0 and min_readings >= 1"
      :invalid_cycle => "a cycle must be one or more whole steps long, with min_readings >= 1"
      :not_finite(index) => "reading {index} is infinite or NaN; use none for a missing value"
      :too_large => "the result would exceed max_bytes; use a longer step, or raise that limit"
    }
  }
}

pub const default_max_bytes = 4_000_000_000

// The memory that each step takes, rounded up: for working out its Offset, and in each Track,
// which has a Place beside each value if there's a cycle. Totals take a second Offset, and a second
// value in each Track.
const bytes_per_offset = 96
const bytes_per_value = 16
const bytes_per_place = 32

// Lines up the readings around each of the anchors' times. Neither list has to be in order. If a
// step has several readings, their mean is the anchor's value there. `max_bytes` limits the memory
// that the result's steps may take. `with_totals` adds running totals to the result.
pub fn line_up(
  readings: [Reading],
  anchors: [Int],
  window: Window,
  overlap: Overlap,
  baseline: Baseline? = none,
  max_bytes: Int = default_max_bytes,
  with_totals: Bool = false,
) -> Lineup fails Problem {
  spec call = Call { samples: series.samples_of(readings), anchors, window, overlap, baseline }

  // `summarize` would panic on a NaN. That a mean of finite readings isn't one is only tested.
  claim never panics except [statistics.summarize]

  claim fails
    == (not window.is_valid()
      or (baseline is some(asked) and not asked.is_valid())
      or call.has_invalid_cycle()
      or readings.any(is_not_finite)
      or call.needs_more_than(max_bytes, with_totals))

  // A refusal names what's wrong, and of the readings that aren't finite, it names the first.
  claim if fails :invalid_window { not window.is_valid() }
  claim if fails :invalid_baseline { baseline is some(asked) and not asked.is_valid() }
  claim if fails :not_finite(index) {
    index < readings.size
      and is_not_finite(readings[index])
      and every earlier in 0..index { not is_not_finite(readings[earlier]) }
  }

  // A cycle is checked right after the window and the baseline.
  claim (fails :invalid_cycle)
    == (window.is_valid()
      and baseline is some(asked)
      and asked.is_valid()
      and call.has_invalid_cycle())

  claim if fails :too_large { call.needs_more_than(max_bytes, with_totals) }

  // However long the window and however many the anchors, the result stays within the limit.
  claim if succeeds { bytes_in(result) <= max_bytes }

  // Every anchor is either used or excluded, exactly once.
  claim if succeeds { lists_each_once(result.used, result.excluded, anchors.size) }

  // Both lists keep the order in which the anchors were given.
  claim if succeeds { keeps_order(result.used, result.excluded) }

  // An anchor's reason is true of it, and no reason that's listed before that one is.
  claim if succeeds {
    every left_out in result.excluded { call.is_first_reason(left_out.reason, left_out.anchor) }
  }

  // No reason is true of an anchor that's used. So an anchor is used exactly when it has none.
  claim if succeeds {
    every track in result.used { call.has_no_reason(track.anchor) }
  }

  // An offset counts exactly the anchors that have a value there, and has no summary without one.
  claim if succeeds { counts_contributors(result.offsets, value_rows(result.used)) }

  // A summary is made from each of those values once, and from nothing else.
  claim if succeeds {
    summarizes_contributors(result.offsets, value_rows(result.used))
  }

  // The offsets are the window's steps.
  claim if succeeds { are_steps(result.offsets, window) }

  // An anchor has a value at a step exactly when a reading with a value is in its part of that
  // step, and any cycle has a usable place there.
  claim if succeeds {
    every track in result.used { call.shows_readings(track, readings) }
  }

  // That value is the mean of just those readings, measured against the anchor's own baseline.
  // With a cycle, that's all of the baseline's readings at the step's place, and no others.
  claim if succeeds {
    every track in result.used { call.has_right_values(track) }
  }

  // With a cycle, each offset has the count and the mean of those readings, whether or not it has a
  // value.
  claim if succeeds {
    every track in result.used { call.has_right_places(track) }
  }

  // No value is made up from too few readings, or by dividing by a day when the shop was shut.
  claim if succeeds and baseline is some(asked) and asked.cycle is some(given) {
    every track in result.used { is_backed_by_places(track, asked.measure, given) }
  }

  // No ratio or percent change is taken against what rounding left of readings that cancel.
  claim if succeeds and baseline is some(asked) and asked.measure is not :difference {
    every track in result.used { call.divides_by_no_zero(track) }
  }

  // No anchor passes for used while it adds nothing to any offset.
  claim if succeeds {
    every track in result.used {
      any value in track.values { value is not none }
    }
  }

  // A window is whole, except that the midpoint rule takes out just the times that a nearer
  // anchor's window reaches.
  claim if succeeds {
    every track in result.used { call.has_right_span(track) }
  }

  // A baseline has all the offsets that were asked for, except those that go to another anchor, in
  // separate pieces. Its count and its mean are those of the readings there that aren't missing.
  claim if succeeds {
    every track in result.used { call.has_right_baseline(track) }
  }

  // A baseline loses a time only to another anchor's window or an earlier anchor's baseline.
  claim if succeeds {
    every track in result.used { call.loses_only_to_others(track) }
  }

  // A baseline that reaches its own window goes back just to the end of the previous one.
  claim if succeeds and baseline is some(asked) and asked.to >= -window.before {
    every track in result.used { call.stops_at_previous_window(track) }
  }

  // Unless windows are shared, a baseline that ends by its window's start is outside every window.
  claim if succeeds
      and overlap is not :share
      and baseline is some(asked)
      and asked.to <= -window.before {
    every track in result.used { call.avoids_every_window(track) }
  }

  // Unless overlaps are dropped, no reading in any anchor's window goes to nobody.
  claim if succeeds and overlap is not :drop {
    every sample in call.samples { call.accounts_for(sample.at, result.used, result.excluded) }
  }

  // Unless windows are shared, no time belongs to two anchors, in their windows or their baselines.
  claim if succeeds and overlap is not :share {
    every a in result.used {
      every b in result.used { a.anchor == b.anchor or are_apart(a, b, anchors) }
    }
  }

  // There are no totals unless they're asked for.
  claim if succeeds and not with_totals {
    result.totals.is_empty() and every track in result.used { track.totals.is_empty() }
  }

  // From offset 0 on, an anchor's total is its previous one plus its own value there. It has none
  // before that, or if either of those is missing, or if their sum overflows.
  claim if succeeds and with_totals {
    every track in result.used {
      totals.add_up(track.totals, track.values, spans.anchor_step(window))
    }
  }

  // No total is infinite or NaN, or passes over a missing value as if it were zero.
  claim if succeeds {
    every track in result.used {
      totals.skip_nothing(track.totals, track.values, spans.anchor_step(window))
    }
  }

  // Each step counts exactly the anchors that have a total there, and summarizes just those totals.
  claim if succeeds and with_totals {
    are_steps(result.totals, window)
      and counts_contributors(result.totals, total_rows(result.used))
      and summarizes_contributors(result.totals, total_rows(result.used))
  }

  // Totals aside, each anchor comes out as it does from `cut_track`, which knows nothing of them.
  // `totals_change_nothing_else` rests on this.
  claim if succeeds { call.is_as_cut(result.used, result.excluded, anchors.size) }

  if not window.is_valid() { fail :invalid_window }
  if baseline is some(given) and not given.is_valid() { fail :invalid_baseline }
  cycle = baseline?.cycle
  if cycle is some(given) and not given.is_valid_for(window) { fail :invalid_cycle }
  if readings.find_where(is_not_finite) is some(index) { fail :not_finite(index) }

  // Running out of memory would stop the caller's whole program.
  if result_bytes(window, cycle, with_totals, 0) > max_bytes { fail :too_large }

  samples = series.samples_of(readings)
  checked = Call { samples, anchors, window, overlap, baseline }
  events = timeline.events_of(anchors)
  var used = List<Track>(), excluded = List<Exclusion>()
  for anchor in 0..anchors.size {
    invariant overlap is :share
      or every track in used { stays_clear(track, anchors, events, window) }
    invariant used.size == call.usable_count(anchor)
    invariant result_bytes(window, cycle, with_totals, used.size) <= max_bytes
    invariant lists_each_once(used, excluded, anchor)
    invariant call.is_as_cut(used, excluded, anchor)
    invariant every track in used { call.is_right_track(track) }
    invariant used.sum(track => track.baseline?.places.size else 0)
      == if cycle is none { 0 } else { used.size * window.step_count() }
    invariant used.sum(track => track.totals.size)
      == if with_totals { used.size * window.step_count() } else { 0 }

    var track = checked.cut_track(events, anchor) catch reason {
      excluded.push(Exclusion { anchor, reason })
      continue
    }

    if with_totals {
      track.totals = totals.running(track.values, spans.anchor_step(window))
    }

    used.push(track)
    if result_bytes(window, cycle, with_totals, used.size) > max_bytes { fail :too_large }
  }

  prove if overlap is not :drop {
    every sample in samples { call.accounts_for(sample.at, used, excluded) }
  } by {
    nothing_is_lost(call, used, excluded)
  }

  proof all_are_apart(call, events, used)

  Lineup {
    offsets: summarize_rows(used.map(track => track.values[..]), window),
    totals: if with_totals {
      summarize_rows(used.map(track => track.totals[..]), window)
    } else {
      []
    },
    used,
    excluded,
  }
}

// If a call succeeds both with totals and without, the two answers differ only by the totals.
pub proof fn totals_change_nothing_else(
  readings: [Reading],
  anchors: [Int],
  window: Window,
  overlap: Overlap,
  baseline: Baseline?,
  max_bytes: Int,
) {
  claim if line_up(readings, anchors, window, overlap, baseline, max_bytes) returns plain
      and line_up(readings, anchors, window, overlap, baseline, max_bytes, true) returns totaled {
    identical(plain.offsets, totaled.offsets)
      and identical(plain.excluded, totaled.excluded)
      and identical(plain.used, totaled.used.map(track => without_totals(track)))
  }

  if line_up(readings, anchors, window, overlap, baseline, max_bytes) returns plain
      and line_up(readings, anchors, window, overlap, baseline, max_bytes, true) returns totaled {
    call = Call { samples: series.samples_of(readings), anchors, window, overlap, baseline }
    cuts_agree(call, plain, totaled)
    offsets_agree(window, plain, totaled)
  }
}

fn is_not_finite(reading: Reading) -> Bool {
  claim result
    == (reading.value is some(value) and (value.is_nan() or value.abs() == F64.infinity()))

  reading.value is some(value) and not value.is_finite()
}

fn result_bytes(window: Window, cycle: Cycle?, with_totals: Bool, track_count: Size) -> i128 {
  require window.is_valid()

  var per_step = bytes_per_offset, per_track = bytes_per_value
  if cycle is not none { per_track += bytes_per_place }
  if with_totals {
    per_step += bytes_per_offset
    per_track += bytes_per_value
  }

  i128(window.step_count()) * (per_step + per_track * track_count)
}

// Counts and summarizes each step. A row has one used anchor's values, or else its totals.
fn summarize_rows(rows: [[F64?]], window: Window) -> List<Offset> {
  proved require window.is_valid()
  proved require every row in rows { row.size == window.step_count() }
  claim are_steps(result, window) and counts_contributors(result, rows)
  claim summarizes_contributors(result, rows)

  List.filled_by(window.step_count(), k => {
    column = rows.filter_map(row => row[k])
    Offset {
      offset: spans.start_of(window, k),
      count: column.size,
      summary: statistics.summarize(column),
    }
  })
}
