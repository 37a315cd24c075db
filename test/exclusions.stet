// Excludes thousands of anchors whose windows have far more steps than readings, for each reason
// that follows from a baseline. Going through every step would take over a minute for most calls.
import lineup { Baseline, Cycle, Overlap, Reading, Reason, Shortfall, Window }

const day = 86_400
const week = 7 * day
const time_limit = 5s

fn main() {
  varied = by_the_second(at => F64(at % 1000))
  day_before = Baseline { from: -2 * day, to: -day, min_readings: 1, measure: :difference }
  check_crowded(varied, day_before, 1, :too_little_baseline(Shortfall { found: 0, needed: 1 }))

  daily = Cycle { length: day, min_readings: 2 }
  week_before = Baseline { from: -week, to: 0, min_readings: 1, measure: :difference, cycle: daily }
  check_crowded(varied, week_before, 1, :no_matching_baseline)

  recent = Baseline { from: -200, to: 0, min_readings: 1, measure: :percent_change }
  check_crowded(by_the_second(_ => -1.0), recent, 0, :baseline_not_positive(-1.0))

  extreme = by_the_second(at => if at % 500 == 499 { 1e-300 } else { 1e300 })
  latest = Baseline { from: -1, to: 0, min_readings: 1, measure: :ratio }
  check_crowded(extreme, latest, 0, :overflow)

  for overlap in Overlap.all { check_sparse(overlap) }
}

// Returns two months of readings.
fn by_the_second(value_at: fn(Int) -> F64) -> List<Reading> {
  List.filled_by(5_256_000, at => Reading { at, value: value_at(at) })
}

// The midpoints leave nearly every anchor 500 of its 172,800 steps.
fn check_crowded(readings: [Reading], baseline: Baseline, used: Size, reason: Reason) {
  anchors = List.filled_by(10_000, k => 200_000 + k * 500)
  window = Window { before: day, after: day, step: 1 }
  check(readings, anchors, window, :midpoint, baseline, used, reason)
}

// Each window has 14 readings in its 1,209,600 steps.
fn check_sparse(overlap: Overlap) {
  check(
    List.filled_by(15_030, k => Reading { at: k * day, value: 10.0 }),
    List.filled_by(1000, k => (k + 1) * 15 * day),
    Window { before: week, after: week, step: 1 },
    overlap,
    Baseline { from: -week - day, to: -week, min_readings: 2, measure: :difference },
    0,
    :too_little_baseline(Shortfall { found: 1, needed: 2 }),
  )
}

// The first `used` anchors have to be used, and all the others excluded for the reason.
fn check(
  readings: [Reading],
  anchors: [Int],
  window: Window,
  overlap: Overlap,
  baseline: Baseline,
  used: Size,
  reason: Reason,
) {
  start = Clock.monotonic()
  found = lineup.line_up(readings, anchors, window, overlap, baseline)
  took = Clock.monotonic() - start
  if found.used.size != used
      or found.excluded.size != anchors.size - used
      or found.excluded.any(left_out => left_out.anchor < used or left_out.reason != reason) {
    panic("{overlap} excluded the wrong anchors for \"{reason}\"")
  }

  if took > time_limit {
    panic("{overlap} took {took} to exclude anchors for \"{reason}\"")
  }
}
