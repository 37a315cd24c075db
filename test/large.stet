// Lines up ten years of readings, one a minute, around 100,000 anchors. Both come newest first.
import lineup { Baseline, Cycle, Level, Overlap, Place, Reading, Span, Window }

const minutes = 5_256_000
const anchor_count = 100_000

fn main() {
  // The level is 10, except for the ten minutes from each anchor, when it's 15.
  readings = List.filled_by(minutes, k => {
    at = minutes - 1 - k
    Reading { at, value: if at % 50 < 10 { 15.0 } else { 10.0 } }
  })

  anchors = List.filled_by(anchor_count, k => (anchor_count - k) * 50)

  // The other rules take less time than sharing, and many times more if each baseline visits every
  // earlier window.
  limit = time_of(() => check_near_baselines(readings, anchors, :share)) * 10
  for overlap in [Overlap.midpoint, Overlap.drop] {
    near = time_of(() => check_near_baselines(readings, anchors, overlap))
    distant = time_of(() => check_distant_baselines(readings, anchors, overlap, has_cycle: false))
    cyclic = time_of(() => check_distant_baselines(readings, anchors, overlap, has_cycle: true))
    if near > limit or distant > limit or cyclic > limit {
      panic("{overlap} took {near}, {distant} and {cyclic}, against a limit of {limit}")
    }
  }

  // A cycle adds one pass over each baseline, and not one for each step or for each of its places.
  plain = time_of(() => check_long_baselines(readings, anchors, none))
  for length in [50, 700_000_000_000_000_000] {
    cyclic =
      time_of(() => check_long_baselines(readings, anchors, Cycle { length, min_readings: 1 }))
    if cyclic > plain * 10 {
      panic("a cycle of {length} took {cyclic}, against {plain} with none")
    }
  }

  // Totals add one pass over each window, and not one for each step.
  without_totals = time_of(() => check_long_windows(readings, with_totals: false))
  totaled = time_of(() => check_long_windows(readings, with_totals: true))
  if totaled > without_totals * 10 {
    panic("totals took {totaled}, against {without_totals} without them")
  }
}

fn time_of<E>(work: fn() fails E) -> Duration {
  start = Clock.monotonic()
  work()
  Clock.monotonic() - start
}

fn check_near_baselines(readings: [Reading], anchors: [Int], overlap: Overlap) {
  window = Window { before: 30, after: 30, step: 1 }
  baseline = Baseline { from: -20, to: 0, min_readings: 20, measure: :percent_change }
  found = lineup.line_up(readings, anchors, window, overlap, baseline)
  if found.used.size + found.excluded.size != anchor_count { panic("{overlap} lost an anchor") }

  for offset in found.offsets {
    count = match overlap {
      :share => anchor_count
      :midpoint => if -25 <= offset.offset < 25 { anchor_count } else { 1 }
      :drop => 0
    }

    rise = if 0 <= offset.offset < 10 { 50.0 } else { 0.0 }
    if offset.count != count or (count > 0 and offset.summary?.mean != rise) {
      panic("{overlap} is wrong at offset {offset.offset}")
    }
  }
}

// Each baseline asks for all of history up to 5,000 anchors ago. It's left with the 30 minutes
// between the two windows there, since earlier baselines ask for the rest. That's three readings of
// 10 at each place in a ten-minute cycle.
fn check_distant_baselines(readings: [Reading], anchors: [Int], overlap: Overlap, has_cycle: Bool) {
  window = Window { before: 10, after: 10, step: 1 }
  baseline = Baseline {
    from: Int.min_value(),
    to: -250_000,
    min_readings: 30,
    measure: if has_cycle { :ratio } else { :difference },
    cycle: if has_cycle { Cycle { length: 10, min_readings: 3 } } else { none },
  }

  found = lineup.line_up(readings, anchors, window, overlap, baseline)
  if found.used.size != anchor_count - 5000 { panic("{overlap} used {found.used.size} anchors") }

  places = List.filled(if has_cycle { 20 } else { 0 }, Place { count: 3, mean: 10.0 })
  level = Level { spans: [Span { from: -250_040, to: -250_010 }], count: 30, mean: 10.0, places }
  (steady, risen) = if has_cycle { (1.0, 1.5) } else { (0.0, 5.0) }
  values: List<F64?> = List.filled_by(20, k => if k < 10 { steady } else { risen })

  // The earliest of those has the minutes before the first window instead.
  for track in found.used[..found.used.size - 1] {
    if track.baseline != level or track.values != values {
      panic("{overlap} has the wrong baseline or values for anchor {track.anchor}")
    }
  }
}

// Each shared baseline has 3,000 readings, with a mean of 11. The rise comes every 50 minutes, so a
// cycle that fits it leaves nothing to show. A longer cycle matches only the baseline's own
// minutes.
fn check_long_baselines(readings: [Reading], anchors: [Int], cycle: Cycle?) {
  window = Window { before: 30, after: 30, step: 1 }
  baseline = Baseline { from: -3000, to: 0, min_readings: 3000, measure: :difference, cycle }
  found = lineup.line_up(readings, anchors, window, :share, baseline)
  for offset in found.offsets {
    expected: F64? = if cycle is some(given) {
      if given.length == 50 or offset.offset < 0 { 0.0 } else { none }
    } else {
      if 0 <= offset.offset < 10 { 4.0 } else { -1.0 }
    }

    count = if expected is none { 0 } else { anchor_count - 59 }
    if offset.count != count or offset.summary?.min != expected or offset.summary?.max != expected {
      panic("a long baseline is wrong at offset {offset.offset}")
    }
  }
}

// Each window has a million steps, and every 50 of them add up to 550.
fn check_long_windows(readings: [Reading], with_totals: Bool) {
  window = Window { before: 0, after: 1_000_000, step: 1 }
  found = lineup.line_up(readings, [0, 50, 4_000_000], window, :share, with_totals: with_totals)
  if found.totals.size != if with_totals { 1_000_000 } else { 0 } {
    panic("a long window has {found.totals.size} totals")
  }

  for offset in found.totals {
    steps = offset.offset + 1
    total = F64(steps / 50 * 550 + steps % 50 * 10 + min(steps % 50, 10) * 5)
    if offset.count != 3 or offset.summary?.min != total or offset.summary?.max != total {
      panic("a long window has the wrong total at offset {offset.offset}")
    }
  }
}
