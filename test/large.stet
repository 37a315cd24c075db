// Lines up ten years of readings, one a minute, around 100,000 anchors. Both come newest first.
import lineup { Baseline, Overlap, Reading, Window }

const minutes = 5_256_000
const anchor_count = 100_000

fn main() {
  // The level is 10, except for the ten minutes from each anchor, when it's 15.
  readings = List.filled_by(minutes, k => {
    at = minutes - 1 - k
    Reading { at, value: if at % 50 < 10 { 15.0 } else { 10.0 } }
  })

  anchors = List.filled_by(anchor_count, k => (anchor_count - k) * 50)
  window = Window { before: 30, after: 30, step: 1 }
  baseline = Baseline { from: -20, to: 0, min_readings: 20, measure: :percent_change }
  for overlap in Overlap.all {
    found = lineup.line_up(readings, anchors, window, overlap, baseline)
    if found.used.size + found.excluded.size != anchor_count { panic("{overlap} lost an anchor") }

    for offset in found.offsets {
      count = match overlap {
        :share => anchor_count
        :midpoint => if -25 <= offset.offset < 25 { anchor_count } else { 1 }
        :drop => 0
      }

      rise = if 0 <= offset.offset < 10 { 50.0 } else { 0.0 }
      if offset.count != count or (count > 0 and offset.summary?.mean != rise) {
        panic("{overlap} is wrong at offset {offset.offset}")
      }
    }
  }
}
