// The limit that `max_bytes` puts on a result.
import lineup { Cycle, Window, line_up }
import ./helpers { between, cycle_of, days, numbered }

test "a window with more steps than memory can hold is refused" {
  week_in_micros = 604_800_000_000
  window = each(
    Window { before: week_in_micros, after: week_in_micros, step: 1 },
    Window { before: 0, after: Int.max_value(), step: 1 },
  )

  expect line_up(numbered(10), List.filled(each(0, 1), 5), window, :share) fails :too_large
}

test "a week either side, second by second, is within the default limit" {
  found = line_up(numbered(10), [5], days(604_800, 604_800), :share)
  expect found.offsets.size == 1_209_600 and found.offsets[604_800].summary?.mean == 5.0
}

test "the limit counts every offset and each used anchor's values, to the byte" {
  count = each(0..4)
  anchors = List.filled(count, 5)
  bytes = 10 * (96 + 16 * count)
  expect line_up(numbered(10), anchors, days(5, 5), :share, max_bytes: bytes).used.size == count
  expect line_up(numbered(10), anchors, days(5, 5), :share, max_bytes: bytes - 1) fails :too_large
}

test "excluded anchors don't count toward the limit" {
  anchors = List.filled(1000, 5) + [50]
  found = line_up(numbered(60), anchors, days(5, 5), :drop, max_bytes: 10 * (96 + 16))
  expect found.used.size == 1 and found.excluded.size == 1000
}

test "with a cycle, each step counts 48 bytes for each used anchor" {
  (anchors, bytes) = each(([28, 99, 99], 2016), ([28, 35, 42], 14 * (96 + 3 * 48)))
  baseline = between(-28, -7, :percent_change, cycle: cycle_of(7))
  expect line_up(numbered(70), anchors, days(7, 7), :share, baseline, bytes)
    == line_up(numbered(70), anchors, days(7, 7), :share, baseline)
  expect line_up(numbered(70), anchors, days(7, 7), :share, baseline, bytes - 1) fails :too_large
}

test "totals count toward the limit only if they're asked for" {
  (readings, window, baseline) = (numbered(30), days(2, 3), between(-7, -2))
  expect line_up(readings, [10, 20], window, :share, baseline, 1280, with_totals: true)
    == line_up(readings, [10, 20], window, :share, baseline, with_totals: true)
  expect line_up(readings, [10, 20], window, :share, baseline, 1279, true) fails :too_large
  expect line_up(readings, [10, 20], window, :share, baseline, 640).used.size == 2
}

test "with totals, each step counts 96 more bytes, and 16 more for each used anchor" {
  count = each(0..4)
  cycle: Cycle? = if each(false, true) { cycle_of(1) } else { none }
  per_anchor = if cycle is none { 32 } else { 64 }
  (readings, window, baseline) = (numbered(30), days(2, 3), between(-7, -2, cycle: cycle))
  anchors = List.filled(count, 10) + [99]
  bytes = 5 * (192 + per_anchor * count)
  expect line_up(readings, anchors, window, :share, baseline, bytes, true).used.size == count
  expect line_up(readings, anchors, window, :share, baseline, bytes - 1, true) fails :too_large
}
