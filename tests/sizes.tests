import lineup { Window, line_up }
import ./helpers { days, numbered }

test "a window with more steps than memory can hold is refused" {
  week_in_micros = 604_800_000_000
  window = each(
    Window { before: week_in_micros, after: week_in_micros, step: 1 },
    Window { before: 0, after: Int.max_value(), step: 1 },
  )

  expect line_up(numbered(10), List.filled(each(0, 1), 5), window, :share) fails :too_large
}

test "a week either side, second by second, is within the default limit" {
  found = line_up(numbered(10), [5], days(604_800, 604_800), :share)
  expect found.offsets.size == 1_209_600 and found.offsets[604_800].summary?.mean == 5.0
}

test "the limit counts every offset and each used anchor's values, to the byte" {
  count = each(0..4)
  anchors = List.filled(count, 5)
  bytes = 10 * (96 + 16 * count)
  expect line_up(numbered(10), anchors, days(5, 5), :share, max_bytes: bytes).used.size == count
  expect line_up(numbered(10), anchors, days(5, 5), :share, max_bytes: bytes - 1) fails :too_large
}

test "excluded anchors don't count toward the limit" {
  anchors = List.filled(1000, 5) + [50]
  found = line_up(numbered(60), anchors, days(5, 5), :drop, max_bytes: 10 * (96 + 16))
  expect found.used.size == 1 and found.excluded.size == 1000
}
