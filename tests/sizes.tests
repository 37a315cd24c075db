import lineup { Window, line_up }
import ./helpers { numbered }

test "a window with more steps than memory can hold is refused" {
  week_in_micros = 604_800_000_000
  window = each(
    Window { before: week_in_micros, after: week_in_micros, step: 1 },
    Window { before: 0, after: Int.max_value(), step: 1 },
  )

  expect line_up(numbered(10), List.filled(each(0, 1), 5), window, :share) fails _
}
