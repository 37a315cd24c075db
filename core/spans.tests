test "a window's steps tile it, and one starts at the anchor" {
  expect Window { before: 14, after: 7, step: 7 }.steps()
    == [Span { from: -14, to: -7 }, Span { from: -7, to: 0 }, Span { from: 0, to: 7 }]
}

test "a window may lie on one side of its anchor" {
  expect Window { before: 0, after: 1, step: 1 }.is_valid()
  expect Window { before: 1, after: 0, step: 1 }.is_valid()
}

test "a window has to be a whole number of steps, whose length fits an Int" {
  (before, after, step) = each(
    (7, 7, 0),
    (7, 7, -1),
    (-1, 7, 1),
    (7, -1, 1),
    (0, 0, 1),
    (7, 8, 2),
    (8, 7, 2),
    (Int.max_value(), 1, 1),
  )

  expect not Window { before, after, step }.is_valid()
}

test "spans that don't meet have nothing in common" {
  expect Span { from: -5, to: 2 }.within(Span { from: 0, to: 9 }) == Span { from: 0, to: 2 }
  expect Span { from: -5, to: -2 }.within(Span { from: 0, to: 9 }) == Span { from: 0, to: 0 }
}

test "the anchor's step starts at offset 0, even if the window ends there" {
  window = Window { before: 14, after: each(0, 7), step: 7 }
  expect anchor_step(window) == 2 and start_of(window, 2) == 0
}
