fn at_times(times: [Int]) -> List<Sample> {
  samples_of(times.map(at => Reading { at, value: 1.0 }))
}

test "missing readings are left out, zeros are kept, and the rest are put in order" {
  readings = [
    Reading { at: 3, value: 0.0 },
    Reading { at: 2, value: none },
    Reading { at: 1, value: 5.0 },
  ]

  expect samples_of(readings) == [Sample { at: 1, value: 5.0 }, Sample { at: 3, value: 0.0 }]
}

test "a span has its first offset and not its last" {
  samples = at_times([7, 8, 8, 10, 11, 12])
  expect around(samples, 10, Span { from: -2, to: 2 }).map(sample => sample.at) == [8, 8, 10, 11]
}

test "searching agrees with looking at every sample" (times: List<Int>, at: Int, span: Span) {
  samples = at_times(times)
  expect around(samples, at, span)
    == samples.filter(sample => span.from <= i128(sample.at) - at < span.to)
}

test "the values in several pieces are listed once each, and those between them aren't" {
  samples = [4, 5, 6, 8, 8, 9].map(at => Sample { at, value: F64(at) })
  pieces = [Span { from: -6, to: -4 }, Span { from: -2, to: -1 }]
  expect values_in(samples, 10, pieces) == [4.0, 5.0, 8.0, 8.0]
  expect values_in(samples, 10, []).is_empty()
}

test "no samples have no mean" {
  expect mean([]) is none
  expect mean([Sample { at: 1, value: 2.0 }, Sample { at: 1, value: 5.0 }]) == 3.5
}
