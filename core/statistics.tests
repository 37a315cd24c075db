test "no values have no mean and no summary" {
  expect mean([]) is none
  expect summarize([]) is none
}

test "a summary interpolates between neighboring values" {
  expect summarize([10.0, 1.0, 3.0, 2.0]) == Summary {
    mean: 4.0,
    min: 1.0,
    lower_quartile: 1.75,
    median: 2.5,
    upper_quartile: 4.75,
    max: 10.0,
  }
}

test "every value of a long list counts toward its summary" {
  last = each(100, 1001, 5002, 100_003)

  // The numbers from 0 to `last`, jumbled by a prime.
  values = List.filled_by(last + 1, k => F64(k * 7919 % (last + 1)))
  top = F64(last)
  expect summarize(values) == Summary {
    mean: top / 2.0,
    min: 0.0,
    lower_quartile: top / 4.0,
    median: top / 2.0,
    upper_quartile: top * 0.75,
    max: top,
  }
}

test "the mean of equal values is that value" {
  value = each(0.1, -0.7, 5e-324, F64.max_value(), F64.min_value())
  expect mean(List.filled(each(1..12), value)) == value
}

test "large values cancel without losing small ones" { expect mean([1e100, 3.0, -1e100]) == 1.0 }

fn is_in_order(summary: Summary) -> Bool {
  Summary { mean: average, min: low, lower_quartile, median, upper_quartile, max: high } = summary
  low.is_finite()
    and high.is_finite()
    and low <= average <= high
    and low <= lower_quartile <= median <= upper_quartile <= high
}

test "values at the ends of the range give a finite summary" {
  ends = [F64.min_value(), -1e308, 0.0, 5e-324, 1e308, F64.max_value()]
  values = [each(ends), each(ends), each(ends)]
  expect summarize(values) is some(summary) and is_in_order(summary)
}

test "a summary is finite and in order, whatever the order of its values" (numbers: List<F64>) {
  values = numbers.filter(number => number.is_finite())
  expect summarize(values) == summarize(values.reversed())
  if summarize(values) is some(summary) { expect is_in_order(summary) }
}
