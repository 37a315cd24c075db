// Means and summaries of finite numbers. Their results are finite too, and don't depend on the
// order of the numbers.
import math
import sorted

// Describes a list of values. The quartiles and the median interpolate between neighboring values.
pub data Summary {
  mean: F64,
  min: F64,
  lower_quartile: F64,
  median: F64,
  upper_quartile: F64,
  max: F64,
}

// Returns none if there are no values.
pub fn mean(values: [F64]) -> F64? {
  claim (result is none) == values.is_empty()

  if values.size <= 1 { return values.first() }
  direct = mean_unless_overflow(values)
  if direct.is_finite() { return direct }

  // The total is too large for a float, though a mean never is. No list has 2^64 items, so the
  // total fits once it's scaled down by that much.
  mean_unless_overflow(values.map(value => value.ldexp(-64))).ldexp(64)
}

fn mean_unless_overflow(values: [F64]) -> F64 {
  count = F64(values.size)
  var total = math.ExactSum.new()
  total.add_all(values)
  estimate = total.value() / count

  // Adding what the estimate left out makes the mean of equal values exactly that value.
  total.add_product(-estimate, count)
  estimate + total.value() / count
}

// Whether the values' mean is so small beside them that it may be just what rounding left over.
pub fn counts_as_zero(average: F64, values: [F64]) -> Bool {
  claim result == is_dwarfed(average, values)

  // Unlike 1e-12, 1e12 is an exact float, and multiplying by it can't underflow.
  size = average.abs() * 1e12
  values.any(value => value.abs() >= size)
}

// Whether a mean's size is at most 1e-12 times the largest size among the values.
pub spec fn is_dwarfed(average: F64, values: [F64]) -> Bool {
  any value in values { average.abs() * 1e12 <= value.abs() }
}

// Returns none if there are no values.
pub fn summarize(values: [F64]) -> Summary? {
  claim (result is none) == values.is_empty()
  claim if result is some(summary) { identical(mean(values), summary.mean) }

  average = try mean(values)
  ranked = sorted.quantiles(values, [0.0, 0.25, 0.5, 0.75, 1.0]) else panic("a value is NaN")
  Summary {
    mean: average,
    min: ranked[0],
    lower_quartile: ranked[1],
    median: ranked[2],
    upper_quartile: ranked[3],
    max: ranked[4],
  }
}
