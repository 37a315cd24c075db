// Adds up one anchor's values, step by step.

// Returns a total for each value: the sum of those from position `first` through its own. The
// totals end at a missing value, which would otherwise count as zero, and at a sum that overflows.
pub fn running(values: [F64?], first: Size) -> List<F64?> {
  require first <= values.size

  var totals: List<F64?> = List.filled(values.size, none), total = 0.0
  for k in first..values.size {
    value = values[k] else break
    total += value
    if not total.is_finite() { break }
    totals[k] = total
  }

  totals
}
