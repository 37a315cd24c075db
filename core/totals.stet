// Adds up one anchor's values, step by step.

// Returns a total for each value: the sum of those from position `first` through its own. The
// totals end at a missing value, which would otherwise count as zero, and at a sum that overflows.
pub fn running(values: [F64?], first: Size) -> List<F64?> {
  require first <= values.size
  claim add_up(result, values, first)
  claim skip_nothing(result, values, first)

  var totals: List<F64?> = List.filled(values.size, none), total = 0.0
  for k in first..values.size {
    // `total` is the previous step's total, or zero at first.
    invariant k == first or identical(totals[k - 1], total)
    invariant k > first or identical(total, 0.0)

    value = values[k] else break
    total += value
    if not total.is_finite() { break }
    totals[k] = total
  }

  totals
}

// Whether each total is the one before it plus its own value, starting from zero at `first`.
pub spec fn add_up(totals: [F64?], values: [F64?], first: Int) -> Bool {
  totals.size == values.size
    and every k, total in totals { identical(total, next_total(totals, values, first, k)) }
}

spec fn next_total(totals: [F64?], values: [F64?], first: Int, k: Int) -> F64? {
  if k < first { return none }
  so_far = if k == first { 0.0 } else { try (try totals.get(k - 1)) }
  sum = so_far + try (try values.get(k))
  if sum.is_finite() { sum } else { none }
}

// Whether each total is finite, and has a value at every step that it covers. This doesn't depend
// on how they're added up.
pub spec fn skip_nothing(totals: [F64?], values: [F64?], first: Int) -> Bool {
  every k, total in totals {
    if total is some(number) {
      number.is_finite()
        and 0 <= first <= k < values.size
        and every j in first..k + 1 { values[j] is not none }
    }
  }
}
