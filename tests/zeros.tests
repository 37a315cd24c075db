// Baselines whose readings come to nothing, though their floats may leave a little over.
import lineup { Baseline, Cycle, Level, Measure, Overlap, Place, Reading, Span, line_up }
import ./helpers { between, counts, daily, days, means, reasons, rows }

const net_sales = [-19.99, -5.01, 25.0]

// Days 0 to 2 are the baseline of an anchor on day 3, and days 10 to 12 of one on day 13.
fn two_events(first: [F64]) -> List<Reading> {
  daily([first[0], first[1], first[2], 10.0] + List.filled(6, none) + [10.0, 10.0, 10.0, 11.0])
}

test "a baseline that comes to zero excludes its anchor, on whichever side its floats fall" {
  sign = each(1.0, -1.0)
  (measure, mean) = each((Measure.percent_change, 10.0), (Measure.ratio, 1.1))
  readings = two_events(net_sales.map(amount => sign * amount))
  found = line_up(readings, [3, 13], days(0, 1), :share, between(-3, 0, measure, min_readings: 3))
  expect reasons(found) == ["0: its baseline of 0 isn't above zero"]
  expect counts(found) == [1] and means(found) == [mean]
}

test "a difference is still taken from a baseline that comes to zero, and from its mean as it is" {
  baseline = between(-3, 0, :difference, min_readings: 3)
  found = line_up(two_events(net_sales), [3, 13], days(0, 1), :share, baseline)
  expect rows(found) == ["0: 10", "1: 1"]

  readings = two_events([1e12, -1e12, 1.5])
  expect means(line_up(readings, [3], days(0, 1), :share, baseline)) == [9.5]
}

test "a small mean is used if it's more than 1e-12 of its own largest reading" {
  (first, value) = each(([1e12, -1e12, 6.0], 5.0), ([1e-20, 1e-20, 1e-20], 1e21))
  baseline = between(-3, 0, :ratio, min_readings: 3)
  expect means(line_up(two_events(first), [3], days(0, 1), :share, baseline)) == [value]
}

test "the reason names 0 for a mean that counts as zero, and any other mean as it is" {
  (first, named) = each(
    ([1e12, -1e12, 1.5], "0"),
    ([1e12, -1e12, 3.0], "0"),
    ([1e12, -1e12, -3.0], "0"),
    ([-2e12, 1e12, 1e12 + 6.0], "0"),
    ([-0.0, -0.0, -0.0], "0"),
    ([1e10, -1e10, 0.01], "0"),
    ([1e12, -1e12, -6.0], "-2"),
    ([-1.0, -2.0, -3.0], "-2"),
  )

  baseline = between(-3, 0, :ratio, min_readings: 3)
  expect reasons(line_up(two_events(first), [3], days(0, 1), :share, baseline))
    == ["0: its baseline of {named} isn't above zero"]
}

test "only the readings that are left to a baseline decide whether it counts as zero" {
  readings = daily([1e13, -1e13, 3.0, 3.0, none, 6.0])
  baseline = between(-5, 0, :ratio)
  too_little = "0: too little baseline (0 of 1 reading)"
  expect reasons(line_up(readings, [0, 5], days(0, 2), :share, baseline))
    == [too_little, "1: its baseline of 0 isn't above zero"]

  found = line_up(readings, [0, 5], days(0, 2), each(Overlap.midpoint, Overlap.drop), baseline)
  expect reasons(found) == [too_little] and rows(found) == ["1: 2 -"]
  expect found.used[0].baseline == Level { spans: [Span { from: -3, to: 0 }], count: 2, mean: 3.0 }
}

const every_other_day = Baseline {
  from: -6,
  to: 0,
  min_readings: 3,
  measure: :percent_change,
  cycle: Cycle { length: 2, min_readings: 3 },
}

// The even days before day 6 come to zero, and the odd ones have `usual`.
fn alternating(usual: F64, last: F64) -> List<Reading> {
  daily([net_sales[0], usual, net_sales[1], usual, net_sales[2], usual, 10.0, last])
}

test "a place that comes to zero gives no value and no totals, and its mean is still reported" {
  readings = alternating(10.0, 11.0)
  found = line_up(readings, [6], days(0, 2), :share, every_other_day, with_totals: true)
  expect rows(found) == ["0: - 10"] and found.used[0].totals == [none, none]
  expect found.used[0].baseline?.places
    == [Place { count: 3, mean: 5.921189464667501e-16 }, Place { count: 3, mean: 10.0 }]
  expect reasons(line_up(readings, [6], days(0, 1), :share, every_other_day))
    == ["0: no matching baseline"]
}

test "each place is judged by its own readings" {
  expect rows(line_up(alternating(1e-20, 2e-20), [6], days(0, 2), :share, every_other_day))
    == ["0: - 100"]
}

type Cents = Int where -100_000_000 <= it <= 100_000_000

// Whole cents add up exactly, so they say what the floats can't.
test "sales are divided by exactly when their cents come to more than nothing" (
  sales: List<Cents>,
) {
  // The mean is a cent below zero, zero or a cent above.
  net = each(-1, 0, 1) * (sales.size + 1)
  cents = sales.map(amount => Int(amount)) + [net - sales.sum(amount => Int(amount))]
  per_unit = each(100.0, 3.0, 1e-200, 1e200)
  readings = daily((cents + [500]).map(amount => F64(amount) / per_unit))
  baseline = Baseline {
    from: -cents.size,
    to: 0,
    min_readings: 1,
    measure: each(Measure.ratio, Measure.percent_change),
    cycle: each(none, Cycle { length: 1, min_readings: 1 }),
  }

  expect counts(line_up(readings, [cents.size], days(0, 1), :share, baseline))
    == [if net > 0 { 1 } else { 0 }]
}
