// A shop asks what its sales typically do in the week before and after a price cut.
import lineup { Baseline, Reading, Window }
import time { Date }

// Units sold each day from 1 March 2026. A dash is a day whose figure was lost.
const sales = """
  40 42 38 41 39 43 40  41 39 40 42 38 37 36
  58 55 52 50 47 46 45  44 45 43 44  - 41 40
  63 60  - 54 52 49 48  47 46 45 66 63 59 56
  54 52 51 50 49 50 48  49 50 48 49 50 49 48
  """

const price_cuts: List<Text> = ["2026-03-03", "2026-03-15", "2026-03-29", "2026-04-08"]

fn day_number(date: Str) -> Int {
  (Date.parse(date) else panic("not a date: {date}")).day_number()
}

data NotAFigure { figure: Text }

fn units_sold(figure: Str) -> F64? {
  if figure == "-" { return none }
  figure.to_float() else fail NotAFigure { figure }
}

fn percent(change: F64) -> Text { "{change.to_fixed(1)}%".pad_start(8) }

fn main() {
  var readings = List<Reading>()
  for figure in sales.words() {
    readings.push(Reading {
      at: day_number("2026-03-01") + readings.size,
      value: units_sold(figure),
    })
  }

  found = lineup.line_up(
    readings,
    price_cuts.map(date => day_number(date)),
    Window { before: 7, after: 7, step: 1 },
    :midpoint,
    Baseline { from: -7, to: 0, min_readings: 4, measure: :percent_change },
  )

  Console.print("day  cuts  median  lowest highest")
  for offset in found.offsets {
    figures = if offset.summary is some(summary) {
      percent(summary.median) + percent(summary.min) + percent(summary.max)
    } else {
      "  no readings"
    }

    Console.print("{offset.offset}".pad_start(3) + "{offset.count}".pad_start(6) + figures)
  }

  for exclusion in found.excluded {
    Console.print("Left out {price_cuts[exclusion.anchor]}: {exclusion.reason}")
  }
}
