import lineup { Baseline, Cycle, Lineup, Measure, Offset, Reading, Window }

// Returns a reading for each of the days 0, 1, 2 and so on.
pub fn daily(values: [F64?]) -> List<Reading> {
  List.filled_by(values.size, at => Reading { at, value: values[at] })
}

// Returns readings whose values are their days, so that a result shows where each one went.
pub fn numbered(days: Size) -> List<Reading> {
  List.filled_by(days, at => Reading { at, value: F64(at) })
}

pub fn days(before: Int, after: Int) -> Window { Window { before, after, step: 1 } }

// Returns a baseline over the offsets from `from` up to `to`.
pub fn between(
  from: Int,
  to: Int,
  measure: Measure = :difference,
  min_readings: Int = 1,
  cycle: Cycle? = none,
) -> Baseline {
  Baseline { from, to, min_readings, measure, cycle }
}

pub fn cycle_of(length: Int, min_readings: Int = 1) -> Cycle { Cycle { length, min_readings } }

// Which of a result's figures to look at.
pub type Figures = values | totals

fn offsets_of(found: Lineup, figures: Figures) -> [Offset] {
  if figures is :totals { found.totals } else { found.offsets }
}

pub fn means(found: Lineup, figures: Figures = :values) -> List<F64?> {
  offsets_of(found, figures).map(offset => offset.summary?.mean)
}

pub fn counts(found: Lineup, figures: Figures = :values) -> List<Int> {
  offsets_of(found, figures).map(offset => Int(offset.count))
}

// Shows each used anchor's figures, with a dash where it has none.
pub fn rows(found: Lineup, figures: Figures = :values) -> List<Text> {
  found.used.map(track => {
    row = if figures is :totals { track.totals } else { track.values }
    cells = row.map(figure => figure.map(number => "{number}") else "-")
    "{track.anchor}: {cells.join(" ")}"
  })
}

pub fn reasons(found: Lineup) -> List<Text> {
  found.excluded.map(exclusion => "{exclusion.anchor}: {exclusion.reason}")
}
