// Compares the package with a slow model that asks about one reading and one anchor at a time, and
// checks the rules in NOTES.md directly. The numbers are small so that windows often collide.
import lineup {
  Baseline, Cycle, Lineup, Measure, Offset, Overlap, Reading, Reason, Shortfall, Track, Window,
  line_up,
}

type Time = Int where 0 <= it <= 24
type Amount = Int where -2 <= it <= 9
type Few = Int where 0 <= it <= 3
type Reach = Int where 0 <= it <= 9

data Case {
  daily: [Amount?; 25],
  extra: List<(Time, Amount?)>,
  anchors: List<Time>,
  steps_before: Few,
  steps_after: Few,
  step: Few,
  overlap: Overlap,
  baseline: (Few, Reach, Few, Measure)?,
  further_back: Reach?,
  cycle: (Reach, Few)?,
} where step > 0 and steps_before + steps_after > 0

data Model {
  readings: List<Reading>,
  anchors: List<Int>,
  window: Window,
  overlap: Overlap,
  baseline: Baseline?,
}

fn reading(at: Int, amount: Amount?) -> Reading { Reading { at, value: amount.map(n => F64(n)) } }

fn Case.model(self) -> Model {
  Model {
    readings: @extra.map(((at, amount)) => reading(at, amount))
      + List.filled_by(25, at => reading(at, @daily[at])),
    anchors: @anchors.map(at => Int(at)),
    window: Window { before: @steps_before * @step, after: @steps_after * @step, step: @step },
    overlap: @overlap,
    baseline: @baseline.map(((gap, length, needed, measure)) => {
      to = -gap - (@further_back else 0)
      cycle = @cycle.map(((steps, least)) => Cycle {
        length: (steps + 1) * @step,
        min_readings: least + 1,
      })

      Baseline { from: to - length - 1, to, min_readings: needed + 1, measure, cycle }
    }),
  }
}

fn Model.run(self) -> Lineup { line_up(@readings, @anchors, @window, @overlap, @baseline) }

fn Model.run_with_totals(self) -> Lineup {
  line_up(@readings, @anchors, @window, @overlap, @baseline, with_totals: true)
}

fn Model.reaches(self, anchor: Int, time: Int) -> Bool {
  -@window.before <= time - @anchors[anchor] < @window.after
}

fn Model.owns(self, anchor: Int, time: Int) -> Bool {
  if @overlap is not :midpoint { return @reaches(anchor, time) }
  rivals = List.filled_by(@anchors.size, other => other).filter(other => @reaches(other, time))
  rivals.min_by(other => ((time - @anchors[other]).abs(), -@anchors[other], other)) == anchor
}

fn Model.collide(self, anchor: Int, other: Int) -> Bool {
  anchor != other and any time in -10..35 { @reaches(anchor, time) and @reaches(other, time) }
}

fn Model.asks_for(self, anchor: Int, time: Int) -> Bool {
  @baseline is some(baseline) and baseline.from <= time - @anchors[anchor] < baseline.to
}

// The two kinds of time that a baseline does without, unless windows are shared.
fn Model.is_skipped(self, anchor: Int, time: Int) -> Bool {
  count = @anchors.size
  is_in_other_window = count.any_below(other => other != anchor and @reaches(other, time))
  is_in_any_window = count.any_below(other => @reaches(other, time))
  is_asked_earlier =
    count.any_below(other => @anchors[other] < @anchors[anchor] and @asks_for(other, time))
  (is_in_other_window and not @owns(anchor, time)) or (not is_in_any_window and is_asked_earlier)
}

fn Model.values_where(self, is_wanted: fn(Int) -> Bool) -> List<F64> {
  @readings.filter(each_one => is_wanted(each_one.at)).filter_map(each_one => each_one.value)
}

fn Model.is_in_baseline(self, anchor: Int, time: Int) -> Bool {
  @asks_for(anchor, time) and (@overlap is :share or not @is_skipped(anchor, time))
}

// The readings in an anchor's baseline whose steps are a whole number of cycles from this one.
fn Model.values_at_place(self, anchor: Int, step: Int, cycle: Cycle) -> List<F64> {
  @values_where(time => {
    steps_apart = step - (time - @anchors[anchor]).floor_div(@window.step)
    @is_in_baseline(anchor, time) and steps_apart * @window.step % cycle.length == 0
  })
}

fn measured(number: F64, measure: Measure, level: F64) -> F64 {
  match measure {
    :difference => number - level
    :ratio => number / level
    :percent_change => (number / level - 1.0) * 100.0
  }
}

fn average(values: [F64]) -> F64? {
  if values.is_empty() { none } else { values.sum() / F64(values.size) }
}

// The mean as a ratio or a percent change sees it.
fn divisor(values: [F64]) -> F64? {
  level = try average(values)
  largest = try values.map(value => value.abs()).max()
  if level.abs() <= 1e-12 * largest { 0.0 } else { level }
}

// With each gap between the sorted values cut in four, a quartile falls on one of the cuts.
fn quartile(column: [F64], quarters: Int) -> F64? {
  if column.is_empty() { return none }
  cut = (column.size - 1) * quarters
  average(List.filled_by(4, k => column[(cut + k) / 4]))
}

fn Model.values_for(self, anchor: Int) -> List<F64?> fails Reason {
  at = @anchors[anchor]
  if @overlap is :midpoint and @anchors.find(at) is some(first) and first != anchor {
    fail :same_time_as(first)
  }

  for other in 0..@anchors.size {
    if @overlap is :drop and @collide(anchor, other) { fail :overlaps(other) }
  }

  var values = List<F64?>()
  for step in -@window.before / @window.step..@window.after / @window.step {
    values.push(average(@values_where(time => {
      (time - at).floor_div(@window.step) == step and @owns(anchor, time)
    })))
  }

  if values.all(value => value is none) { fail :no_readings }

  baseline = @baseline else return values
  earlier = @values_where(time => @is_in_baseline(anchor, time))
  if earlier.size < baseline.min_readings {
    fail :too_little_baseline(Shortfall { found: earlier.size, needed: baseline.min_readings })
  }

  if baseline.cycle is some(cycle) {
    by_place = List.filled_by(values.size, k => {
      matching = @values_at_place(anchor, k - @window.before / @window.step, cycle)
      expected = try average(matching)
      is_usable = matching.size >= cycle.min_readings
        and (baseline.measure is :difference or (try divisor(matching)) > 0.0)
      if is_usable { measured(try values[k], baseline.measure, expected) } else { none }
    })

    if by_place.all(value => value is none) { fail :no_matching_baseline }
    return by_place
  }

  level = earlier.sum() / F64(earlier.size)
  if baseline.measure is not :difference and divisor(earlier) is some(named) and named <= 0.0 {
    fail :baseline_not_positive(named)
  }

  values.map(value => value.map(number => measured(number, baseline.measure, level)))
}

// Each total is added up afresh, and needs every value from offset 0 through its own.
fn Model.totals_of(self, values: [F64?]) -> List<F64?> {
  zero = @window.before / @window.step
  List.filled_by(values.size, k => {
    if k < zero { return none }
    terms = values[zero..k + 1]
    if terms.has(none) { none } else { terms.filter_map(value => value).sum() }
  })
}

// The model rounds in a different order.
fn is_close(actual: F64?, expected: F64?) -> Bool {
  if actual is some(a) and expected is some(b) { (a - b).abs() < 1e-9 } else { actual == expected }
}

fn expect_values_to_agree(model: Model) {
  found = model.run()
  var tracks = List<List<F64?>>(), excluded = 0
  for anchor in 0..model.anchors.size {
    values = model.values_for(anchor) catch reason {
      exclusion = found.excluded[excluded]
      expect exclusion.anchor == anchor
      if reason is :overlaps(_) {
        // It may name any of the anchors that it overlaps.
        expect exclusion.reason is :overlaps(other) and model.collide(anchor, other)
      } else {
        expect exclusion.reason == reason
      }

      excluded += 1
      continue
    }

    track = found.used[tracks.size]
    expect track.anchor == anchor and track.values.size == values.size
    for k, value in values { expect is_close(track.values[k], value) }
    tracks.push(values)
  }

  expect found.used.size == tracks.size and found.excluded.size == excluded
  expect_summaries_of(tracks, found.offsets, model.window)

  totals = tracks.map(values => model.totals_of(values))
  totaled = model.run_with_totals()
  for index, expected in totals {
    actual = totaled.used[index].totals
    expect actual.size == expected.size
    for k, total in expected { expect is_close(actual[k], total) }
  }

  expect_summaries_of(totals, totaled.totals, model.window)
}

fn expect_summaries_of(tracks: [List<F64?>], offsets: [Offset], window: Window) {
  Window { before, after, step } = window
  expect offsets.size * step == before + after
  for k, offset in offsets {
    column = tracks.filter_map(values => values[k]).sorted()
    middle = column[max(column.size - 1, 0) / 2..min(column.size / 2 + 1, column.size)]
    expect offset.offset == k * step - before and offset.count == column.size
    expect is_close(offset.summary?.mean, average(column))
    expect is_close(offset.summary?.median, average(middle))
    expect is_close(offset.summary?.min, column.first())
    expect is_close(offset.summary?.max, column.last())
    expect is_close(offset.summary?.lower_quartile, quartile(column, 1))
    expect is_close(offset.summary?.upper_quartile, quartile(column, 3))
  }
}

test "it agrees with the model" (case: Case) { expect_values_to_agree(case.model()) }

fn expect_spans_to_agree(model: Model) {
  for track in model.run().used {
    at = model.anchors[track.anchor]
    pieces = track.baseline?.spans else []
    expect pieces.all(piece => piece.from < piece.to)
    expect every k in 1..pieces.size { pieces[k - 1].to < pieces[k].from }
    for offset in -25..15 {
      expect (track.span.from <= offset < track.span.to) == model.owns(track.anchor, at + offset)
      expect pieces.any(piece => piece.from <= offset < piece.to)
        == model.is_in_baseline(track.anchor, at + offset)
    }

    earlier = model.values_where(time => model.is_in_baseline(track.anchor, time))
    expect (track.baseline?.count else 0) == earlier.size
    expect is_close(track.baseline?.mean, average(earlier))

    places = track.baseline?.places else []
    if model.baseline?.cycle is some(cycle) {
      expect places.size == track.values.size
      for k, place in places {
        step = k - model.window.before / model.window.step
        matching = model.values_at_place(track.anchor, step, cycle)
        expect place.count == matching.size and is_close(place.mean, average(matching))
      }
    } else {
      expect places.is_empty()
    }
  }
}

test "a track reports the spans and the baseline that the model gives it" (case: Case) {
  expect_spans_to_agree(case.model())
}

// Generated cases seldom break a baseline into several pieces, and many of these do.
test "distant baselines agree with the model, wherever the windows in their way fall" {
  overlap = each(Overlap.midpoint, Overlap.drop)
  (before, after) = each((0, 1), (1, 0), (1, 1), (1, 2))
  (from, to) = each((-20, -8), (-16, -12), (-12, -2), (-12, -1))
  readings = List.filled_by(25, at => Reading { at, value: F64(at * at) })
  window = Window { before, after, step: 1 }
  baseline = Baseline { from, to, min_readings: 1, measure: :difference }
  for chosen in 0..256 {
    var anchors = List<Int>()
    for k, at in [22, 2, 4, 4, 5, 8, 11, 19] {
      if ((chosen >> k) & 1) == 1 { anchors.push(at) }
    }

    expect_spans_to_agree(Model { readings, anchors, window, overlap, baseline })
  }
}

// Generated cases seldom have enough readings at a place, and most of these do.
test "cycles agree with the model, whether they're shorter than the window or longer" {
  step = each(1, 2, 3)
  cycle = Cycle { length: step * each(1, 2, 3, 4, 5, 7), min_readings: each(1, 3) }
  (from, to) = each((-23, -10), (-17, 0))
  model = Model {
    readings: List.filled_by(
      90,
      k => reading(k * k % 61, if k % 9 == 0 { none } else { k % 12 - 2 }),
    ),
    anchors: [44, 19, 30, 33],
    window: Window { before: step, after: 3 * step, step },
    overlap: each(Overlap.share, Overlap.midpoint),
    baseline: Baseline { from, to, min_readings: 1, measure: each(Measure.all), cycle },
  }

  expect_values_to_agree(model)
  expect_spans_to_agree(model)
}

// A cycle with many times more places than readings is sorted another way, and generated windows
// are too short for that. Some of these readings share a place, and one pair of them cancels.
test "cycles with few readings among many places agree with the model" {
  step = each(1, 2)
  cycle = Cycle { length: each(24, 48, 96, 144, 300), min_readings: each(1, 2) }
  earlier = [(2, 4e12), (3, 2.0), (51, 6.0), (98, 4.0 - 4e12), (110, 8.0)]
  later = [(194, 1.0), (195, 3.0), (206, 5.0), (230, 7.0), (243, 9.0), (290, 2.0), (291, 4.0)]
  model = Model {
    readings: (earlier[..] + later).map(((at, value)) => Reading { at, value }),
    anchors: [201, 60],
    window: Window { before: 10, after: each(10, 120), step },
    overlap: each(Overlap.share, Overlap.midpoint),
    baseline: Baseline {
      from: -200,
      to: -90,
      min_readings: 1,
      measure: each(:ratio, :percent_change),
      cycle,
    },
  }

  expect_values_to_agree(model)
  expect_spans_to_agree(model)
}

// Generated amounts are too alike for a mean to count as zero, unless it's exactly that.
test "baselines with large readings that cancel agree with the model" {
  amounts = [-4e12, -8.0, 8.0, 40.0, 4e12]
  values = [each(amounts), 4.0, each(amounts), 4.0, each(amounts), 4.0, 2.0, 6.0]
  cycle: Cycle? = each(none, Cycle { length: 2, min_readings: 1 })
  expect_values_to_agree(Model {
    readings: List.filled_by(values.size, at => Reading { at, value: values[at] }),
    anchors: [6],
    window: Window { before: 0, after: 2, step: 1 },
    overlap: :share,
    baseline: Baseline {
      from: -6,
      to: 0,
      min_readings: 1,
      measure: each(:ratio, :percent_change),
      cycle,
    },
  })
}

// This takes the model's small cases to windows and baselines of any length.
test "a finer unit of time changes no value, count or reason" (case: Case) {
  model = case.model()
  scale = each(1001, 1 << 58)
  Window { before, after, step } = model.window
  finer = Model {
    readings: model.readings.map(each_one => Reading { ..each_one, at: each_one.at * scale }),
    anchors: model.anchors.map(at => at * scale),
    window: Window { before: before * scale, after: after * scale, step: step * scale },
    overlap: model.overlap,
    baseline: model.baseline.map(baseline => {
      cycle = baseline.cycle.map(each_one => Cycle { ..each_one, length: each_one.length * scale })
      Baseline { ..baseline, from: baseline.from * scale, to: baseline.to * scale, cycle }
    }),
  }.run()

  found = model.run()
  expect finer.excluded == found.excluded
  expect finer.used.map(track => (track.values, track.baseline?.count, track.baseline?.places))
    == found.used.map(track => (track.values, track.baseline?.count, track.baseline?.places))
  expect finer.offsets
    == found.offsets.map(offset => Offset { ..offset, offset: offset.offset * scale })
}

// Scaling by a power of two rounds nothing, so the results have to match exactly.
test "a change of unit scales values and differences, and no ratio or percent" (case: Case) {
  model = case.model()
  power = each(-900, -40, 40, 900)
  readings = model.readings.map(each_one => {
    Reading { ..each_one, value: each_one.value.map(value => value.ldexp(power)) }
  })

  is_relative = model.baseline is some(baseline) and baseline.measure is not :difference
  expected = model.run().used.flat_map(track => track.values).map(value => {
    if is_relative { value } else { value.map(number => number.ldexp(power)) }
  })

  expect Model { ..model, readings }.run().used.flat_map(track => track.values) == expected
}

test "missing readings and the order of readings change nothing" (case: Case) {
  model = case.model()
  present = model.readings.filter(each_one => each_one.value is not none)
  expect Model { ..model, readings: present.reversed() }.run() == model.run()
}

test "at the midpoint, a reading that any window reaches shows up exactly once" (
  case: Case,
  at: Time,
) {
  model = Model { ..case.model(), readings: [reading(at, 1)], overlap: :midpoint, baseline: none }
  is_reached = model.anchors.size.any_below(anchor => model.reaches(anchor, at))
  expect model.run().offsets.sum(offset => offset.count) == if is_reached { 1 } else { 0 }
}

test "unless windows are shared, changing a reading changes at most one anchor" (
  case: Case,
  at: Time,
) {
  model = Model { ..case.model(), overlap: each(Overlap.midpoint, Overlap.drop) }
  before = Model { ..model, readings: model.readings + [reading(at, 8)] }.run()
  after = Model { ..model, readings: model.readings + [reading(at, 9)] }.run()
  expect after.used.count(track => not before.used.has(track)) <= 1
}

test "the same events give the same result at either end of time" (case: Case) {
  model = case.model()
  shift = each(Int.min_value(), Int.max_value() - 24)
  readings = model.readings.map(each_one => Reading { ..each_one, at: each_one.at + shift })
  expect Model { ..model, readings, anchors: model.anchors.map(at => at + shift) }.run()
    == model.run()
}

test "asking for totals changes nothing else" (case: Case) {
  model = case.model()
  totaled = model.run_with_totals()
  used = totaled.used.map(track => Track { ..track, totals: [] })
  expect Lineup { ..totaled, used, totals: [] } == model.run()
}
