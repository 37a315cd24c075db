// An excluded anchor takes no time for steps that hold none of its readings. To show that without a
// clock, these tests cut windows with far more steps than could ever be visited or stored. They
// call `cut_track`, since `line_up` has to list each step once, even if no anchor is used.

const stretch = 1 << 50

type Time = Int where 0 <= it <= 9
type Few = Int where 0 <= it <= 3

table Amount | value: F64 {
  negative   | -1.0
  zero       | 0.0
  tiny       | 1e-300
  one        | 1.0
  huge       | 1e300
}

// Each anchor that's excluded has to get the same reason when every time is stretched, but the step
// stays 1. Returns the reasons.
fn expect_same_exclusions(
  readings: [Reading],
  anchors: [Int],
  window: Window,
  overlap: Overlap,
  baseline: Baseline,
) -> List<Reason> {
  require window.step == 1

  samples = series.samples_of(readings.map(one => Reading { ..one, at: one.at * stretch }))
  times = anchors.map(at => at * stretch)
  events = timeline.events_of(times)
  wide = Window { before: window.before * stretch, after: window.after * stretch, step: 1 }
  long = Baseline {
    ..baseline,
    from: baseline.from * stretch,
    to: baseline.to * stretch,
    cycle: baseline.cycle.map(cycle => Cycle { ..cycle, length: cycle.length * stretch }),
  }

  call = Call { samples, anchors: times, window: wide, overlap, baseline: long }
  excluded = line_up(readings, anchors, window, overlap, baseline).excluded
  for left_out in excluded {
    _ = call.cut_track(events, left_out.anchor) catch reason {
      expect reason == left_out.reason
      continue
    }

    panic("anchor {left_out.anchor} is used")
  }

  excluded.map(left_out => left_out.reason)
}

test "each reason that follows from a baseline is found among any number of empty steps" {
  short = Reason.too_little_baseline(Shortfall { found: 1, needed: 2 })
  (earlier, min_readings, length, reason) = each<(F64, Int, Int?, Reason)>(
    (1.0, 2, none, short),
    (1.0, 2, 1, short),
    (-1.0, 1, none, Reason.baseline_not_positive(-1.0)),
    (-1.0, 1, 1, Reason.no_matching_baseline),
    (1.0, 1, 100, Reason.no_matching_baseline),
    (1e-300, 1, none, Reason.overflow),
    (1e-300, 1, 3, Reason.overflow),
  )

  readings = [Reading { at: 2, value: earlier }, Reading { at: 5, value: 1e300 }]
  cycle = length.map(steps => Cycle { length: steps, min_readings: 1 })
  baseline = Baseline { from: -3, to: -2, min_readings, measure: :ratio, cycle }
  window = Window { before: 2, after: 2, step: 1 }
  expect expect_same_exclusions(readings, [5], window, each(Overlap.all), baseline) == [reason]
}

test "any anchor that's excluded is excluded among any number of empty steps" (
  amounts: [Amount?; 10],
  anchors: List<Time>,
  sides: (Few, Few),
  overlap: Overlap,
  asked: (Few, Time, Few, Measure),
  repeats: (Time, Few)?,
) {
  (gap, length, needed, measure) = asked
  cycle = repeats.map(((steps, least)) => Cycle { length: steps + 1, min_readings: least + 1 })
  _ = expect_same_exclusions(
    List.filled_by(10, at => Reading { at, value: amounts[at]?.value }),
    anchors.map(at => Int(at)),
    Window { before: sides.0, after: sides.1 + 1, step: 1 },
    overlap,
    Baseline { from: -gap - length - 1, to: -gap, min_readings: needed + 1, measure, cycle },
  )
}
