// Lemmas for the proofs in lineup.stet.

part of lineup

proof fn filter_twice(samples: [Sample], at: Int, span: Span, k: Int, step: Span, window: Window) {
  require step.from == k * window.step - window.before and step.to == step.from + window.step
  claim identical(
    samples
      .filter(sample => span.covers(sample.at - at))
      .filter(sample => step.covers(sample.at - at)),
    samples.filter(sample => is_in_step(span, k, sample.at - at, window)),
  )
}

proof fn kept_means_agree(call: Call, at: Int, span: Span) {
  require every offset: Int { span.covers(offset) == call.keeps(at, offset) }
  claim every k: Int {
    identical(call.kept_mean(at, k), step_mean(call.samples, at, span, k, call.window))
  }
}

// A sample that's kept is in one of the window's steps.
proof fn has_a_value(samples: [Sample], at: Int, span: Span, window: Window, values: [F64?]) {
  require window.is_valid() and values.size == window.step_count()
  require any sample in samples {
    span.covers(sample.at - at) and window.reaches(sample.at - at)
  }

  require every k, value in values {
    (value is not none) == any sample in samples { is_in_step(span, k, sample.at - at, window) }
  }

  claim any value in values { value is not none }

  first = samples.find_where(
    sample => span.covers(sample.at - at) and window.reaches(sample.at - at)
  ) else return
  step = (samples[first].at - at + window.before) / window.step
  prove 0 <= step < values.size and is_in_step(span, step, samples[first].at - at, window)
}

proof fn baseline_values_agree(call: Call, at: Int, pieces: [Span]) {
  require every offset: Int {
    spans.cover(pieces, offset) == call.looks_back_to(at, offset)
  }

  claim identical(
    call.baseline_values(at),
    call.samples.filter(sample => spans.cover(pieces, sample.at - at)).map(sample => sample.value),
  )
}

// Whether no reason with a lower rank than this is true of the anchor.
spec fn Call.is_clear_before(self, row: Int, anchor: Size) -> Bool {
  every other: Reason { rank(other) >= row or not @applies(other, anchor) }
}

proof fn reasons_for_whole(call: Call, anchor: Size, values: [F64?], measure: Measure, mean: F64) {
  require anchor < call.anchors.size
    and call.window.is_valid()
    and values.size == call.window.step_count()
  require call.baseline is some(asked) and asked.measure == measure and asked.cycle is none

  spec at = call.anchors[anchor]

  require identical(statistics.mean(call.baseline_values(at)), mean)
  require every k, value in values { identical(value, call.kept_mean(at, k)) }

  claim call.applies(:overflow, anchor) == any value in values {
    value is some(number) and not baselines.measure_one(number, measure, mean).is_finite()
  }
}

proof fn places_agree(call: Call, at: Int, pieces: [Span], tallies: [Tally]) {
  require every offset: Int {
    spans.cover(pieces, offset) == call.looks_back_to(at, offset)
  }

  spec earlier = call.samples.filter(sample => spans.cover(pieces, sample.at - at))

  require call.baseline?.cycle is some(cycle) and every k, tally in tallies {
    cycles.sums_up(tally, cycles.values_for(cycle, call.window, k, earlier, at))
  }

  claim every k, tally in tallies { cycles.sums_up(tally, call.place_values(at, k)) }

  prove identical(earlier, call.samples.filter(sample => call.looks_back_to(at, sample.at - at)))
}

// Whether these are the anchor's unmeasured values and its places, and the call's measure and
// cycle.
spec fn Call.is_measuring(
  self,
  at: Int,
  values: [F64?],
  measure: Measure,
  cycle: Cycle,
  tallies: [Tally],
) -> Bool {
  @window.is_valid()
    and values.size == @window.step_count()
    and tallies.size == values.size
    and @baseline is some(asked)
    and asked.measure == measure
    and asked.cycle == cycle
    and cycle.min_readings >= 1
    and (every k, value in values { identical(value, @kept_mean(at, k)) })
    and every k, tally in tallies { cycles.sums_up(tally, @place_values(at, k)) }
}

spec fn measured_at(value: F64?, measure: Measure, cycle: Cycle, tally: Tally) -> F64? {
  baselines.measure_at(try value, measure, cycle, tally)
}

proof fn measures_agree(
  call: Call,
  at: Int,
  values: [F64?],
  measure: Measure,
  cycle: Cycle,
  tallies: [Tally],
) {
  require call.is_measuring(at, values, measure, cycle, tallies)
  claim every k, value in values {
    identical(
      measured_at(value, measure, cycle, tallies[k]),
      if value is some(number) and call.usable_mean(at, k) is some(mean) {
        baselines.measure_one(number, measure, mean)
      } else {
        none
      },
    )
  }
}

proof fn reasons_by_place(
  call: Call,
  anchor: Size,
  values: [F64?],
  measure: Measure,
  cycle: Cycle,
  tallies: [Tally],
) {
  require anchor < call.anchors.size and not call.applies(:no_readings, anchor)
  require call.is_measuring(call.anchors[anchor], values, measure, cycle, tallies)
  claim call.applies(:no_matching_baseline, anchor)
    == every k, value in values { measured_at(value, measure, cycle, tallies[k]) is none }

  claim call.applies(:overflow, anchor) == any k, value in values {
    measured_at(value, measure, cycle, tallies[k]) is some(number) and not number.is_finite()
  }

  measures_agree(call, call.anchors[anchor], values, measure, cycle, tallies)
}

proof fn values_by_place(
  call: Call,
  track: Track,
  values: [F64?],
  measure: Measure,
  cycle: Cycle,
  tallies: [Tally],
) {
  require track.anchor < call.anchors.size

  spec at = call.anchors[track.anchor]

  require call.is_measuring(at, values, measure, cycle, tallies)
  require track.baseline is some(level)
    and identical(level.places, tallies.map(tally => tally.place))
  require track.values.size == values.size and every k, value in values {
    identical(track.values[k], measured_at(value, measure, cycle, tallies[k]))
      and identical(value, step_mean(call.samples, at, track.span, k, call.window))
      and (value is not none)
        == any sample in call.samples { is_in_step(track.span, k, sample.at - at, call.window) }
  }

  claim call.has_right_values(track) and call.shows_samples(track) and call.has_right_places(track)
  claim is_backed_by_places(track, measure, cycle)
  claim measure is :difference or call.divides_by_no_zero(track)
}

// Of the first `count` anchors, returns the first one that no other takes this time from. It's -1
// if no window reaches the time.
spec fn winner(anchors: [Int], count: Int, time: Int, window: Window) -> Int {
  require 0 <= count <= anchors.size
  claim -1 <= result < count
  claim if result < 0 {
    every other in 0..count { not window.reaches(time - anchors[other]) }
  } else {
    window.reaches(time - anchors[result])
      and (every other in 0..result { anchors[other] != anchors[result] })
      and every other in 0..count {
        not collisions.wins(anchors[other], anchors[result], time, window)
      }
  }

  if count == 0 { return -1 }
  best = winner(anchors, count - 1, time, window)
  at = anchors[count - 1]
  is_better = if best < 0 {
    window.reaches(time - at)
  } else {
    collisions.wins(at, anchors[best], time, window)
  }

  if is_better { count - 1 } else { best }
}

proof fn is_listed(used: [Track], excluded: [Exclusion], anchor_count: Int, anchor: Int) {
  require lists_each_once(used, excluded, anchor_count) and 0 <= anchor < anchor_count
  claim (any track in used { track.anchor == anchor })
    or any left_out in excluded { left_out.anchor == anchor }
}

proof fn nothing_is_lost(call: Call, used: [Track], excluded: [Exclusion]) {
  require call.overlap is not :drop and lists_each_once(used, excluded, call.anchors.size)
  require every track in used { call.has_right_span(track) }
  require every left_out in excluded { call.is_first_reason(left_out.reason, left_out.anchor) }
  claim every sample in call.samples { call.accounts_for(sample.at, used, excluded) }

  prove every sample in call.samples { call.accounts_for(sample.at, used, excluded) } by {
    // The winner keeps this time, so it has readings, and only its baseline can exclude it.
    anchor = winner(call.anchors, call.anchors.size, sample.at, call.window)
    if anchor >= 0 { is_listed(used, excluded, call.anchors.size, anchor) }
  }
}

proof fn cuts_agree(call: Call, plain: Lineup, totaled: Lineup) {
  require call.is_as_cut(plain.used, plain.excluded, call.anchors.size)
  require call.is_as_cut(totaled.used, totaled.excluded, call.anchors.size)
  require every track in plain.used { track.totals.is_empty() }
  claim identical(plain.excluded, totaled.excluded)
  claim identical(plain.used, totaled.used.map(track => without_totals(track)))
}

proof fn offsets_agree(window: Window, plain: Lineup, totaled: Lineup) {
  require identical(plain.used, totaled.used.map(track => without_totals(track)))
  require are_steps(plain.offsets, window) and are_steps(totaled.offsets, window)
  require counts_contributors(plain.offsets, plain.used)
    and counts_contributors(totaled.offsets, totaled.used)
  require summarizes_contributors(plain.offsets, plain.used)
    and summarizes_contributors(totaled.offsets, totaled.used)
  claim identical(plain.offsets, totaled.offsets)

  prove every k, offset in plain.offsets { identical(offset, totaled.offsets[k]) } by {
    columns_agree(totaled.used, k)
  }
}

proof fn columns_agree(tracks: [Track], k: Int) {
  spec plain = tracks.map(track => without_totals(track))
  claim identical(
    plain.filter_map(track => try track.values.get(k)),
    tracks.filter_map(track => try track.values.get(k)),
  )
  claim plain.count(track => track.values.get(k) is some(value) and value is not none)
    == tracks.count(track => track.values.get(k) is some(value) and value is not none)
}

proof fn all_are_apart(call: Call, events: [Event], used: [Track]) {
  require timeline.lists_all(events, call.anchors) and call.window.is_valid()
  require if call.baseline is some(asked) { asked.is_valid() }
  require every track in used {
    call.has_right_span(track) and call.has_right_baseline(track)
  }

  require call.overlap is :share
    or every track in used { stays_clear(track, call.anchors, events, call.window) }
  claim call.overlap is :share or every a in used {
    every b in used { a.anchor == b.anchor or are_apart(a, b, call.anchors) }
  }
}
