// Lemmas for the proofs in lineup.stet.

part of lineup

proof fn filter_twice(samples: [Sample], at: Int, span: Span, k: Int, window: Window) {
  claim identical(
    samples
      .filter(sample => span.covers(sample.at - at))
      .filter(sample => steps.holds(k, sample.at - at, window)),
    samples.filter(sample => is_in_step(span, k, sample.at - at, window)),
  )
}

proof fn kept_means_agree(call: Call, at: Int, span: Span) {
  require every offset: Int { span.covers(offset) == call.keeps(at, offset) }
  claim every k: Int {
    identical(call.kept_mean(at, k), step_mean(call.samples, at, span, k, call.window))
  }
}

// Whether these are the anchor's unmeasured values, at every step that has one.
spec fn Call.lists_means(self, at: Int, means: [StepValue]) -> Bool {
  @window.is_valid()
    and (every one in means {
      0 <= one.step < @window.step_count() and identical(@kept_mean(at, one.step), one.value)
    })
    and every k in 0..@window.step_count() {
      @kept_mean(at, k) is none or any one in means { one.step == k }
    }
}

proof fn means_agree(call: Call, at: Int, span: Span, kept: [Sample], means: [StepValue]) {
  require call.window.is_valid()
  require every offset: Int { span.covers(offset) == call.keeps(at, offset) }
  require identical(kept, call.samples.filter(sample => span.covers(sample.at - at)))
  require every one in means {
    0 <= one.step < call.window.step_count()
      and identical(steps.mean_at(one.step, kept, at, call.window), one.value)
  }

  require every sample in kept {
    any one in means { steps.holds(one.step, sample.at - at, call.window) }
  }

  claim call.lists_means(at, means)

  kept_means_agree(call, at, span)
  prove every k in 0..call.window.step_count() {
    identical(call.kept_mean(at, k), steps.mean_at(k, kept, at, call.window))
  } by {
    filter_twice(call.samples, at, span, k, call.window)
  }

  prove every k in 0..call.window.step_count() {
    call.kept_mean(at, k) is none or any one in means { one.step == k }
  } by {
    if kept.first_where(sample => steps.holds(k, sample.at - at, call.window)) is some(found)
        and means.first_where(one => steps.holds(one.step, found.at - at, call.window))
          is some(one) {
      prove one.step == k
    }
  }
}

// An anchor's value at step `k`, which is measured if there's a baseline.
spec fn Call.value_at(self, at: Int, k: Int) -> F64? {
  mean = try @kept_mean(at, k)
  asked = @baseline else return mean
  baselines.measure_one(mean, asked.measure, try @expected_mean(at, k))
}

// Whether these are the anchor's values, at every step that has one.
spec fn Call.lists_values(self, at: Int, values: [StepValue]) -> Bool {
  @window.is_valid()
    and (every one in values {
      0 <= one.step < @window.step_count() and identical(@value_at(at, one.step), one.value)
    })
    and every k in 0..@window.step_count() {
      @value_at(at, k) is none or any one in values { one.step == k }
    }
}

// All that the claims on `line_up` need to know of a track by itself.
spec fn Call.is_right_track(self, track: Track) -> Bool {
  @window.is_valid()
    and track.values.size == @window.step_count()
    and @has_right_span(track)
    and @has_right_baseline(track)
    and @has_right_places(track)
    and @has_right_values(track)
    and @shows_samples(track)
    and (any value in track.values { value is not none })
    and (if @baseline is some(asked) and asked.cycle is some(cycle) {
      is_backed_by_places(track, asked.measure, cycle)
    })
    and if @baseline is some(asked) and asked.measure is not :difference {
      @divides_by_no_zero(track)
    }
}

proof fn track_is_right(call: Call, track: Track, values: [StepValue]) {
  require call.can_cut(track.anchor) and call.has_no_reason(track.anchor)

  spec at = call.anchors[track.anchor]

  require call.has_right_span(track) and call.has_right_baseline(track)
  require call.has_right_places(track)
  require call.lists_values(at, values) and not values.is_empty()
  require steps.is_spread(track.values, values, call.window)

  claim call.is_right_track(track)

  kept_means_agree(call, at, track.span)
  if track.baseline is some(level) { baseline_values_agree(call, at, level.spans) }
  prove every k, value in track.values { identical(value, call.value_at(at, k)) }
}

proof fn baseline_values_agree(call: Call, at: Int, pieces: [Span]) {
  require every offset: Int {
    spans.cover(pieces, offset) == call.looks_back_to(at, offset)
  }

  claim identical(
    call.baseline_values(at),
    call.samples.filter(sample => spans.cover(pieces, sample.at - at)).map(sample => sample.value),
  )
}

// Whether no reason that's listed above this one is true of the anchor, and nor is this one.
spec fn Call.is_clear_through(self, reason: Reason, anchor: Size) -> Bool {
  every other: Reason { rank(other) > rank(reason) or not @applies(other, anchor) }
}

// Whether only its baseline could still exclude the anchor, and these are its unmeasured values and
// its baseline's pieces.
spec fn Call.can_measure_with(self, anchor: Size, means: [StepValue], pieces: [Span]) -> Bool {
  at = @anchors.get(anchor) else return false
  @can_cut(anchor)
    and @is_clear_through(:no_readings, anchor)
    and @lists_means(at, means)
    and spans.are_separate(pieces)
    and every offset: Int { spans.cover(pieces, offset) == @looks_back_to(at, offset) }
}

// Says what `measure_all` does with these values, in the terms of the call.
proof fn measuring_whole(call: Call, anchor: Size, means: [StepValue], mean: F64) {
  require anchor < call.anchors.size and call.baseline is not none and call.baseline?.cycle is none

  spec at = call.anchors[anchor]
  spec measure = call.baseline?.measure else :difference

  require identical(statistics.mean(call.baseline_values(at)), mean)
  require call.lists_means(at, means)

  claim call.applies(:overflow, anchor) == any one in means {
    not baselines.measure_one(one.value, measure, mean).is_finite()
  }

  claim call.lists_values(at, means.map(one => StepValue {
    ..one,
    value: baselines.measure_one(one.value, measure, mean),
  }))
}

// Says what `measure_by_place` does with these values, in the terms of the call.
proof fn measuring_by_place(
  call: Call,
  anchor: Size,
  means: [StepValue],
  pieces: [Span],
  profile: Profile,
) {
  require call.can_measure_with(anchor, means, pieces)

  spec at = call.anchors[anchor]
  spec earlier = call.samples.filter(sample => spans.cover(pieces, sample.at - at))

  require call.baseline?.cycle is some(cycle) and every k in 0..call.window.step_count() {
    cycles.sums_up(profile.yardstick(k), cycles.values_for(cycle, call.window, k, earlier, at))
  }

  claim every k in 0..call.window.step_count() {
    cycles.sums_up(profile.yardstick(k), call.place_values(at, k))
  }

  claim call.baseline is some(asked) and asked.cycle is some(cycle) and every one in means {
    identical(
      baselines.measure_at(one.value, asked.measure, cycle, profile.yardstick(one.step)),
      call.value_at(at, one.step),
    )
  }

  claim call.applies(:no_matching_baseline, anchor)
    == every one in means { call.value_at(at, one.step) is none }
  claim call.applies(:overflow, anchor) == any one in means {
    call.value_at(at, one.step) is some(number) and not number.is_finite()
  }

  prove identical(earlier, call.samples.filter(sample => call.looks_back_to(at, sample.at - at)))
}

// Of the first `count` anchors, returns the first one that no other takes this time from. It's -1
// if no window reaches the time.
spec fn winner(anchors: [Int], count: Int, time: Int, window: Window) -> Int {
  require 0 <= count <= anchors.size
  claim -1 <= result < count
  claim if result < 0 {
    every other in 0..count { not window.reaches(time - anchors[other]) }
  } else {
    window.reaches(time - anchors[result])
      and (every other in 0..result { anchors[other] != anchors[result] })
      and every other in 0..count {
        not collisions.wins(anchors[other], anchors[result], time, window)
      }
  }

  if count == 0 { return -1 }
  best = winner(anchors, count - 1, time, window)
  at = anchors[count - 1]
  is_better = if best < 0 {
    window.reaches(time - at)
  } else {
    collisions.wins(at, anchors[best], time, window)
  }

  if is_better { count - 1 } else { best }
}

proof fn is_listed(used: [Track], excluded: [Exclusion], anchor_count: Int, anchor: Int) {
  require lists_each_once(used, excluded, anchor_count) and 0 <= anchor < anchor_count
  claim (any track in used { track.anchor == anchor })
    or any left_out in excluded { left_out.anchor == anchor }
}

proof fn nothing_is_lost(call: Call, used: [Track], excluded: [Exclusion]) {
  require call.overlap is not :drop and lists_each_once(used, excluded, call.anchors.size)
  require every track in used { call.has_right_span(track) }
  require every left_out in excluded { call.is_first_reason(left_out.reason, left_out.anchor) }
  claim every sample in call.samples { call.accounts_for(sample.at, used, excluded) }

  prove every sample in call.samples { call.accounts_for(sample.at, used, excluded) } by {
    // The winner keeps this time, so it has readings, and only its baseline can exclude it.
    anchor = winner(call.anchors, call.anchors.size, sample.at, call.window)
    if anchor >= 0 { is_listed(used, excluded, call.anchors.size, anchor) }
  }
}

proof fn cuts_agree(call: Call, plain: Lineup, totaled: Lineup) {
  require call.is_as_cut(plain.used, plain.excluded, call.anchors.size)
  require call.is_as_cut(totaled.used, totaled.excluded, call.anchors.size)
  require every track in plain.used { track.totals.is_empty() }
  claim identical(plain.excluded, totaled.excluded)
  claim identical(plain.used, totaled.used.map(track => without_totals(track)))
}

proof fn offsets_agree(window: Window, plain: Lineup, totaled: Lineup) {
  require identical(plain.used, totaled.used.map(track => without_totals(track)))
  require are_steps(plain.offsets, window) and are_steps(totaled.offsets, window)
  require counts_contributors(plain.offsets, value_rows(plain.used))
    and counts_contributors(totaled.offsets, value_rows(totaled.used))
  require summarizes_contributors(plain.offsets, value_rows(plain.used))
    and summarizes_contributors(totaled.offsets, value_rows(totaled.used))
  claim identical(plain.offsets, totaled.offsets)

  prove identical(value_rows(plain.used), value_rows(totaled.used))
  prove every k, offset in plain.offsets { identical(offset, totaled.offsets[k]) }
}

proof fn all_are_apart(call: Call, events: [Event], used: [Track]) {
  require timeline.lists_all(events, call.anchors) and call.window.is_valid()
  require if call.baseline is some(asked) { asked.is_valid() }
  require every track in used {
    call.has_right_span(track) and call.has_right_baseline(track)
  }

  require call.overlap is :share
    or every track in used { stays_clear(track, call.anchors, events, call.window) }
  claim call.overlap is :share or every a in used {
    every b in used { a.anchor == b.anchor or are_apart(a, b, call.anchors) }
  }
}
