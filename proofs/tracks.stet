// Terms and lemmas that serve only the proofs in tracks.stet.

part of lineup

// Whether the call has passed its checks, and has this anchor.
spec fn Call.can_cut(self, anchor: Size) -> Bool {
  anchor < @anchors.size
    and series.is_in_order(@samples)
    and @window.is_valid()
    and not @has_invalid_baseline()
    and not @has_invalid_cycle()
}

// All that the claims on `line_up` need to know of a track by itself.
spec fn Call.is_right_track(self, track: Track) -> Bool {
  @window.is_valid()
    and track.values.size == @window.step_count()
    and has_a_value(track)
    and @has_right_span(track)
    and @has_right_baseline(track)
    and @has_right_places(track)
    and @has_right_values(track)
    and @shows_samples(track)
    and @has_enough_at_places(track)
    and @divides_only_above_zero(track)
}

// Like `shows_readings`, but for the samples, which are all that `cut_track` has.
spec fn Call.shows_samples(self, track: Track) -> Bool {
  at = @anchors.get(track.anchor) else return false
  every k, value in track.values {
    (value is not none)
      == (@can_measure(at, k)
        and any sample in @samples { is_in_step(track.span, k, sample.at - at, @window) })
  }
}

// Whether a track stays on its own side of the border with every other anchor.
spec fn stays_clear(track: Track, anchors: [Int], events: [Event], window: Window) -> Bool {
  at = anchors.get(track.anchor) else return false
  event = Event { anchor: track.anchor, at }
  every other in events { collisions.keeps_clear(event, track.span, other, window) }
}

// Like `kept_mean`, but for a span that the code has worked out.
spec fn step_mean(samples: [Sample], at: Int, span: Span, k: Int, window: Window) -> F64? {
  in_step = samples.filter(sample => is_in_step(span, k, sample.at - at, window))
  statistics.mean(in_step.map(sample => sample.value))
}

proof fn filter_twice(samples: [Sample], at: Int, span: Span, k: Int, window: Window) {
  claim identical(
    samples
      .filter(sample => span.covers(sample.at - at))
      .filter(sample => steps.holds(k, sample.at - at, window)),
    samples.filter(sample => is_in_step(span, k, sample.at - at, window)),
  )
}

proof fn kept_means_agree(call: Call, at: Int, span: Span) {
  require every offset: Int { span.covers(offset) == call.keeps(at, offset) }
  claim every k: Int {
    identical(call.kept_mean(at, k), step_mean(call.samples, at, span, k, call.window))
  }
}

// Whether these are the anchor's unmeasured values, at every step that has one.
spec fn Call.lists_means(self, at: Int, means: [StepValue]) -> Bool {
  @window.is_valid()
    and (every one in means {
      0 <= one.step < @window.step_count() and identical(@kept_mean(at, one.step), one.value)
    })
    and every k in 0..@window.step_count() {
      @kept_mean(at, k) is none or any one in means { one.step == k }
    }
}

proof fn means_agree(call: Call, at: Int, span: Span, kept: [Sample], means: [StepValue]) {
  require call.window.is_valid()
  require every offset: Int { span.covers(offset) == call.keeps(at, offset) }
  require identical(kept, call.samples.filter(sample => span.covers(sample.at - at)))
  require every one in means {
    0 <= one.step < call.window.step_count()
      and identical(steps.mean_at(one.step, kept, at, call.window), one.value)
  }

  require every sample in kept {
    any one in means { steps.holds(one.step, sample.at - at, call.window) }
  }

  claim call.lists_means(at, means)

  kept_means_agree(call, at, span)
  prove every k in 0..call.window.step_count() {
    identical(call.kept_mean(at, k), steps.mean_at(k, kept, at, call.window))
  } by {
    filter_twice(call.samples, at, span, k, call.window)
  }

  prove every k in 0..call.window.step_count() {
    call.kept_mean(at, k) is none or any one in means { one.step == k }
  } by {
    if kept.first_where(sample => steps.holds(k, sample.at - at, call.window)) is some(found)
        and means.first_where(one => steps.holds(one.step, found.at - at, call.window))
          is some(one) {
      prove one.step == k
    }
  }
}

// Whether these are the anchor's values, at every step that has one.
spec fn Call.lists_values(self, at: Int, values: [StepValue]) -> Bool {
  @window.is_valid()
    and (every one in values {
      0 <= one.step < @window.step_count() and identical(@value_at(at, one.step), one.value)
    })
    and every k in 0..@window.step_count() {
      @value_at(at, k) is none or any one in values { one.step == k }
    }
}

proof fn track_is_right(call: Call, track: Track, values: [StepValue]) {
  require call.can_cut(track.anchor) and call.has_no_reason(track.anchor)

  spec at = call.anchors[track.anchor]

  require call.has_right_span(track) and call.has_right_baseline(track)
  require call.has_right_places(track)
  require call.lists_values(at, values) and not values.is_empty()
  require steps.is_spread(track.values, values, call.window)

  claim call.is_right_track(track)

  if track.baseline is some(level) { baseline_values_agree(call, at, level.spans) }
  prove track.values[values[0].step] is not none
  values_show_samples(call, track)
  values_have_fair_divisors(call, track)
}

proof fn values_show_samples(call: Call, track: Track) {
  require call.can_cut(track.anchor) and call.has_no_reason(track.anchor)
  require call.has_right_span(track) and call.has_right_values(track)

  spec at = call.anchors[track.anchor]

  require call.baseline is none or not call.baseline_values(at).is_empty()

  claim call.shows_samples(track)

  prove every k, value in track.values {
    (value is not none)
      == (call.can_measure(at, k)
        and step_mean(call.samples, at, track.span, k, call.window) is not none)
  }
}

proof fn values_have_fair_divisors(call: Call, track: Track) {
  require call.can_cut(track.anchor) and call.has_no_reason(track.anchor)
  require track.values.size == call.window.step_count()
  require call.has_right_values(track) and call.has_right_places(track)

  spec at = call.anchors[track.anchor]

  require if track.baseline is some(level) {
    identical(statistics.mean(call.baseline_values(at)), level.mean)
  }

  claim call.has_enough_at_places(track) and call.divides_only_above_zero(track)

  level = track.baseline else return
  prove not call.applies(:baseline_not_positive(0.0), track.anchor)
  prove not call.applies(:baseline_not_positive(level.mean), track.anchor)
}

proof fn baseline_values_agree(call: Call, at: Int, pieces: [Span]) {
  require every offset: Int {
    spans.cover(pieces, offset) == call.looks_back_to(at, offset)
  }

  claim identical(
    call.baseline_values(at),
    call.samples.filter(sample => spans.cover(pieces, sample.at - at)).map(sample => sample.value),
  )
}

// Whether no reason that's listed above this one is true of the anchor, and nor is this one.
spec fn Call.is_clear_through(self, reason: Reason, anchor: Size) -> Bool {
  every other: Reason { rank(other) > rank(reason) or not @applies(other, anchor) }
}

// Whether only its baseline could still exclude the anchor, and these are its unmeasured values and
// its baseline's pieces.
spec fn Call.can_measure_with(self, anchor: Size, means: [StepValue], pieces: [Span]) -> Bool {
  at = @anchors.get(anchor) else return false
  @can_cut(anchor)
    and @is_clear_through(:no_readings, anchor)
    and @lists_means(at, means)
    and spans.are_separate(pieces)
    and (every piece in pieces { piece.to <= 0 })
    and every offset: Int { spans.cover(pieces, offset) == @looks_back_to(at, offset) }
}

// Says what `measure_all` does with these values, in the terms of the call.
proof fn measuring_whole(call: Call, anchor: Size, means: [StepValue], mean: F64) {
  require anchor < call.anchors.size and call.baseline is not none and call.baseline?.cycle is none

  spec at = call.anchors[anchor]
  spec measure = call.baseline?.measure else :difference

  require identical(statistics.mean(call.baseline_values(at)), mean)
  require call.lists_means(at, means)

  claim call.applies(:overflow, anchor) == any one in means {
    not baselines.measure_one(one.value, measure, mean).is_finite()
  }

  claim call.lists_values(at, means.map(one => StepValue {
    ..one,
    value: baselines.measure_one(one.value, measure, mean),
  }))
}

// Says what `measure_by_place` does with these values, in the terms of the call.
proof fn measuring_by_place(
  call: Call,
  anchor: Size,
  means: [StepValue],
  pieces: [Span],
  profile: Profile,
) {
  require call.can_measure_with(anchor, means, pieces)

  spec at = call.anchors[anchor]
  spec earlier = call.samples.filter(sample => spans.cover(pieces, sample.at - at))

  require call.baseline?.cycle is some(cycle) and every k in 0..call.window.step_count() {
    cycles.sums_up(profile.yardstick(k), cycles.values_for(cycle, call.window, k, earlier, at))
  }

  claim every k in 0..call.window.step_count() {
    cycles.sums_up(profile.yardstick(k), call.place_values(at, k))
  }

  claim call.baseline is some(asked) and asked.cycle is some(cycle) and every one in means {
    identical(
      baselines.measure_at(one.value, asked.measure, cycle, profile.yardstick(one.step)),
      call.value_at(at, one.step),
    )
  }

  claim every k in 0..call.window.step_count() {
    call.value_at(at, k) is none or any one in means { one.step == k }
  }

  claim call.applies(:no_matching_baseline, anchor)
    == every one in means { call.value_at(at, one.step) is none }
  claim call.applies(:overflow, anchor) == any one in means {
    call.value_at(at, one.step) is some(number) and not number.is_finite()
  }

  prove identical(earlier, call.samples.filter(sample => call.looks_back_to(at, sample.at - at)))
}
