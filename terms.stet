// The terms in which the claims in lineup.stet are written. None of this is built.

part of lineup

// The memory that a result's steps take, as README.md counts it.
spec fn bytes_in(found: Lineup) -> Int {
  96 * (found.offsets.size + found.totals.size)
    + 16 * found.used.sum(track => track.values.size)
    + 16 * found.used.sum(track => track.totals.size)
    + 32 * found.used.sum(track => track.baseline?.places.size else 0)
}

spec fn lists_each_once(used: [Track], excluded: [Exclusion], anchor_count: Int) -> Bool {
  (every track in used { track.anchor < anchor_count })
    and (every exclusion in excluded { exclusion.anchor < anchor_count })
    and every anchor in 0..anchor_count {
      used.count(track => track.anchor == anchor)
          + excluded.count(exclusion => exclusion.anchor == anchor)
        == 1
    }
}

spec fn keeps_order(used: [Track], excluded: [Exclusion]) -> Bool {
  (every k in 1..used.size { used[k - 1].anchor < used[k].anchor })
    and every k in 1..excluded.size { excluded[k - 1].anchor < excluded[k].anchor }
}

spec fn value_rows(tracks: [Track]) -> [[F64?]] { tracks.map(track => track.values[..]) }

spec fn total_rows(tracks: [Track]) -> [[F64?]] { tracks.map(track => track.totals[..]) }

spec fn counts_contributors(offsets: [Offset], rows: [[F64?]]) -> Bool {
  (every row in rows { row.size == offsets.size }) and every k, offset in offsets {
    offset.count == rows.count(row => row.get(k) is some(value) and value is not none)
      and (offset.summary is none) == (offset.count == 0)
  }
}

spec fn summarizes_contributors(offsets: [Offset], rows: [[F64?]]) -> Bool {
  every k, offset in offsets {
    identical(offset.summary, statistics.summarize(rows.filter_map(row => try row.get(k))))
  }
}

spec fn are_apart(a: Track, b: Track, anchors: [Int]) -> Bool {
  a.anchor < anchors.size and b.anchor < anchors.size and every time: Int {
    not (draws_on(a, time - anchors[a.anchor]) and draws_on(b, time - anchors[b.anchor]))
  }
}

spec fn draws_on(track: Track, offset: Int) -> Bool {
  track.span.covers(offset) or (track.baseline is some(level) and spans.cover(level.spans, offset))
}

spec fn stays_clear(track: Track, anchors: [Int], events: [Event], window: Window) -> Bool {
  at = anchors.get(track.anchor) else return false
  event = Event { anchor: track.anchor, at }
  every other in events { collisions.keeps_clear(event, track.span, other, window) }
}

spec fn are_steps(offsets: [Offset], window: Window) -> Bool {
  window.is_valid()
    and offsets.size == window.step_count()
    and every k, offset in offsets { offset.offset == k * window.step - window.before }
}

spec fn is_in_step(span: Span, k: Int, offset: Int, window: Window) -> Bool {
  from = k * window.step - window.before
  span.covers(offset) and from <= offset < from + window.step
}

spec fn Call.shows_readings(self, track: Track, readings: [Reading]) -> Bool {
  at = @anchors.get(track.anchor) else return false
  every k, value in track.values {
    (value is not none)
      == (@can_measure(at, k) and any reading in readings {
        reading.value is not none and is_in_step(track.span, k, reading.at - at, @window)
      })
  }
}

spec fn Call.shows_samples(self, track: Track) -> Bool {
  at = @anchors.get(track.anchor) else return false
  every k, value in track.values {
    (value is not none)
      == (@can_measure(at, k)
        and any sample in @samples { is_in_step(track.span, k, sample.at - at, @window) })
  }
}

spec fn step_mean(samples: [Sample], at: Int, span: Span, k: Int, window: Window) -> F64? {
  in_step = samples.filter(sample => is_in_step(span, k, sample.at - at, window))
  statistics.mean(in_step.map(sample => sample.value))
}

spec fn Call.has_invalid_cycle(self) -> Bool {
  @baseline?.cycle is some(cycle) and not cycle.is_valid_for(@window)
}

// Whether an offset is in the part of its window that the anchor at `at` keeps.
spec fn Call.keeps(self, at: Int, offset: Int) -> Bool {
  @window.reaches(offset)
    and (@overlap is not :midpoint
      or every rival in @anchors { not collisions.wins(rival, at, at + offset, @window) })
}

spec fn Call.asks_for(self, offset: Int) -> Bool {
  @baseline is some(asked) and asked.from <= offset < asked.to
}

// Whether an offset is in the baseline of the anchor at `at`. Unless windows are shared, it has to
// be one that the anchor keeps, or be outside every window and asked for by no earlier anchor.
spec fn Call.looks_back_to(self, at: Int, offset: Int) -> Bool {
  @asks_for(offset)
    and (@overlap is :share or @keeps(at, offset) or every other in @anchors {
      not @window.reaches(at + offset - other)
        and not (other < at and @asks_for(at + offset - other))
    })
}

spec fn Call.has_right_span(self, track: Track) -> Bool {
  at = @anchors.get(track.anchor) else return false
  every offset: Int { track.span.covers(offset) == @keeps(at, offset) }
}

spec fn Call.has_right_baseline(self, track: Track) -> Bool {
  at = @anchors.get(track.anchor) else return false
  if @baseline is none { return track.baseline is none }
  track.baseline is some(level) and @is_right_level(at, level)
}

spec fn Call.is_right_level(self, at: Int, level: Level) -> Bool {
  values =
    @samples.filter(sample => spans.cover(level.spans, sample.at - at)).map(sample => sample.value)
  spans.are_separate(level.spans)
    and level.count == values.size
    and identical(statistics.mean(values), level.mean)
    and every offset: Int {
      spans.cover(level.spans, offset) == @looks_back_to(at, offset)
    }
}

spec fn Call.has_right_places(self, track: Track) -> Bool {
  at = @anchors.get(track.anchor) else return false
  level = track.baseline else return @baseline is none
  @are_right_places(at, level.places)
}

spec fn Call.are_right_places(self, at: Int, places: [Place]) -> Bool {
  if @baseline?.cycle is none { return places.is_empty() }
  @window.is_valid()
    and places.size == @window.step_count()
    and every k, place in places { cycles.describes(place, @place_values(at, k)) }
}

// Each value has a place beside it that shows a fair amount to measure against. This doesn't depend
// on which readings have that place.
spec fn is_backed_by_places(track: Track, measure: Measure, cycle: Cycle) -> Bool {
  level = track.baseline else return false
  every k, value in track.values {
    value is none
      or (level.places.get(k) is some(place)
        and place.count >= max(cycle.min_readings, 1)
        and place.mean is some(mean)
        and (measure is :difference or not (mean <= 0.0)))
  }
}

// Whatever a value was measured against, the mean that the track reports for it isn't dwarfed by
// one of its own readings. This doesn't depend on the reasons, or on which places can be used.
spec fn Call.divides_by_no_zero(self, track: Track) -> Bool {
  at = @anchors.get(track.anchor) else return false
  level = track.baseline else return false
  if @baseline?.cycle is none {
    return not statistics.is_dwarfed(level.mean, @baseline_values(at))
  }

  every k, value in track.values {
    value is none
      or (level.places.get(k)?.mean is some(mean)
        and not statistics.is_dwarfed(mean, @place_values(at, k)))
  }
}

// If an anchor's baseline does without a time that it asks for, then another anchor's window
// reaches that time, or an earlier anchor asks for it too. This doesn't depend on where cuts fall.
spec fn Call.loses_only_to_others(self, track: Track) -> Bool {
  at = @anchors.get(track.anchor) else return false
  every offset: Int {
    not @asks_for(offset)
      or (track.baseline is some(level) and spans.cover(level.spans, offset))
      or (@overlap is not :share and any anchor, other in @anchors {
        (anchor != track.anchor and @window.reaches(at + offset - other))
          or (other < at and @asks_for(at + offset - other))
      })
  }
}

spec fn Call.stops_at_previous_window(self, track: Track) -> Bool {
  at = @anchors.get(track.anchor) else return false
  level = track.baseline else return false
  every offset: Int {
    spans.cover(level.spans, offset)
      == (@asks_for(offset)
        and (@overlap is :share
          or @keeps(at, offset)
          or every other in @anchors { other >= at or at + offset >= other + @window.after }))
  }
}

spec fn Call.avoids_every_window(self, track: Track) -> Bool {
  at = @anchors.get(track.anchor) else return false
  level = track.baseline else return false
  every offset: Int {
    not spans.cover(level.spans, offset)
      or every other in @anchors { not @window.reaches(at + offset - other) }
  }
}

spec fn Call.has_right_values(self, track: Track) -> Bool {
  at = @anchors.get(track.anchor) else return false
  every k, value in track.values {
    mean = step_mean(@samples, at, track.span, k, @window)
    if mean is some(number) and @baseline is some(asked) and asked.cycle is not none {
      identical(
        value,
        @usable_mean(at, k).map(expected => baselines.measure_one(number, asked.measure, expected)),
      )
    } else if mean is some(number) and @baseline is some(asked) and track.baseline is some(level) {
      identical(value, baselines.measure_one(number, asked.measure, level.mean))
    } else {
      identical(value, mean)
    }
  }
}

// Whether a reason is true of an anchor.
spec fn Call.applies(self, reason: Reason, anchor: Size) -> Bool {
  at = @anchors.get(anchor) else return false
  match reason {
    :same_time_as(other) => @overlap is :midpoint and other < anchor and @anchors[other] == at
    :overlaps(other) => @overlap is :drop
      and other != anchor
      and @anchors.get(other) is some(time)
      and collisions.distance(time, at) < @window.before + @window.after
    :no_readings => not any sample in @samples { @keeps(at, sample.at - at) }
    :too_little_baseline(short) => @baseline is some(asked)
      and short.found == @baseline_values(at).size
      and short.needed == asked.min_readings
      and short.found < short.needed
    :baseline_not_positive(named) => @baseline is some(asked)
      and asked.cycle is none
      and asked.measure is not :difference
      and statistics.mean(@baseline_values(at)) is some(mean)
      and identical(
        named,
        if statistics.is_dwarfed(mean, @baseline_values(at)) { 0.0 } else { mean },
      )
      and named <= 0.0
    :no_matching_baseline => @baseline?.cycle is not none
      and @window.is_valid()
      and (any sample in @samples { @keeps(at, sample.at - at) })
      and every k in 0..@window.step_count() {
        @kept_mean(at, k) is none or @usable_mean(at, k) is none
      }
    :overflow => @baseline is some(asked)
      and @window.is_valid()
      and any k in 0..@window.step_count() {
        @kept_mean(at, k) is some(value)
          and @expected_mean(at, k) is some(mean)
          and not baselines.measure_one(value, asked.measure, mean).is_finite()
      }
  }
}

spec fn Call.baseline_values(self, at: Int) -> [F64] {
  @samples.filter(sample => @looks_back_to(at, sample.at - at)).map(sample => sample.value)
}

// The values in the baseline of the anchor at `at` that have the place of its step `k`.
spec fn Call.place_values(self, at: Int, k: Int) -> [F64] {
  opaque
  cycle = @baseline?.cycle else return []
  cycles.values_for(
    cycle,
    @window,
    k,
    @samples.filter(sample => @looks_back_to(at, sample.at - at)),
    at,
  )
}

// Their mean, or none if that place can't be used.
spec fn Call.usable_mean(self, at: Int, k: Int) -> F64? {
  opaque
  asked = try @baseline
  cycle = try asked.cycle
  values = @place_values(at, k)
  mean = try statistics.mean(values)
  if values.size < cycle.min_readings { return none }
  is_above_zero = not (mean <= 0.0 or statistics.is_dwarfed(mean, values))
  if asked.measure is :difference or is_above_zero { mean } else { none }
}

spec fn Call.can_measure(self, at: Int, k: Int) -> Bool {
  @baseline?.cycle is none or @usable_mean(at, k) is not none
}

// What step `k` is measured against.
spec fn Call.expected_mean(self, at: Int, k: Int) -> F64? {
  if @baseline?.cycle is none { statistics.mean(@baseline_values(at)) } else { @usable_mean(at, k) }
}

spec fn Call.kept_mean(self, at: Int, k: Int) -> F64? {
  from = k * @window.step - @window.before
  in_step = @samples.filter(sample => {
    from <= sample.at - at < from + @window.step and @keeps(at, sample.at - at)
  })

  statistics.mean(in_step.map(sample => sample.value))
}

// A reason's row in README.md's table.
spec fn rank(reason: Reason) -> Int {
  match reason {
    :same_time_as(_) => 1
    :overlaps(_) => 2
    :no_readings => 3
    :too_little_baseline(_) => 4
    :baseline_not_positive(_) => 5
    :no_matching_baseline => 6
    :overflow => 7
  }
}

spec fn Call.is_first_reason(self, reason: Reason, anchor: Size) -> Bool {
  @applies(reason, anchor)
    and every other: Reason { rank(other) >= rank(reason) or not @applies(other, anchor) }
}

spec fn Call.has_no_reason(self, anchor: Size) -> Bool {
  every reason: Reason { not @applies(reason, anchor) }
}

// How many of the first `count` anchors have no reason to be excluded.
spec fn Call.usable_count(self, count: Int) -> Int {
  range_list(0, count).count(index => @is_usable(index))
}

spec fn Call.needs_more_than(self, bytes: Int, with_totals: Bool) -> Bool {
  per_step = if with_totals { 192 } else { 96 }
  per_anchor = (if @baseline?.cycle is none { 16 } else { 48 }) + if with_totals { 16 } else { 0 }
  @window.is_valid()
    and @window.step_count() * (per_step + per_anchor * @usable_count(@anchors.size)) > bytes
}

// If a time is in any anchor's window, then a used anchor keeps it, or else it's in the window of
// an anchor that was excluded over its baseline. This doesn't depend on where cuts fall.
spec fn Call.accounts_for(self, time: Int, used: [Track], excluded: [Exclusion]) -> Bool {
  (every at in @anchors { not @window.reaches(time - at) })
    or (any track in used {
      @anchors.get(track.anchor) is some(at) and track.span.covers(time - at)
    })
    or any left_out in excluded {
      left_out.reason is :too_little_baseline(_)
          | :baseline_not_positive(_)
          | :no_matching_baseline
          | :overflow
        and @anchors.get(left_out.anchor) is some(at)
        and @window.reaches(time - at)
    }
}

spec fn without_totals(track: Track) -> Track { Track { ..track, totals: [] } }

// Whether these are what `cut_track` gives for the first `count` anchors, but for their totals.
spec fn Call.is_as_cut(self, used: [Track], excluded: [Exclusion], count: Int) -> Bool {
  used.map(track => Int(track.anchor)) == range_list(0, count).filter(index => @is_usable(index))
    and excluded.map(left_out => Int(left_out.anchor))
      == range_list(0, count).filter(index => not @is_usable(index))
    and (every track in used { @cuts(without_totals(track)) })
    and every left_out in excluded { @leaves_out(left_out) }
}

spec fn Call.is_usable(self, index: Int) -> Bool {
  Size.of(index) is some(anchor) and @has_no_reason(anchor)
}

spec fn Call.cuts(self, track: Track) -> Bool {
  events = timeline.events_of(@anchors)
  @can_cut(track.anchor) and @cut_track(events, track.anchor) returns cut and identical(cut, track)
}

spec fn Call.leaves_out(self, left_out: Exclusion) -> Bool {
  events = timeline.events_of(@anchors)
  @can_cut(left_out.anchor)
    and @cut_track(events, left_out.anchor) fails reason
    and identical(reason, left_out.reason)
}

spec fn Call.can_cut(self, anchor: Size) -> Bool {
  anchor < @anchors.size
    and series.is_in_order(@samples)
    and @window.is_valid()
    and (if @baseline is some(asked) { asked.is_valid() })
    and not @has_invalid_cycle()
}
