// Works out one anchor's track, or the reason to exclude it.

part of lineup

// The arguments of one call of `line_up`. Its samples are the readings that aren't missing.
data Call {
  samples: [Sample],
  anchors: [Int],
  window: Window,
  overlap: Overlap,
  baseline: Baseline?,
}

// Returns the anchor's track, without totals. `events` has all of the call's anchors.
fn Call.cut_track(self, events: [Event], anchor: Size) -> Track fails Reason {
  proved require @can_cut(anchor)
  proved require timeline.is_in_order(events) and timeline.lists_all(events, @anchors)
  claim if fails reason { @is_first_reason(reason, anchor) }
  claim if succeeds { @has_no_reason(anchor) and @is_right_track(result) }
  claim if succeeds { result.anchor == anchor and result.totals.is_empty() }
  claim if succeeds and @overlap is not :share { stays_clear(result, @anchors, events, @window) }

  event = Event { anchor, at: @anchors[anchor] }
  room = collisions.room_for(event, events, @window, @overlap)
  span = @window.span().within(room)
  kept = series.around(@samples, event.at, span)
  if kept.is_empty() { fail :no_readings }

  var values = steps.means_of(kept, event.at, @window), level: Level? = none
  proof means_agree(self, event.at, span, kept, values)
  if @baseline is some(baseline) {
    asked = Span { from: baseline.from, to: baseline.to }
    pieces = collisions.baseline_spans(asked, event.at, room, events, @window, @overlap)
    (values, level) = @measure(anchor, values, baseline, pieces)
  }

  // The values are spread over all the window's steps only once the anchor is sure to be used.
  track = Track { anchor, span, baseline: level, values: steps.spread(values, @window) }
  proof track_is_right(self, track, values)
  track
}

// Measures the means of an anchor's steps against the readings in its baseline's pieces. Returns
// the measured values, and what the baseline came to.
fn Call.measure(
  self,
  anchor: Size,
  means: [StepValue],
  baseline: Baseline,
  take pieces: List<Span>,
) -> (List<StepValue>, Level) fails Reason {
  proved require @baseline == baseline and @can_measure_with(anchor, means, pieces)
  spec time = @anchors[anchor]
  claim if fails reason { @is_first_reason(reason, anchor) }
  claim if succeeds { @has_no_reason(anchor) and @lists_values(time, result.0) }
  claim if succeeds {
    @is_right_level(time, result.1) and @are_right_places(time, result.1.places)
  }

  at = @anchors[anchor]
  proof baseline_values_agree(self, at, pieces)
  (count, mean) = baselines.count_and_mean(baseline, @samples, at, pieces)

  (values, places) = if baseline.cycle is some(cycle) {
    profile = cycles.profile_for(cycle, @window, @samples, at, pieces, count)
    proof measuring_by_place(self, anchor, means, pieces, profile)
    (baselines.measure_by_place(means, baseline.measure, cycle, profile), profile.places())
  } else {
    proof measuring_whole(self, anchor, means, mean)
    (baselines.measure_all(means, baseline.measure, mean), List<Place>())
  }

  (values, Level { spans: pieces, count, mean, places })
}
