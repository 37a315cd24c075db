// What `line_up` promises about the times and the readings in each used anchor's baseline.

part of lineup

// Rule 1, rule 6: a baseline has all the offsets that were asked for, except those that go to
// another anchor, in separate pieces. Its count and its mean are those of the readings there that
// aren't missing.
spec fn Call.has_right_baseline(self, track: Track) -> Bool {
  at = @anchors.get(track.anchor) else return false
  if @baseline is none { return track.baseline is none }
  track.baseline is some(level) and @is_right_level(at, level)
}

// Rule 6: with a cycle, each offset has the count and the mean of the baseline's readings at its
// place, whether or not it has a value.
spec fn Call.has_right_places(self, track: Track) -> Bool {
  at = @anchors.get(track.anchor) else return false
  level = track.baseline else return @baseline is none
  @are_right_places(at, level.places)
}

// Rule 8: if an anchor's baseline does without a time that it asks for, then another anchor's
// window reaches that time, or an earlier anchor asks for it too. This doesn't depend on where cuts
// fall.
spec fn Call.loses_only_to_others(self, track: Track) -> Bool {
  at = @anchors.get(track.anchor) else return false
  every offset: Int {
    not @asks_for(offset)
      or (track.baseline is some(level) and spans.cover(level.spans, offset))
      or (@overlap is not :share and any anchor, other in @anchors {
        (anchor != track.anchor and @window.reaches(at + offset - other))
          or (other < at and @asks_for(at + offset - other))
      })
  }
}

// A baseline that reaches its own window goes back just to the end of the previous one.
spec fn Call.stops_at_previous_window(self, track: Track) -> Bool {
  asked = @baseline else return true
  if asked.to < -@window.before { return true }
  at = @anchors.get(track.anchor) else return false
  level = track.baseline else return false
  every offset: Int {
    spans.cover(level.spans, offset)
      == (@asks_for(offset)
        and (@overlap is :share
          or @keeps(at, offset)
          or every other in @anchors { other >= at or at + offset >= other + @window.after }))
  }
}

// Unless windows are shared, a baseline that ends by its window's start is outside every window.
spec fn Call.avoids_every_window(self, track: Track) -> Bool {
  asked = @baseline else return true
  if @overlap is :share or asked.to > -@window.before { return true }
  at = @anchors.get(track.anchor) else return false
  level = track.baseline else return false
  every offset: Int {
    not spans.cover(level.spans, offset)
      or every other in @anchors { not @window.reaches(at + offset - other) }
  }
}

// The rest are the terms that those promises use.

spec fn Call.asks_for(self, offset: Int) -> Bool {
  @baseline is some(asked) and asked.from <= offset < asked.to
}

// Whether an offset is in the baseline of the anchor at `at`. Unless windows are shared, it has to
// be one that the anchor keeps, or be outside every window and asked for by no earlier anchor.
spec fn Call.looks_back_to(self, at: Int, offset: Int) -> Bool {
  @asks_for(offset)
    and (@overlap is :share or @keeps(at, offset) or every other in @anchors {
      not @window.reaches(at + offset - other)
        and not (other < at and @asks_for(at + offset - other))
    })
}

spec fn Call.is_right_level(self, at: Int, level: Level) -> Bool {
  values =
    @samples.filter(sample => spans.cover(level.spans, sample.at - at)).map(sample => sample.value)
  spans.are_separate(level.spans)
    and level.count == values.size
    and identical(statistics.mean(values), level.mean)
    and every offset: Int {
      spans.cover(level.spans, offset) == @looks_back_to(at, offset)
    }
}

spec fn Call.are_right_places(self, at: Int, places: [Place]) -> Bool {
  if @baseline?.cycle is none { return places.is_empty() }
  @window.is_valid()
    and places.size == @window.step_count()
    and every k, place in places { cycles.describes(place, @place_values(at, k)) }
}

spec fn Call.baseline_values(self, at: Int) -> [F64] {
  @samples.filter(sample => @looks_back_to(at, sample.at - at)).map(sample => sample.value)
}

// The values in the baseline of the anchor at `at` that have the place of its step `k`.
spec fn Call.place_values(self, at: Int, k: Int) -> [F64] {
  opaque
  cycle = @baseline?.cycle else return []
  cycles.values_for(
    cycle,
    @window,
    k,
    @samples.filter(sample => @looks_back_to(at, sample.at - at)),
    at,
  )
}
