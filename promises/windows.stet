// What `line_up` promises about the times that each anchor keeps.

part of lineup

// A window is whole, except that the midpoint rule takes out just the times that a nearer anchor's
// window reaches.
spec fn Call.has_right_span(self, track: Track) -> Bool {
  at = @anchors.get(track.anchor) else return false
  every offset: Int { track.span.covers(offset) == @keeps(at, offset) }
}

// Rule 2: unless overlaps are dropped, no reading in any anchor's window goes to nobody.
spec fn Call.loses_no_reading(self, used: [Track], excluded: [Exclusion]) -> Bool {
  @overlap is :drop or every sample in @samples { @accounts_for(sample.at, used, excluded) }
}

// Rule 2: unless windows are shared, no time belongs to two anchors, in their windows or their
// baselines.
spec fn Call.gives_no_time_twice(self, used: [Track]) -> Bool {
  @overlap is :share or every a in used {
    every b in used { a.anchor == b.anchor or are_apart(a, b, @anchors) }
  }
}

// The rest are the terms that those promises use.

// Whether an offset is in the part of its window that the anchor at `at` keeps.
spec fn Call.keeps(self, at: Int, offset: Int) -> Bool {
  @window.reaches(offset)
    and (@overlap is not :midpoint
      or every rival in @anchors { not collisions.wins(rival, at, at + offset, @window) })
}

// If a time is in any anchor's window, then a used anchor keeps it, or else it's in the window of
// an anchor that was excluded over its baseline. This doesn't depend on where cuts fall.
spec fn Call.accounts_for(self, time: Int, used: [Track], excluded: [Exclusion]) -> Bool {
  (every at in @anchors { not @window.reaches(time - at) })
    or (any track in used {
      @anchors.get(track.anchor) is some(at) and track.span.covers(time - at)
    })
    or any left_out in excluded {
      left_out.reason is :too_little_baseline(_)
          | :baseline_not_positive(_)
          | :no_matching_baseline
          | :overflow
        and @anchors.get(left_out.anchor) is some(at)
        and @window.reaches(time - at)
    }
}

spec fn are_apart(a: Track, b: Track, anchors: [Int]) -> Bool {
  a.anchor < anchors.size and b.anchor < anchors.size and every time: Int {
    not (draws_on(a, time - anchors[a.anchor]) and draws_on(b, time - anchors[b.anchor]))
  }
}

spec fn draws_on(track: Track, offset: Int) -> Bool {
  track.span.covers(offset) or (track.baseline is some(level) and spans.cover(level.spans, offset))
}
