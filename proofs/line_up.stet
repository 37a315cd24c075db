// Terms and lemmas that serve only the proofs of `line_up` and `totals_change_nothing_else`.

part of lineup

// Of the first `count` anchors, returns the first one that no other takes this time from. It's -1
// if no window reaches the time.
spec fn winner(anchors: [Int], count: Int, time: Int, window: Window) -> Int {
  require 0 <= count <= anchors.size
  claim -1 <= result < count
  claim if result < 0 {
    every other in 0..count { not window.reaches(time - anchors[other]) }
  } else {
    window.reaches(time - anchors[result])
      and (every other in 0..result { anchors[other] != anchors[result] })
      and every other in 0..count {
        not collisions.wins(anchors[other], anchors[result], time, window)
      }
  }

  if count == 0 { return -1 }
  best = winner(anchors, count - 1, time, window)
  at = anchors[count - 1]
  is_better = if best < 0 {
    window.reaches(time - at)
  } else {
    collisions.wins(at, anchors[best], time, window)
  }

  if is_better { count - 1 } else { best }
}

proof fn is_listed(used: [Track], excluded: [Exclusion], anchor_count: Int, anchor: Int) {
  require lists_each_once(used, excluded, anchor_count) and 0 <= anchor < anchor_count
  claim (any track in used { track.anchor == anchor })
    or any left_out in excluded { left_out.anchor == anchor }
}

proof fn nothing_is_lost(call: Call, used: [Track], excluded: [Exclusion]) {
  require lists_each_once(used, excluded, call.anchors.size)
  require every track in used { call.has_right_span(track) }
  require every left_out in excluded { call.is_first_reason(left_out.reason, left_out.anchor) }
  claim call.loses_no_reading(used, excluded)

  if call.overlap is :drop { return }
  prove every sample in call.samples { call.accounts_for(sample.at, used, excluded) } by {
    // The winner keeps this time, so it has readings, and only its baseline can exclude it.
    anchor = winner(call.anchors, call.anchors.size, sample.at, call.window)
    if anchor >= 0 { is_listed(used, excluded, call.anchors.size, anchor) }
  }
}

proof fn all_are_apart(call: Call, events: [Event], used: [Track]) {
  require timeline.lists_all(events, call.anchors) and call.window.is_valid()
  require if call.baseline is some(asked) { asked.is_valid() }
  require every track in used {
    call.has_right_span(track) and call.has_right_baseline(track)
  }

  require call.overlap is :share
    or every track in used { stays_clear(track, call.anchors, events, call.window) }
  claim call.gives_no_time_twice(used)
}

// Whether these are what `cut_track` gives for the first `count` anchors, but for their totals.
spec fn Call.is_as_cut(self, used: [Track], excluded: [Exclusion], count: Int) -> Bool {
  used.map(track => Int(track.anchor)) == range_list(0, count).filter(index => @is_usable(index))
    and excluded.map(left_out => Int(left_out.anchor))
      == range_list(0, count).filter(index => not @is_usable(index))
    and (every track in used { @cuts(without_totals(track)) })
    and every left_out in excluded { @leaves_out(left_out) }
}

spec fn Call.cuts(self, track: Track) -> Bool {
  events = timeline.events_of(@anchors)
  @can_cut(track.anchor) and @cut_track(events, track.anchor) returns cut and identical(cut, track)
}

spec fn Call.leaves_out(self, left_out: Exclusion) -> Bool {
  events = timeline.events_of(@anchors)
  @can_cut(left_out.anchor)
    and @cut_track(events, left_out.anchor) fails reason
    and identical(reason, left_out.reason)
}

proof fn cuts_agree(call: Call, plain: Lineup, totaled: Lineup) {
  require call.is_as_cut(plain.used, plain.excluded, call.anchors.size)
  require call.is_as_cut(totaled.used, totaled.excluded, call.anchors.size)
  require every track in plain.used { track.totals.is_empty() }
  claim identical(plain.excluded, totaled.excluded)
  claim identical(plain.used, totaled.used.map(track => without_totals(track)))
}

proof fn offsets_agree(window: Window, plain: Lineup, totaled: Lineup) {
  require identical(plain.used, totaled.used.map(track => without_totals(track)))
  require are_steps(plain.offsets, window) and are_steps(totaled.offsets, window)
  require counts_contributors(plain.offsets, value_rows(plain.used))
    and counts_contributors(totaled.offsets, value_rows(totaled.used))
  require summarizes_contributors(plain.offsets, value_rows(plain.used))
    and summarizes_contributors(totaled.offsets, value_rows(totaled.used))
  claim identical(plain.offsets, totaled.offsets)

  prove identical(value_rows(plain.used), value_rows(totaled.used))
}
