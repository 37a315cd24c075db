// What `line_up` promises about which anchors are used, and why the others are excluded.

part of lineup

// Rule 3: every anchor is either used or excluded, exactly once.
spec fn lists_each_once(used: [Track], excluded: [Exclusion], anchor_count: Int) -> Bool {
  (every track in used { track.anchor < anchor_count })
    and (every exclusion in excluded { exclusion.anchor < anchor_count })
    and every anchor in 0..anchor_count {
      used.count(track => track.anchor == anchor)
          + excluded.count(exclusion => exclusion.anchor == anchor)
        == 1
    }
}

// Both lists keep the order in which the anchors were given.
spec fn keeps_order(used: [Track], excluded: [Exclusion]) -> Bool {
  (every k in 1..used.size { used[k - 1].anchor < used[k].anchor })
    and every k in 1..excluded.size { excluded[k - 1].anchor < excluded[k].anchor }
}

// Rule 3: an anchor's reason is true of it, and no reason that's listed before that one is.
spec fn Call.is_first_reason(self, reason: Reason, anchor: Size) -> Bool {
  @applies(reason, anchor)
    and every other: Reason { rank(other) >= rank(reason) or not @applies(other, anchor) }
}

// No reason is true of an anchor that's used. So an anchor is used exactly when it has none.
// Rule 7: that includes `:overflow`, so its measured values are finite.
spec fn Call.has_no_reason(self, anchor: Size) -> Bool {
  every reason: Reason { not @applies(reason, anchor) }
}

// No anchor passes for used while it adds nothing to any offset.
spec fn has_a_value(track: Track) -> Bool {
  any value in track.values { value is not none }
}

// The rest are the terms that those promises use.

// Whether a reason is true of an anchor.
spec fn Call.applies(self, reason: Reason, anchor: Size) -> Bool {
  at = @anchors.get(anchor) else return false
  match reason {
    :same_time_as(other) => @overlap is :midpoint and other < anchor and @anchors[other] == at
    :overlaps(other) => @overlap is :drop
      and other != anchor
      and @anchors.get(other) is some(time)
      and collisions.distance(time, at) < @window.before + @window.after
    :no_readings => not any sample in @samples { @keeps(at, sample.at - at) }
    :too_little_baseline(short) => @baseline is some(asked)
      and short.found == @baseline_values(at).size
      and short.needed == asked.min_readings
      and short.found < short.needed
    :baseline_not_positive(named) => @baseline is some(asked)
      and asked.cycle is none
      and asked.measure is not :difference
      and statistics.mean(@baseline_values(at)) is some(mean)
      and identical(
        named,
        if statistics.is_dwarfed(mean, @baseline_values(at)) { 0.0 } else { mean },
      )
      and named <= 0.0
    :no_matching_baseline => @baseline?.cycle is not none
      and @window.is_valid()
      and (any sample in @samples { @keeps(at, sample.at - at) })
      and every k in 0..@window.step_count() {
        @kept_mean(at, k) is none or @usable_mean(at, k) is none
      }
    :overflow => @baseline is some(asked)
      and @window.is_valid()
      and any k in 0..@window.step_count() {
        @kept_mean(at, k) is some(value)
          and @expected_mean(at, k) is some(mean)
          and not baselines.measure_one(value, asked.measure, mean).is_finite()
      }
  }
}

// A reason's row in README.md's table.
spec fn rank(reason: Reason) -> Int {
  match reason {
    :same_time_as(_) => 1
    :overlaps(_) => 2
    :no_readings => 3
    :too_little_baseline(_) => 4
    :baseline_not_positive(_) => 5
    :no_matching_baseline => 6
    :overflow => 7
  }
}
