// Lemmas for the proofs in lineup.stet.

part of lineup

proof fn filter_twice(samples: [Sample], at: Int, span: Span, k: Int, step: Span, window: Window) {
  require step.from == k * window.step - window.before and step.to == step.from + window.step
  claim identical(
    samples
      .filter(sample => span.covers(sample.at - at))
      .filter(sample => step.covers(sample.at - at)),
    samples.filter(sample => is_in_step(span, k, sample.at - at, window)),
  )
}

proof fn kept_means_agree(call: Call, at: Int, span: Span) {
  require every offset: Int { span.covers(offset) == call.keeps(at, offset) }
  claim every k: Int {
    identical(call.kept_mean(at, k), step_mean(call.samples, at, span, k, call.window))
  }
}

proof fn baseline_values_agree(call: Call, at: Int, pieces: [Span]) {
  require every offset: Int {
    spans.cover(pieces, offset) == call.looks_back_to(at, offset)
  }

  claim identical(
    call.baseline_values(at),
    call.samples.filter(sample => spans.cover(pieces, sample.at - at)).map(sample => sample.value),
  )
}

// Of the first `count` anchors, returns the first one that no other takes this time from. It's -1
// if no window reaches the time.
spec fn winner(anchors: [Int], count: Int, time: Int, window: Window) -> Int {
  require 0 <= count <= anchors.size
  claim -1 <= result < count
  claim if result < 0 {
    every other in 0..count { not window.reaches(time - anchors[other]) }
  } else {
    window.reaches(time - anchors[result])
      and (every other in 0..result { anchors[other] != anchors[result] })
      and every other in 0..count {
        not collisions.wins(anchors[other], anchors[result], time, window)
      }
  }

  if count == 0 { return -1 }
  best = winner(anchors, count - 1, time, window)
  at = anchors[count - 1]
  is_better = if best < 0 {
    window.reaches(time - at)
  } else {
    collisions.wins(at, anchors[best], time, window)
  }

  if is_better { count - 1 } else { best }
}

proof fn is_listed(used: [Track], excluded: [Exclusion], anchor_count: Int, anchor: Int) {
  require lists_each_once(used, excluded, anchor_count) and 0 <= anchor < anchor_count
  claim (any track in used { track.anchor == anchor })
    or any left_out in excluded { left_out.anchor == anchor }
}

proof fn nothing_is_lost(call: Call, used: [Track], excluded: [Exclusion]) {
  require call.overlap is not :drop and lists_each_once(used, excluded, call.anchors.size)
  require every track in used { call.has_right_span(track) }
  require every left_out in excluded { call.is_first_reason(left_out.reason, left_out.anchor) }
  claim every sample in call.samples { call.accounts_for(sample.at, used, excluded) }

  prove every sample in call.samples { call.accounts_for(sample.at, used, excluded) } by {
    // The winner keeps this time, so it has readings, and only its baseline can exclude it.
    anchor = winner(call.anchors, call.anchors.size, sample.at, call.window)
    if anchor >= 0 { is_listed(used, excluded, call.anchors.size, anchor) }
  }
}
