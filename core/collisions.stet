// The rules for windows and baselines that overlap. They look only at the anchors' times, so an
// anchor that's later excluded still limits the others. Its event happened, whatever was recorded
// around it.
import ./reasons { Reason }
import ./spans { Span, Window }
import ./timeline { Event, Neighbors }

pub type Overlap =
  | share     // Each window is whole, so a reading may count for several anchors.
  | midpoint  // A reading in several windows goes to the nearest anchor, or the later one in a tie.
  | drop      // Every window that overlaps another is excluded.

// Returns the unbroken stretch of offsets around an anchor from which it may take readings.
pub fn room_for(event: Event, events: [Event], window: Window, overlap: Overlap) -> Span
    fails Reason {
  require window.is_valid()
  proved require timeline.is_in_order(events)
  proved require every other in events { other.anchor != event.anchor or other.at == event.at }
  claim fails == any other in events { rules_out(other, event, window, overlap) }
  claim if fails reason {
    any other in events {
      rules_out(other, event, window, overlap)
        and reason
          == if overlap is :drop { :overlaps(other.anchor) } else { :same_time_as(other.anchor) }
    }
  }

  claim if succeeds and overlap is not :share {
    every other in events { keeps_clear(event, result, other, window) }
  }

  claim if succeeds {
    every offset in -window.before..window.after {
      result.covers(offset)
        == (overlap is not :midpoint
          or every other in events { not wins(other.at, event.at, event.at + offset, window) })
    }
  }

  claim if succeeds {
    every offset in Int.min_value()..-window.before {
      result.covers(offset)
        == (overlap is :share or every other in events {
          other.at >= event.at or event.at + offset >= other.at + window.after
        })
    }
  }

  neighbors = timeline.neighbors_of(event, events)
  match overlap {
    :share => return Span { from: Int.min_value(), to: window.after }
    :midpoint => if neighbors.twin is some(twin) and twin.anchor < event.anchor {
      fail :same_time_as(twin.anchor)
    }
    :drop => if overlapping(event, neighbors, window) is some(other) {
      fail :overlaps(other.anchor)
    }
  }

  // The room starts where the previous window ends, which may be further back than any offset.
  from = if neighbors.earlier is some(earlier) {
    Int(max(boundary(earlier.at, event.at, window) - event.at, Int.min_value()))
  } else {
    Int.min_value()
  }

  to = if neighbors.later is some(later) {
    Int(boundary(event.at, later.at, window) - event.at)
  } else {
    window.after
  }

  Span { from, to }
}

// Returns the pieces that an anchor's baseline may use, of the offsets that it asks for.
pub fn baseline_spans(
  asked: Span,
  at: Int,
  room: Span,
  events: [Event],
  window: Window,
  overlap: Overlap,
) -> List<Span> {
  require window.is_valid()
  proved require timeline.is_in_order(events)
  proved require overlap is :share
    or every other in events { other.at >= at or at + room.from > other.at - window.before }
  claim spans.are_separate(result)
  claim every offset: Int {
    spans.cover(result, offset)
      == (asked.covers(offset)
        and (room.covers(offset)
          or (overlap is not :share and is_in_gap(offset, asked, at, events, window))))
  }

  var pieces = List<Span>()
  if overlap is not :share { pieces = gaps_behind(asked, at, events, window) }
  nearest = asked.within(room)
  if nearest.from < nearest.to { pieces.push(nearest) }
  pieces
}

// Returns the asked offsets that lie before the previous anchor's window, and that no earlier
// anchor has in its window or asks for in its baseline.
fn gaps_behind(asked: Span, at: Int, events: [Event], window: Window) -> List<Span> {
  require window.is_valid()
  proved require timeline.is_in_order(events)
  claim spans.are_separate(result)
  claim every offset: Int {
    spans.cover(result, offset)
      == (asked.covers(offset) and is_in_gap(offset, asked, at, events, window))
  }

  claim every gap in result {
    any other in events { other.at < at and at + gap.to <= other.at - window.before }
  }

  earlier = events[..events.partition_point(other => other.at < at)]
  previous = earlier.last() else return []

  // Every anchor asks for the same offsets, so of the earlier baselines the previous one ends last.
  var from = max(i128(asked.from), i128(previous.at) - at + asked.to)

  // Windows are equally long too, so of those that have begun by then, only the last one matters.
  // Starting there means that all the anchors together pass each window about once.
  begun = earlier.partition_point(other => i128(other.at) - at - window.before <= from)
  var gaps = List<Span>()
  first = max(begun - 1, 0)
  for k in first..earlier.size {
    invariant from == max(
      max(asked.from, previous.at - at + asked.to),
      if k > first { earlier[k - 1].at - at + window.after } else { asked.from },
    )
    invariant every gap in gaps { gap.to < from and at + gap.to <= previous.at - window.before }
    invariant every offset: Int {
      spans.cover(gaps, offset)
        == (offset < from and asked.covers(offset) and is_in_gap(offset, asked, at, events, window))
    }

    other = earlier[k]
    if from >= asked.to { break }
    to = min(i128(other.at) - at - window.before, asked.to)
    if from < to { gaps.push(Span { from: Int(from), to: Int(to) }) }
    from = max(from, i128(other.at) - at + window.after)
  }

  gaps
}

// Returns a neighbor whose window overlaps the event's. Windows that only touch don't overlap.
fn overlapping(event: Event, neighbors: Neighbors, window: Window) -> Event? {
  length = i128(window.before) + window.after
  if neighbors.twin is some(twin) { return twin }
  if neighbors.earlier is some(earlier) and i128(event.at) - earlier.at < length { return earlier }
  if neighbors.later is some(later) and i128(later.at) - event.at < length { return later }
  none
}

// Returns the time at which the earlier anchor's window ends. It's cut at the midpoint, but keeps
// whatever the later window doesn't reach, or those readings would go to nobody.
fn boundary(earlier: Int, later: Int, window: Window) -> i128 {
  require earlier < later
  claim result == border(earlier, later, window)

  midpoint = earlier + (i128(later) - earlier + 1) / 2
  min(i128(earlier) + window.after, max(midpoint, i128(later) - window.before))
}

// Whether another event leaves this one with no window at all.
pub spec fn rules_out(other: Event, event: Event, window: Window, overlap: Overlap) -> Bool {
  match overlap {
    :share => false
    :midpoint => other.at == event.at and other.anchor < event.anchor
    :drop =>
      other.anchor != event.anchor and distance(other.at, event.at) < window.before + window.after
  }
}

// Whether the anchor at `rival` takes a time from the one at `at`, under the midpoint rule. It does
// if its window reaches that time and it's nearer, or as near and later.
pub spec fn wins(rival: Int, at: Int, time: Int, window: Window) -> Bool {
  window.reaches(time - rival)
    and (distance(rival, time) < distance(at, time)
      or (distance(rival, time) == distance(at, time) and rival > at))
}

// Whether an offset from the anchor at `at` comes before some earlier anchor's window, is in none
// of those windows, and is past the end of every earlier baseline.
pub spec fn is_in_gap(offset: Int, asked: Span, at: Int, events: [Event], window: Window) -> Bool {
  (any other in events { other.at < at and at + offset < other.at - window.before })
    and every other in events {
      other.at >= at
        or (not window.reaches(at + offset - other.at) and at + offset >= other.at + asked.to)
    }
}

pub spec fn distance(a: Int, b: Int) -> Int { max(a - b, b - a) }

// Whether a span around the event stays on its own side of the border with another event. Of two
// events at the same time, only the first can have a span.
pub spec fn keeps_clear(event: Event, span: Span, other: Event, window: Window) -> Bool {
  if other.at < event.at {
    event.at + span.from >= border(other.at, event.at, window)
  } else if other.at > event.at {
    event.at + span.to <= border(event.at, other.at, window)
  } else {
    event.anchor <= other.anchor
  }
}

spec fn border(earlier: Int, later: Int, window: Window) -> Int {
  min(earlier + window.after, max(earlier + (later - earlier + 1) / 2, later - window.before))
}
