// The rules for windows that overlap. They look only at the anchors' times, so an anchor that's
// later excluded still limits its neighbors. Its event happened, whatever was recorded around it.
import ./reasons { Reason }
import ./spans { Span, Window }
import ./timeline { Event, Neighbors }

pub type Overlap =
  | share     // Each window is whole, so a reading may count for several anchors.
  | midpoint  // A reading in several windows goes to the nearest anchor, or the later one in a tie.
  | drop      // Every window that overlaps another is excluded.

// Returns the offsets from which an anchor may take readings.
pub fn room_for(event: Event, neighbors: Neighbors, window: Window, overlap: Overlap) -> Span
    fails Reason {
  require window.is_valid()

  match overlap {
    :share => return Span { from: Int.min_value(), to: window.after }
    :midpoint => if neighbors.twin is some(twin) and twin.anchor < event.anchor {
      fail :same_time_as(twin.anchor)
    }
    :drop => if overlapping(event, neighbors, window) is some(other) {
      fail :overlaps(other.anchor)
    }
  }

  // The room starts where the previous window ends, which may be further back than any offset.
  from = if neighbors.earlier is some(earlier) {
    Int(max(boundary(earlier.at, event.at, window) - event.at, Int.min_value()))
  } else {
    Int.min_value()
  }

  to = if neighbors.later is some(later) {
    Int(boundary(event.at, later.at, window) - event.at)
  } else {
    window.after
  }

  Span { from, to }
}

// Returns a neighbor whose window overlaps the event's. Windows that only touch don't overlap.
fn overlapping(event: Event, neighbors: Neighbors, window: Window) -> Event? {
  length = i128(window.before) + window.after
  if neighbors.twin is some(twin) { return twin }
  if neighbors.earlier is some(earlier) and i128(event.at) - earlier.at < length { return earlier }
  if neighbors.later is some(later) and i128(later.at) - event.at < length { return later }
  none
}

// Returns the time at which the earlier anchor's window ends. It's cut at the midpoint, but keeps
// whatever the later window doesn't reach, or those readings would go to nobody.
fn boundary(earlier: Int, later: Int, window: Window) -> i128 {
  require earlier < later

  midpoint = earlier + (i128(later) - earlier + 1) / 2
  min(i128(earlier) + window.after, max(midpoint, i128(later) - window.before))
}
