// Puts the anchors in order of time, and finds each one's neighbors.

// An anchor's position in the caller's list, and its time.
pub data Event { anchor: Size, at: Int }

pub data Neighbors {
  earlier: Event?,  // The closest event before this one.
  twin: Event?,     // The first of the other events at the same time.
  later: Event?,    // The closest event after this one.
}

// Returns the anchors, earliest first. Those at the same time keep their order.
pub fn events_of(anchors: [Int]) -> List<Event> {
  var events = List.filled_by(anchors.size, anchor => Event { anchor, at: anchors[anchor] })
  events.sort_by_int(event => event.at)
  events
}

// The events have to be in order.
pub fn neighbors_of(event: Event, events: [Event]) -> Neighbors {
  start = events.partition_point(other => other.at < event.at)
  end = events.partition_point(other => other.at <= event.at)
  Neighbors {
    earlier: events[..start].last(),
    twin: events[start..end].first_where(other => other.anchor != event.anchor),
    later: events[end..].first(),
  }
}
