// Puts the anchors in order of time, and finds each one's neighbors.

// An anchor's position in the caller's list, and its time.
pub data Event { anchor: Size, at: Int }

pub data Neighbors {
  earlier: Event?,  // The closest event before this one.
  twin: Event?,     // The first of the other events at the same time.
  later: Event?,    // The closest event after this one.
}

// Returns the anchors, earliest first. Those at the same time keep their order.
pub fn events_of(anchors: [Int]) -> List<Event> {
  claim is_in_order(result) and lists_all(result, anchors)

  var events = List.filled_by(anchors.size, anchor => Event { anchor, at: anchors[anchor] })
  events.sort_by_int(event => event.at)
  events
}

pub fn neighbors_of(event: Event, events: [Event]) -> Neighbors {
  proved require is_in_order(events)
  claim are_closest(result, event, events)
  claim if result.earlier is some(earlier) { events.has(earlier) }
  claim if result.twin is some(twin) {
    events.has(twin) and twin.at == event.at and twin.anchor != event.anchor
  }

  claim if result.later is some(later) { events.has(later) }

  start = events.partition_point(other => other.at < event.at)
  end = events.partition_point(other => other.at <= event.at)
  Neighbors {
    earlier: events[..start].last(),
    twin: events[start..end].first_where(other => other.anchor != event.anchor),
    later: events[end..].first(),
  }
}

pub spec fn is_in_order(events: [Event]) -> Bool {
  every j in 0..events.size {
    every i in 0..j {
      events[i].at < events[j].at
        or (events[i].at == events[j].at and events[i].anchor <= events[j].anchor)
    }
  }
}

pub spec fn lists_all(events: [Event], anchors: [Int]) -> Bool {
  (every event in events { anchors.get(event.anchor) == event.at })
    and every anchor, at in anchors {
      any event in events { event.anchor == anchor and event.at == at }
    }
}

pub spec fn are_closest(neighbors: Neighbors, event: Event, events: [Event]) -> Bool {
  (if neighbors.earlier is some(earlier) { earlier.at < event.at })
    and (if neighbors.later is some(later) { later.at > event.at })
    and every other in events {
      if other.at < event.at {
        neighbors.earlier is some(earlier) and other.at <= earlier.at
      } else if other.at > event.at {
        neighbors.later is some(later) and later.at <= other.at
      } else {
        other.anchor == event.anchor
          or (neighbors.twin is some(twin) and twin.anchor <= other.anchor)
      }
    }
}
