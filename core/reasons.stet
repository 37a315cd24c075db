// Why an anchor wasn't used. Other anchors are named by their positions in the caller's list.
pub type Reason =
  | same_time_as(Size)  // Under the midpoint rule, an anchor listed earlier has this one's window.
  | overlaps(Size)      // Overlaps are dropped, and this is one of the anchors that it overlaps.
  | no_readings

Reason is Shown {
  fn text(self) -> Text {
    match self {
      :same_time_as(other) => "at the same time as anchor {other}"
      :overlaps(other) => "overlaps the window of anchor {other}"
      :no_readings => "no readings in its window"
    }
  }
}
