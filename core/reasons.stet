// Why an anchor wasn't used. If several reasons apply, it's the first of them here. Other anchors
// are named by their positions in the caller's list.
pub type Reason =
  | same_time_as(Size)  // Under the midpoint rule, an anchor listed earlier has this one's window.
  | overlaps(Size)      // Overlaps are dropped, and this is one of the anchors that it overlaps.
  | no_readings
  | too_little_baseline(Shortfall)
  // A ratio or a percent change needs a mean that counts as above zero.
  | baseline_not_positive(F64)
  | no_matching_baseline  // With a cycle, none of its readings is at a place that can be used.
  | overflow              // Measuring a value against the baseline gave more than an F64 can hold.

pub data Shortfall { found: Size, needed: Int }

Reason is Shown {
  fn text(self) -> Text {
    match self {
      :same_time_as(other) => "at the same time as anchor {other}"
      :overlaps(other) => "overlaps the window of anchor {other}"
      :no_readings => "no readings in its window"
      :too_little_baseline(short) =>
        "too little baseline ({short.found} of {short.needed.with_noun("reading")})"
      :baseline_not_positive(mean) => "its baseline of {mean} isn't above zero"
      :no_matching_baseline => "no matching baseline"
      :overflow => "a value is too large to measure against its baseline"
    }
  }
}
