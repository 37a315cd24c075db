# Notes

## Open questions about the spec
None.

## Rules that must always hold
1. A missing reading never counts as zero, whether in a window, a baseline, a running total or a
   summary. Nor does a value that couldn't be measured.
2. Under `:midpoint` and `:drop`, no reading belongs to two anchors, in their windows or their
   baselines. None is lost by the midpoint's cut.
3. Every anchor is either used or listed with its reason for exclusion, exactly once.
4. A reading shows up at its true distance from its anchor, and nowhere else.
5. An offset's count is the number of anchors behind its summary, and each of them weighs the same.
6. A window is measured only against its own baseline, which ends no later than its anchor. With a
   cycle, a value is measured against all of that baseline's readings at its own place, and no others.
7. No result is infinite or NaN.
8. A baseline loses a reading only to another anchor's window or an earlier anchor's baseline.
9. No ratio or percent change is taken against a mean that counts as zero, which is one whose size is
   at most 1e-12 times the largest size among its own readings.
10. A running total comes only from its own anchor's values, from offset 0 through its own offset.
11. Asking for totals changes nothing else in the answer, unless the call is then too large.
12. An excluded anchor takes no time for steps that hold none of its readings. It may take time for the
    readings in its window and its baseline.

## Other rules
- Anchors at the same time are all used under `:share`, and all excluded under `:drop`. Neither of two
  is earlier, so the one that gets the window under `:midpoint` loses no baseline to the other.
- An anchor that's excluded, for any reason, still cuts or drops its neighbors. So the readings that it
  holds show up nowhere.
- Windows that only touch don't overlap, and a baseline that overlaps something drops no window.
- Readings at the same time all count, toward a step's mean and toward `min_readings`.
- With a cycle, a step that a midpoint cut off still shows its place's count and mean.
- A step whose place can't be used has no value, and so can't exclude its anchor for overflow.
- Quartiles and the median interpolate linearly between neighboring values.
- A window of a million steps around a few used anchors takes a few seconds at most, with totals too.
- A very long cycle costs no more time or memory than a short one, and a baseline isn't gone through
  again for each step.
