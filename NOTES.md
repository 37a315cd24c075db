# Notes

## Open questions about the spec
None.

## Rules that must always hold
1. A missing reading never counts as zero, whether in a window, a baseline, a running total or a
   summary. Nor does a value that couldn't be measured.
2. Under `:midpoint` and `:drop`, no reading belongs to two anchors, in their windows or their
   baselines. None is lost by the midpoint's cut.
3. Every anchor is either used or listed with its reason for exclusion, exactly once.
4. A reading shows up at its true distance from its anchor, and nowhere else.
5. An offset's count is the number of anchors behind its summary, and each of them weighs the same.
6. A window is measured only against its own baseline, which ends no later than its anchor.
7. No result is infinite or NaN.
8. A baseline loses a reading only to another anchor's window or an earlier anchor's baseline.
9. With a cycle, a value is measured only against its own baseline's readings at its own place, and
   against all of them.
10. A running total comes only from its own anchor's values, from offset 0 through its own offset.
11. Asking for totals changes nothing else in the answer, unless the call is then too large.
12. No ratio or percent change is taken against a mean that counts as zero, which is one whose size is
    at most 1e-12 times the largest size among its own readings.
13. An excluded anchor takes no time for steps that hold none of its readings. It may take time for the
    readings in its window and its baseline.

## Other rules
- Under `:midpoint` and `:drop`, a baseline has every time that it asks for, but for two kinds. One is
  a time in another anchor's window, unless it's in the part of its own window that this anchor kept.
  The other is a time outside every window that an earlier anchor's baseline also asks for.
- Earlier means in time, whatever the order of the list. Of two anchors at the same time neither is
  earlier, so the one that gets the window under `:midpoint` loses no baseline to the other.
- A baseline's count and mean, `min_readings` and the reasons for exclusion go by the readings in the
  times that are left. Each of those readings weighs the same, whichever piece it lies in.
- A used anchor's baseline lists the spans that it could use, earliest first. None is empty, and no
  two touch. Under `:share` there's the one whole span.
- A cycle's length is a positive multiple of the step, and its `min_readings` is at least 1. An
  invalid cycle is refused after an invalid window or baseline, and before anything else.
- Steps are counted from the anchor, both ways. Two have the same place if they're a whole number of
  cycles apart, and a reading has the place of its step. Each reading at a place weighs the same.
- A place can't be used if it has fewer readings than the cycle's `min_readings`, or if a ratio or a
  percent change would divide by a mean that's negative or counts as zero. Its steps have no value,
  and so can't overflow. The anchor's other values stand.
- With a cycle, no anchor is excluded for a baseline that isn't positive. One whose window has
  readings, but none at a place that can be used, is excluded for no matching baseline.
- With a cycle, a used anchor's baseline gives the count and the mean at each offset's place, whether
  or not the step has a value, and even if a midpoint cut it off. A count of 0 has no mean.
- The anchors' times alone decide who has a time. An anchor that's excluded, for any reason, still
  cuts or drops its neighbors, and holds its window and its baseline against the others. So the
  readings that it holds show up nowhere.
- When two windows overlap, `:drop` excludes both, since each shows the other's event.
- The midpoint is halfway between the anchors, and a tie goes to the later one. Only the overlap is
  divided, so a reading that one window alone covers stays in it.
- Windows that only touch don't overlap, and a baseline that overlaps something drops no window.
- A step's readings are averaged, and never added up, which would count a missing one as zero.
- A running total is the sum of the anchor's values as the result gives them, but for rounding. So it
  adds up the steps' means, measured if there's a baseline. There's none before offset 0.
- An anchor's totals end at its first step from offset 0 that has no value, whether its readings are
  missing, a midpoint cut it off or its place can't be used. They also end at the first total that's
  too large for an F64. The anchor is still used, and a gap before offset 0 ends nothing.
- Each offset has a count and a summary of the totals there, apart from those of the values.
- Readings at the same time all count, toward a step's mean and toward `min_readings`.
- Anchors at the same time are all used under `:share`, and all excluded under `:drop`.
- If several reasons apply to an anchor, it gets the first in README.md's table.
- Quartiles and the median interpolate linearly between neighboring values.
- A result of more than 4 GB is refused, unless the caller raises `max_bytes`. With a cycle, each
  step counts 48 bytes for each used anchor, in place of 16. With totals, each step counts 96 more,
  and 16 more for each used anchor, even before offset 0.
- Long shared windows and baselines may take the time that README.md gives, with a cycle too. Under
  `:midpoint` and `:drop`, a baseline that lies behind thousands of other anchors takes about as long
  as a near one.
- A window of a million steps around a few used anchors takes a few seconds at most, with totals too.
  Many used anchors may take longer. A call without totals is no slower for their being offered.
- A very long cycle costs no more time or memory than a short one, and a baseline isn't gone through
  again for each step.
