# Notes

## Open questions about the spec
- **Does "no reading belongs to two anchors" cover baselines?** It's taken to. So under the midpoint
  rule, and when overlaps are dropped, a baseline reaches back no further than the end of the
  previous anchor's window. Anchors that are close together may then have too little baseline. So may
  distant ones: with a baseline of the same week last year, of anchors on days 500, 600 and 700 only
  the first is used, though they'd share no reading. The alternative is to skip just the readings
  that another anchor has, or to leave baselines whole.
- **Should an excluded anchor still cut its neighbor?** It does, since its event still happened. So if
  it has too little baseline, the readings on its side of the midpoint show up nowhere. The
  alternative is to give them back to the neighbor, whose window would then show both events.
- **When two windows overlap, are both dropped?** Both are, since each shows the other's event.
- **Where is the midpoint if a window reaches further one way than the other?** It's halfway between
  the anchors, but only the overlap is divided. A reading that one window alone covers stays in it.
- **What if a step holds several readings?** They're averaged. No total is offered, since a total
  would count a missing reading as zero.
- **How large may a result be?** The spec gives no sizes. One of more than 4 GB is refused unless the
  caller raises `max_bytes`, since running out of memory stops their whole program.
- **Do many long shared windows or baselines have to be fast?** They're taken not to, so their time
  grows with anchors times readings. Running totals would avoid that, but the proof of which readings
  go into each mean would have to be redone or weakened.

## Rules that must always hold
1. A missing reading never counts as zero, whether in a window, a baseline or a summary.
2. Under the midpoint rule, no reading belongs to two anchors, and none is lost by the cut.
3. Every anchor is either used or listed with its reason for exclusion, exactly once.
4. A reading shows up at its true distance from its anchor, and nowhere else.
5. An offset's count is the number of anchors behind its summary, and each of them weighs the same.
6. A window is measured only against its own baseline, which ends no later than its anchor.
7. No result is infinite or NaN.

## Other rules
- Overlaps are decided by the anchors' times alone. An anchor that's excluded for want of readings or
  baseline still cuts or drops its neighbors.
- Windows that only touch don't overlap, and a baseline that overlaps something drops no window.
- A midpoint may fall inside a step. Each anchor then has the mean of the readings on its side.
- Readings at the same time all count, toward a step's mean and toward `min_readings`.
- Anchors at the same time are all used under `:share`, and all excluded under `:drop`.
- If several reasons apply to an anchor, it gets the first in README.md's table.
- Quartiles and the median interpolate linearly between neighboring values.
