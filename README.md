# lineup
Shows what typically happens around an event, such as a shop's sales in the week before and after a
price change. It cuts a window of readings around each anchor event, can measure each window against
its own earlier baseline, lines them all up at zero and summarizes each offset.

Add it to a Stet program with `stet add DIR shop/lineup`, where DIR is this folder.

```stet
import shop/lineup { Baseline, Reading, Window }

fn main() {
  sales: List<F64?> = [10.0, 10.0, 15.0, 12.0, 20.0, 20.0, 26.0, none]
  readings = List.filled_by(sales.size, day => Reading { at: day, value: sales[day] })
  price_changes = [0, 2, 6]

  found = lineup.line_up(
    readings,
    price_changes,
    Window { before: 2, after: 2, step: 1 },
    :share,
    Baseline { from: -2, to: 0, min_readings: 2, measure: :percent_change },
  )

  for day in found.offsets {
    summary = day.summary else continue
    Console.print("day {day.offset}: {summary.median}% from {day.count}")
  }

  for left_out in found.excluded { Console.print("anchor {left_out.anchor}: {left_out.reason}") }
}
```
```text
day -2: 0% from 2
day -1: 0% from 2
day 0: 40% from 2
day 1: 20% from 1
anchor 0: too little baseline (0 of 2 readings)
```
demo/main.stet is a longer program, with calendar dates and the midpoint rule.

## What you pass
**Readings and anchors** may come in any order. Times are Ints in one unit of your choice, such as
`date.day_number()` or `moment.seconds()`. A missing reading has the value `none`, or is left out.

**The window** starts `before` its anchor and ends just short of `after` it, and both are multiples of
`step`. So `before: 7, after: 7, step: 1` has the offsets -7 to 6. If a step holds several readings,
their mean is the anchor's value there. For daily totals, add up each day's sales first.

**The rule for windows that overlap** is one of these:

| Rule | What it does |
|-|-|
| `:share` | Keeps each window whole, so a reading may count for several anchors. |
| `:midpoint` | Gives a reading that several windows cover to the nearest of their anchors, or to the later one in a tie. |
| `:drop` | Excludes every window that overlaps another. |

**A midpoint can fall inside a step.** That step then has the mean of only the part that was kept, and
its anchor still counts there. Take hourly readings that are 10 until noon and 30 after on every day,
with steps of a day and four days either side. Anchors at midnight a week apart are cut at noon. Against
last year's whole days, the first and last offsets have medians of +25% and -25%, though nothing
happened. To tell, look at each used anchor's `span` in the result. If its `from` or `to` isn't a
multiple of `step`, the step with that offset in it was cut. Here the spans are -96 to 84 and -84 to 96
hours, with a step of 24.

**The baseline** is optional. It's the mean of the readings at offsets from `from` up to just short of
`to`, which is 0 at most, and `min_readings` is at least 1. It may lie inside the window or before
it. Each value then becomes its `:difference`, `:ratio` or `:percent_change` from that mean.

A ratio or a percent change needs a mean above zero, and for those two **a mean counts as zero if its
size is at most 1e-12 times the largest size among its own readings.** So net sales of -19.99, -5.01
and 25.00 come to nothing, though their floats have a mean of 5.9e-16. Without a cycle, the anchor is
then excluded with `:baseline_not_positive(0.0)`. A `:difference` uses every mean as it is.

A baseline may lie beyond other anchors, as the same week last year does. Under `:share` it's whole.
Under `:midpoint` and `:drop` it has every time that it asks for, but for two kinds:
1. A time in another anchor's window, unless it's in the part of its own window that this anchor kept.
2. A time outside every window that an earlier anchor's baseline also asks for. Earlier means in time,
   whatever the order of your list.

The anchors' times alone decide this, so an excluded anchor still holds its window and its baseline.
The mean and `min_readings` go by the readings that are left, and each of them weighs the same.

Take care over what a baseline holds. One that lies inside the window measures those readings partly
or wholly against themselves, which pulls them toward no change.

**Under `:share` and `:midpoint`, a baseline can include an earlier event's effect.** Under `:share`, it
has any that falls in it. Under `:midpoint`, it has the part of an overlap that its anchor kept. Say
that two price cuts, eight days apart, each lift sales by 50% for a week. With the demo's settings, a
week either side and a baseline from -7 to 0, the second cut shows 9%.

Under `:midpoint`, a baseline that ends where the window starts, or earlier, takes nothing from any
window. From -21 to -14, both of those cuts show 50%. Such a baseline may need to reach further back to
find enough readings, and it can still include an effect that outlasts its own event's window.

The call fails if the window, the baseline or its cycle is invalid, or if a value is infinite or NaN.
Then `:not_finite` has the position of the first such reading.

## Measuring a Saturday against Saturdays
A weekly pattern can swamp the effect that you're looking for. Give the baseline a `cycle`, and each
day is measured against the same weekday in it. The same goes for the hours of a day.

```stet
import shop/lineup { Baseline, Cycle, Reading, Window }

fn main() {
  // Each week starts on Monday, and the shop is shut on Sundays. Prices were cut on day 14.
  sales = [
    10.0, 20.0, 30.0, 40.0, 50.0, 90.0, 0.0,
    10.0, 20.0, 30.0, 40.0, 50.0, 110.0, 0.0,
    12.0, 24.0, 36.0, 48.0, 60.0, 120.0, 0.0,
  ]

  readings = List.filled_by(sales.size, day => Reading { at: day, value: sales[day] })
  weekly = Cycle { length: 7, min_readings: 2 }

  found = lineup.line_up(
    readings,
    [14],
    Window { before: 0, after: 7, step: 1 },
    :share,
    Baseline { from: -14, to: 0, min_readings: 10, measure: :percent_change, cycle: weekly },
  )

  for track in found.used {
    level = track.baseline else continue
    for k, place in level.places {
      usual = place.mean else continue
      change = track.values[k].map(percent => "{percent}%") else "no value"
      Console.print("day {found.offsets[k].offset}: {change} against {usual}")
    }
  }
}
```
```text
day 0: 20% against 10
day 1: 20% against 20
day 2: 20% against 30
day 3: 20% against 40
day 4: 20% against 50
day 5: 20% against 100
day 6: no value against 0
```
A cycle's `length` is in the unit of the times, and is a positive multiple of `step`. Its
`min_readings` is at least 1. Otherwise the call fails with `:invalid_cycle`.

Cut all time into steps, starting from the anchor and going both ways. Two steps have the same
**place** if they're a whole number of cycles apart, and a reading has the place of its step. Each
value is measured against the mean of the baseline's readings at its place, and each of those weighs
the same. The baseline has the same times as without a cycle, and its ends may fall anywhere.

A place can't be used if it has fewer readings than the cycle's `min_readings`. Under `:ratio` and
`:percent_change`, it also can't if its mean is negative, or counts as zero beside that place's own
readings. The anchor then has no value at that place's steps and doesn't count at those offsets, but
its other values stand. The baseline's own `min_readings` still goes by the whole baseline.

The warnings above matter more with a cycle, since a place has few readings. If the baseline is just
the week before the anchor, and the window has that week too, each of those days is measured wholly
against itself and always shows no change. So end the baseline where the window starts, or earlier.

## Running totals
How many extra sales has a price cut brought by day 3? Adding up the medians gives the wrong figure.
Pass `with_totals: true`, and each anchor's own values are added up first, and then summarized.

```stet
import shop/lineup { Baseline, Reading, Window }

fn main() {
  // Prices were cut on days 2, 8 and 14. The figure for day 16 was lost.
  sales: List<F64?> = [
    10.0, 10.0, 19.0, 11.0, 11.0, 12.0,
    10.0, 10.0, 12.0, 18.0, 13.0, 11.0,
    10.0, 10.0, 11.0, 12.0, none, 14.0,
  ]

  readings = List.filled_by(sales.size, day => Reading { at: day, value: sales[day] })

  found = lineup.line_up(
    readings,
    [2, 8, 14],
    Window { before: 2, after: 4, step: 1 },
    :share,
    Baseline { from: -2, to: 0, min_readings: 2, measure: :difference },
    with_totals: true,
  )

  for day in found.totals {
    summary = day.summary else continue
    Console.print("by day {day.offset}: {summary.median} extra sales, from {day.count}")
  }

  for track in found.used {
    totals = track.totals.filter_map(total => total).map(total => "{total}")
    Console.print("anchor {track.anchor}: {totals.join(", ")}")
  }
}
```
```text
by day 0: 2 extra sales, from 3
by day 1: 10 extra sales, from 3
by day 2: 12 extra sales, from 2
by day 3: 13.5 extra sales, from 2
anchor 0: 9, 10, 11, 13
anchor 1: 2, 10, 13, 14
anchor 2: 1, 3
```
An anchor's total at an offset is the sum of its `values` from offset 0 through that one, but for
rounding. So it's measured if there's a baseline, and a step with several readings adds their mean.
There are no totals before offset 0.

**An anchor's totals end at its first step from offset 0 that has no value,** since carrying on would
count that step as zero. Its readings may be missing, a midpoint may have cut it off, or its place in
a cycle may be one that can't be used, such as a shut Sunday under `:percent_change`. They also end at
the first total that's too large for an F64. The anchor is still used, and its values stand. So later
totals may come from fewer anchors, which `count` shows.

**A sum of daily percent changes isn't the percent change for the week.** Seven days that are each up
10% add up to 70, though the week is up 10%. Nor is a sum of ratios the week's ratio.

**Under `:difference`, a total is the extra sales only when each step holds one reading,** since a step
adds the mean of its readings. If daily sales go from 10 to 15 at the anchor, two weeks bring 70 extra.
The total is 70 with a step of 1, but 10 with a step of 7. So use a step as short as the time between
your readings. Or first add up each step's sales into one reading, and the baseline's in the same way,
and give `none` for a step with a figure missing. Those sums have to start where each anchor's steps do.

## What you get
- `offsets` has each step's `offset`, the `count` of anchors with a value there, and a `summary` of
  those values: the mean, median, quartiles, minimum and maximum. With no values, it's `none`.
- `used` has each anchor's own `values`, the `span` of its window that it kept, and its `baseline`.
  That has the `count` and `mean` of its readings, and the `spans` of offsets that it could use. They
  come earliest first, none is empty, and no two touch. Under `:share` there's the one whole span.
  With a cycle, its `places` has the `count` and `mean` of its readings at each offset's place, even
  where that place can't be used or the step has no reading. With a count of 0, the mean is `none`.
  A mean that counts as zero is given as it is. Without a cycle, `places` is empty.
- `excluded` has each other anchor and its `reason`. Anchors are named by their positions in your list.
- With totals, each of `used` has its `totals`, one beside each of its `values`, and `none` where it
  has no total. The result's own `totals` has the same steps as `offsets`, each with the `count` of
  anchors that have a total there and a `summary` of those totals. Without totals, both are empty.

| Reason | When |
|-|-|
| `:same_time_as(other)` | Under `:midpoint`, an anchor earlier in the list has the same time. |
| `:overlaps(other)` | Under `:drop`, its window overlaps another's. |
| `:no_readings` | The part of the window that it kept has no values. |
| `:too_little_baseline(shortfall)` | Its baseline has fewer than `min_readings` values. |
| `:baseline_not_positive(mean)` | Without a cycle, a ratio or a percent change would divide by a mean that's negative or counts as zero. For one that counts as zero, `mean` is 0. |
| `:no_matching_baseline` | With a cycle, the window has readings, but none at a place that can be used. |
| `:overflow` | A measured value is too large for an F64. |

## Memory and time
Each step is counted as 96 bytes, and 16 more for each used anchor, or 48 with a cycle. With totals,
it counts another 96, and another 16 for each used anchor. So choose a step that suits your unit.
If that comes to more than `max_bytes`, the call fails with `:too_large`.
The limit is 4 GB unless you pass another, as in `max_bytes: 50_000_000`. A call may use about that
much before it fails, besides what grows with the lists that you pass, so choose a limit that you can
spare.

Five million readings and 100,000 anchors with 60 steps each take about a second and 250 MB, unless
they share many readings. That holds even if each baseline lies behind thousands of other anchors.
With a cycle they take about a second and 350 MB, however long the cycle is. Totals add about a
tenth of a second and 60 MB.

A window of a million steps, each with a reading, takes about a tenth of a second for each used
anchor. Totals make that at most about a third longer.

An excluded anchor may take time for the readings in its window and its baseline, but takes none for
steps that hold none of them. So with two months of readings by the second and a day either side,
`:midpoint` excludes 10,000 anchors in under half a second, whatever the reason.

Under `:share`, each anchor adds up its whole window and baseline afresh, at about a billion readings
a second. So 20,000 baselines that each reach back to the first of a million readings take 8 or 9
seconds, and twice as many of both take four times as long. A cycle adds one more pass over each
baseline, which makes such calls three to five times as slow, or up to nine if the readings are many
steps apart.

## What's proved
`line_up` never panics, unless memory runs out or a summary's arithmetic goes wrong. The rules below
hold for every call that doesn't panic, and they share one gap. The proofs say exactly which numbers go
into each mean and each summary, but **the arithmetic of means and summaries is only tested.**

**Failures**
- A call fails exactly when its window, baseline or cycle is invalid, a value isn't finite, or its
  bytes, counted as above, would exceed `max_bytes`. The memory that it really uses was only measured.
- The failure names something that's really wrong, and `:not_finite` names the first such reading.
  You get `:invalid_cycle` exactly when the cycle is invalid and the window and baseline aren't.

**Anchors**
- Every anchor is either used or listed with a reason, exactly once and in the order given.
- An anchor is excluded exactly when a reason in the table is true of it, and it gets the first one
  that is. The other anchor, the counts or the mean that a reason names are right too.
- Every used anchor has at least one value.

**Windows and baselines**
- A used anchor keeps its whole window, less just the times that `:midpoint` gives to another anchor.
- Under `:share` and `:midpoint`, every reading in any window is either kept by a used anchor, or is
  in the window of one that was excluded over its baseline or for overflow. So it may still give no
  value, if its anchor is excluded or its place in a cycle can't be used.
- Under `:midpoint` and `:drop`, no time belongs to two used anchors, in their windows or their
  baselines.
- Under `:share`, a baseline has every time that it asks for. Under `:midpoint` and `:drop`, it loses
  just the two kinds in "What you pass", and so only to another anchor's window or an earlier anchor's
  baseline. Under those two rules, a baseline that touches or overlaps its own window goes back no
  further than the end of the previous window, and one that ends where its window starts, or earlier,
  has no time that's in any anchor's window.
- A baseline's count and mean come from exactly the readings in its spans that aren't missing. The
  spans come earliest first, none is empty, and no two touch.

**Values and summaries**
- The offsets are the window's steps. An anchor's value at one is the mean of the readings that it
  kept in that step, leaving out missing ones, measured against its own baseline if it has one.
  It's `none` exactly when there are no such readings, or its place in a cycle can't be used.
- With a cycle, a value is measured against the mean of all of its own baseline's readings at its
  place, and no others. `places` has the count and the mean of those readings, for every offset.
  No value comes from a place with too few readings.
- No ratio or percent change is taken against a mean that's negative or counts as zero, with a cycle
  or without. The mean's size is multiplied by 1e12 to compare it, so one that's over the limit by just
  a rounding error may count as zero too.
- A value above its baseline never shows as a fall, nor one below it as a rise.
- A difference, a ratio or a percent change is right but for rounding. Undoing it gives the value back,
  to within 1e-14 times the sum of the value's size and the baseline's, plus 1e-50. That's for sizes
  up to 1e25, and a baseline of at least 1e-25 if it's divided by.
- An offset's count is the number of used anchors with a value there. It has a summary exactly when
  that count isn't zero, made from each of those values once and from nothing else.

**Running totals**
- An anchor's total at offset 0 is its value there, and each later one is its previous total plus its
  own value. Each addition rounds, so the values 1e16, 1 and -1e16 end with a total of 0.
- A total is `none` exactly before offset 0, and from the first missing value or the first sum that
  overflows. So none is infinite or NaN.
- The result's `totals` has the window's steps. Each counts and summarizes the anchors' totals there,
  just as an offset does their values.
- There are no totals unless they're asked for. Asking for them changes nothing else in the answer,
  unless the call is then too large.

So no step, baseline, total or summary is ever given a zero in place of a missing reading, or of a
value that couldn't be measured.

The claims are at the top of `line_up` and `totals_change_nothing_else` in lineup.stet, and of
`measure_one` in core/baselines.stet. Their terms are in terms.stet and core/.

## What's only tested
- That a mean and a summary's figures are worked out correctly. That includes the means behind
  `:baseline_not_positive` and a place that can't be used.
- That means and summaries are finite, and that the order of the readings doesn't change them.
- That working out a summary never panics, as it would if a mean were NaN.
- That a measure is accurate outside the sizes above, which includes when it gives `:overflow`.
- The wording of reasons and failures.
- That 100,000 anchors of up to 60 steps stay fast under `:midpoint` and `:drop`, with near or distant
  baselines.
- That a cycle stays fast at that size, even if it's very long or its baselines are.
- That totals stay fast over a window of a million steps, with three anchors.
- That an excluded anchor takes no time for steps without readings.

The tests use examples, and compare generated cases with a slow model. They also move those cases to
the ends of time, and stretch them to very long windows and baselines.

That a measured value is finite is checked on every call, and its anchor is excluded if it isn't.
Each total is checked in the same way, and the anchor's totals end at one that isn't finite.
