# lineup
This Stet package shows what typically happens around an event, such as a shop's sales in the week
before and after a price change. You give it readings, and the times of the events, which are called
anchors. It cuts a window of readings around each anchor, lines the windows up at zero and summarizes
each offset. It can also measure each window against its own earlier baseline.

## A first call
In your program's folder, run `stet add DIR shop/lineup`, where DIR is this folder. Then save this as
src/main.stet, and run `stet run src/main.stet`.

```stet
import shop/lineup { Baseline, Reading, Window }

fn main() {
  sales: List<F64?> = [10.0, 10.0, 15.0, 12.0, 20.0, 20.0, 26.0, none]
  readings = List.filled_by(sales.size, day => Reading { at: day, value: sales[day] })
  price_changes = [0, 2, 6]

  found = lineup.line_up(
    readings,
    price_changes,
    Window { before: 2, after: 2, step: 1 },
    :share,
    Baseline { from: -2, to: 0, min_readings: 2, measure: :percent_change },
  )

  for day in found.offsets {
    summary = day.summary else continue
    Console.print("day {day.offset}: {summary.median}% from {day.count}")
  }

  for left_out in found.excluded { Console.print("anchor {left_out.anchor}: {left_out.reason}") }
}
```
```text
day -2: 0% from 2
day -1: 0% from 2
day 0: 40% from 2
day 1: 20% from 1
anchor 0: too little baseline (0 of 2 readings)
```
So sales typically rose by 40% on the day of a change. Day 1 has only one anchor, since the last figure
is missing. Read the [cautions](#cautions) before you rely on figures of your own. demo/main.stet is a
longer program, with calendar dates.

## What you pass
**Readings and anchors** may come in any order. Times are Ints in one unit of your choice, such as
`date.day_number()` or `moment.seconds()`. A missing reading has the value `none`, or is left out. It
never counts as zero.

**The window** starts `before` its anchor and ends just short of `after` it, and both are multiples of
`step`. So `before: 7, after: 7, step: 1` has the offsets -7 to 6. An anchor's value at a step is the
mean of its readings there.

**The rule for windows that overlap** is one of these:

| Rule | What it does |
|-|-|
| `:share` | It keeps each window whole, so a reading may count for several anchors. |
| `:midpoint` | It gives a reading that several windows cover to the nearest of their anchors, or to the later one in a tie. |
| `:drop` | It excludes every window that overlaps another. |

**The baseline** is optional. It's the mean of the readings at offsets from `from` up to just short of
`to`, which is 0 at most. It needs `min_readings` of them, which is at least 1. Each value then becomes
its `:difference`, `:ratio` or `:percent_change` from that mean.

## What you get
- `offsets` has each step's `offset`, the `count` of anchors with a value there, and a `summary` of
  those values: the mean, median, quartiles, minimum and maximum. With no values, it's `none`.
- `used` has each used anchor's own `values`, the `span` of its window that it kept, and the `count`,
  `mean` and `spans` of its `baseline`.
- `excluded` has each other anchor and its `reason`, which is the first in this table that applies.
  Anchors are named by their positions in your list.

| Reason | When |
|-|-|
| `:same_time_as(other)` | Under `:midpoint`, an anchor earlier in the list has the same time. |
| `:overlaps(other)` | Under `:drop`, its window overlaps another's. |
| `:no_readings` | The part of the window that it kept has no values. |
| `:too_little_baseline(shortfall)` | Its baseline has fewer than `min_readings` values. |
| `:baseline_not_positive(mean)` | Without a cycle, a ratio or a percent change would divide by a mean that's negative or counts as zero. For one that counts as zero, `mean` is 0. |
| `:no_matching_baseline` | With a cycle, the window has readings, but none at a place that can be used. |
| `:overflow` | A measured value is too large for an F64. |

The whole call fails with the first of these that applies: `:invalid_window`, `:invalid_baseline`,
`:invalid_cycle`, `:not_finite` if a reading is infinite or NaN, and `:too_large` if the result would
exceed its [limit on memory](#memory-and-time).

## More about baselines
A baseline may lie inside its window, before it, or beyond other anchors, as the same week last year
does. Under `:share` it's whole. Under `:midpoint` and `:drop` it loses two kinds of time:
1. It loses a time in another anchor's window, unless that's in the part of its own window that it kept.
2. It loses a time outside every window that an earlier anchor's baseline also asks for. Earlier means
   in time, whatever the order of your list.

The anchors' times alone decide this, so an excluded anchor still holds its window and its baseline.
The mean and `min_readings` go by the readings that are left, and each weighs the same. The baseline's
`spans` has the offsets that are left, earliest first. None is empty, and no two touch.

A ratio or a percent change needs a mean above zero. For those two, a mean **counts as zero** if its
size is at most 1e-12 times the largest size among its own readings. So net sales of -19.99, -5.01 and
25.00 come to nothing, though their floats have a mean of 5.9e-16. A `:difference` uses every mean as
it is.

## Measuring a Saturday against Saturdays
A weekly pattern can swamp the effect that you're looking for. Add
`cycle: lineup.Cycle { length: 7, min_readings: 2 }` to the baseline, and each day is measured against
the same weekday in it. The same goes for the hours of a day. The `length` is in the unit of the times,
and is a positive multiple of `step`. The cycle's `min_readings` is at least 1.

Steps are counted from the anchor, both ways. Two have the same **place** if they're a whole number of
cycles apart, and a reading has the place of its step. Each value is measured against the mean of the
baseline's readings at its place, each of which weighs the same. The baseline keeps the same times as
without a cycle, its ends may fall anywhere, and its own `min_readings` still goes by the whole of it.

A place can't be used if it has fewer readings than the cycle's `min_readings`, or if a ratio or a
percent change would divide by a mean that's negative or counts as zero. The anchor then has no value
at that place's steps, but its other values stand.

In the result, a baseline's `places` has the `count` and the true `mean` at each offset's place, even
if that place can't be used or the step has no reading. A count of 0 has no mean. Without a cycle,
`places` is empty.

## Running totals
To learn how many extra sales a price cut has brought by day 3, pass `with_totals: true`. Each used
anchor then has `totals` beside its `values`. A total is the sum of those values from offset 0 through
its own, but for rounding, and there's none before offset 0. The result's own `totals` counts and
summarizes them, just as `offsets` does the values. Both lists are empty unless you ask.

An anchor's totals end at its first step from offset 0 that has no value, since carrying on would count
that step as zero. They also end at the first total that's too large for an F64. The anchor is still
used, and its values stand.

## Cautions
Each of these follows the rules, but can give a figure that misleads.

**A step's readings are averaged, and never added up.** For daily totals, add up each day's sales first.

**A baseline inside the window measures those readings against themselves,** partly or wholly, which
pulls them toward no change. This and the next caution matter more with a cycle, since a place has few
readings. With a weekly cycle and a baseline of just the week before the anchor, that week always shows
no change. So end the baseline where the window starts, or earlier.

**Under `:share` and `:midpoint`, a baseline can include an earlier event's effect.** Under `:midpoint`,
it has the part of an overlap that its anchor kept. Say that two price cuts, eight days apart, each lift
sales by 50% for a week. With a week either side and a baseline from -7 to 0, the second cut shows 9%.
Under `:midpoint`, a baseline that ends by its window's start takes nothing from any window, so from -21
to -14 both cuts show 50%. Such a baseline may need to reach further back to find enough readings, and
it can still include an effect that outlasts its own event's window.

**A midpoint can fall inside a step.** That step then has the mean of only the part that was kept, and
its anchor still counts there. If every day has readings of 10 until noon and 30 after, a day that's cut
at noon shows -50% or +50% against whole days, though nothing happened. To tell, look at each used
anchor's `span`. If its `from` or `to` isn't a multiple of `step`, the step with that offset was cut.

**A change of clocks shifts an hourly cycle, so count in local time.** Say that a shop sells 100 an hour
from 9 to 5, and 10 otherwise. If the clocks go forward between the baseline and the window, times from
`moment.seconds()` make an ordinary day show +900% at 9 and -90% at 5. So add the offset from UTC at that
moment to each reading's time and each anchor's. For a `zone.Zone` named `local`, that's
`moment.seconds() + local.offset_at(moment).seconds`.

**Later totals may come from fewer anchors,** which `count` shows. One step without a value ends an
anchor's totals, whether its readings are missing, a midpoint cut it off, or its place can't be used,
such as a shut Sunday under `:percent_change`.

**Adding up the medians doesn't give the typical total.** Use `with_totals` for that.

**A sum of daily percent changes isn't the percent change for the week.** Seven days that are each up
10% add up to 70, though the week is up 10%. Nor is a sum of ratios the week's ratio.

**Under `:difference`, a total is the extra sales only when each step holds one reading.** If daily
sales go from 10 to 15, two weeks add up to 70 with a step of 1, but to 10 with a step of 7. So use a
step as short as the time between your readings. Or first add up each step's sales into one reading,
the baseline's too, and give `none` for a step with a figure missing. Those sums have to start where
each anchor's steps do.

**A call may use about `max_bytes` of memory before it fails,** besides what grows with the lists that
you pass. So choose a limit that you can spare, and a step that suits your unit of time.

**Long shared windows and baselines are slow,** since under `:share` each anchor adds up its own afresh.
So 20,000 baselines that each reach back to the first of a million readings take 8 or 9 seconds, and
twice as many of both take four times as long. A cycle makes such calls three to five times as slow, or
up to nine if the readings are many steps apart.

## Memory and time
Each step is counted as 96 bytes, and 16 more for each used anchor, or 48 with a cycle. With totals, it
counts another 96, and another 16 for each used anchor. The limit is 4 GB unless you pass another, as
in `max_bytes: 50_000_000`.

Five million readings and 100,000 anchors with 60 steps each take about a second and 250 MB, unless
they share many readings. That holds even if each baseline lies behind thousands of other anchors. A
cycle of any length adds about 100 MB, and totals about 60 MB. A window of a million steps takes about
a tenth of a second for each used anchor, or up to a third longer with totals. An excluded anchor takes
no time for steps that hold none of its readings.

## What's proved
The compiler proves these rules for every call that doesn't panic. `line_up` never panics, unless memory
runs out or a summary's arithmetic goes wrong. The proofs say exactly which numbers go into each mean
and each summary, but **the arithmetic of means and summaries is only tested.**

- **Failures.** A call fails exactly when one of the five failures applies, and it names one that does.
  `:not_finite` names the first such reading. Bytes are counted as above, and the memory that a call
  really uses was only measured.
- **Anchors.** Each is used or excluded, exactly once and in the order given. It's excluded exactly when
  a reason in the table is true of it, and it gets the first such reason, with the right details. Every
  used anchor has a value.
- **Windows.** A used anchor keeps its whole window, less the times that `:midpoint` gives to another.
  Under `:midpoint` and `:drop`, no time belongs to two used anchors, in their windows or baselines.
- **Lost readings.** Under `:share` and `:midpoint`, each reading in a window is kept by a used anchor,
  or is in the window of one that was excluded over its baseline or for overflow. So it may still give
  no value, if its anchor is excluded or its place can't be used.
- **Baselines.** Each has just the times described above, and its count, mean and places come from
  exactly the readings there. Under `:midpoint` and `:drop`, one that ends by its window's start has no
  time in any window.
- **Values.** A value is the mean of the readings that its anchor kept in that step, measured against
  its own baseline or its place there. It's `none` exactly when there are no such readings, or that
  place can't be used. So a missing reading never counts as zero.
- **Dividing.** No ratio or percent change is taken against a mean that's negative or counts as zero. A
  mean that's over that limit by just a rounding error may count as zero too.
- **Measures.** A rise never shows as a fall, nor a fall as a rise. Undoing a measure gives the value
  back, to within 1e-14 times the sum of its size and the baseline's, plus 1e-50. That bound is for
  sizes up to 1e25, and a baseline of at least 1e-25 if it's divided by.
- **Summaries.** Each step counts exactly the anchors that have a value there, and summarizes each of
  those values once. The same goes for totals.
- **Totals.** Each is the previous total plus the anchor's own value, and they start and end as
  described above. Each addition rounds, so 1e16, 1 and -1e16 end with a total of 0. Asking for totals
  changes nothing else in the answer, unless the call is then too large.

That measured values and totals are finite is checked on every call.

The claims are at the top of `line_up` in lineup.stet, and promises/ explains each one. Those on
measures are on `measure_one` in core/baselines.stet.

## What's only tested
- Means and summaries are worked out correctly, including the means that decide whether a baseline or a
  place can be used. They're finite, they never panic, and the order of the readings doesn't change them.
- A measure is accurate outside the sizes above, which includes when it gives `:overflow`.
- Reasons and failures have the right wording, and failures come in the order given.
- Calls stay fast with 100,000 anchors, with distant baselines, with long cycles, with totals over a
  million steps, and with many excluded anchors.

The tests use examples, and compare generated cases with a slow model. To run the proofs and the tests,
use `stet prove --thorough` and then `stet test --thorough --scripts`.
