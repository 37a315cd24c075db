# Reviews

## 2027-01-09, at e930d5e
I found one bug, which is about time, and no wrong answer, lost reading or panic.

### What I tried
All of it was through a separate program that added the package with `stet add`.
- 24,000 random calls against a model in exact fractions, written from README.md. They mixed the three
  overlap rules and measures, cycles, totals, missing and repeated readings, anchors at the same time,
  both ends of time, and values from 5e-324 to the largest F64. All agreed, but for rounding.
- Means and quartiles of up to 70,001 values against exact ones, the longest steps and cycles that an
  Int allows, empty lists, NaN, and `max_bytes` to the byte.
- A million anchors with tied, sorted and sawtooth values, and a million at the same time. Each call
  took about a second at most. Memory stayed under `max_bytes` in six calls at or over that limit.
- Long windows and baselines, changing one argument at a time. Shared baselines with a cycle took
  3 to 7 times as long as without, where README.md says 3 to 5, but the machine's times were noisy.
- README.md's three examples, which print what's shown, and the demo.

### Bug: under `:midpoint`, excluding anchors for too little baseline can take minutes
**Input.** Two months of readings by the second, with an event about every eight minutes. Each is
measured against the day before its window, as README.md suggests for a baseline's end.

```stet
readings = List.filled_by(5_256_000, at => Reading { at, value: F64(at % 1000) })
anchors = List.filled_by(10_000, k => 200_000 + k * 500)
found = lineup.line_up(
  readings,
  anchors,
  Window { before: 86_400, after: 86_400, step: 1 },
  :midpoint,
  Baseline { from: -172_800, to: -86_400, min_readings: 1, measure: :difference },
)
```
**The right answer** is one used anchor and 9,999 with "too little baseline (0 of 1 reading)", in a
second or so. No reading is shared, nearly every anchor keeps just 500 readings, and the result counts
as 19 MB. The same call takes 0.2 seconds with just the first two anchors, and 0.1 under `:drop`.

**What it did.** It gave that answer after 109 seconds. With `max_bytes: 50_000_000` it took as long,
so a caller can't use that limit to be refused quickly. With 100,000 anchors 50 apart, I stopped it
after 500 seconds. Read as minutes, with a week in place of each day, those 100,000 took 59 seconds.

README.md does give a time "for each anchor" with a very long window. But the slowness that the owner
has accepted is for long *shared* windows and baselines, and these anchors share nothing and give no
values.

### For the owner to decide
These follow the rules as they're written, but could hurt a user.
1. **A baseline that's zero in cents may not be zero in floats.** Take net sales of -19.99, -5.01 and
   25.00 as a baseline, with `:percent_change`. Their mean is 5.9e-16, so the anchor is used, and a
   value of 10 shows as a rise of 1.7e18%. Beside an anchor that's up 10%, the offset's mean is 8.4e17.
   With the signs swapped, or in whole numbers, the anchor is excluded. The same happens at a cycle's
   place, and it carries into every later total. Should such a mean count as zero, or should README.md
   warn of it?
2. **One shut day ends an anchor's totals** (NOTES.md's first question). With a weekly cycle,
   `:percent_change` and sales of 0 on Sundays, a Monday anchor with a 14-day window has 12 values and
   6 totals. A Sunday anchor is used, and has no totals at all.
3. **A million steps take more than "a few seconds" with many anchors** (NOTES.md's second question).
   With totals, one anchor took 0.4 seconds, and 119 took 31 seconds and 3.1 GB.

## 2027-01-09, second review, at 73f0ac6
The bug above is still there, and it's wider than its title says. I found no other bug: no wrong
answer, lost reading or panic.

### What I tried
This too was through separate programs that added the package. I looked where the first review didn't.
- 1,599 large random calls through a released build, against a model with exact means, written from
  README.md. They had up to 400,000 readings and 20,000 anchors, in five kinds of order, with times on
  both sides of 0 and 2^32, and values that cancel or differ by 2^300. All agreed, but for rounding.
- Times for eight kinds of value, such as cents, zeros and huge ones, for steps with many readings, and
  for two million anchors with values in orders that are hard on a median. None took minutes. With
  readings 60 steps apart, a cycle made long shared baselines 8 to 9 times as slow, and not 3 to 5.
- Cycles from 7 steps to 7e17 over a million steps, which took about the same time and memory.
- Long windows whose anchors are excluded, for each of the three reasons that name the baseline.
- Fifty million readings in one step, both lists given twice, and the same call from eight tasks.
- `stet prove deps` in a caller, which proves all 117 claims.

### Bug: the minutes spent on excluded anchors aren't just for too little baseline
**Input.** The first review's readings, anchors and window, under `:midpoint`, with each second
measured against the same time of day in the week before:

```stet
Baseline {
  from: -604_800,
  to: 0,
  min_readings: 1,
  measure: :difference,
  cycle: Cycle { length: 86_400, min_readings: 2 },
}
```
**The right answer** is one used anchor and 9,999 with "no matching baseline", in a second or so. No
reading is shared, and nearly every anchor keeps just 500. With a window of 250 either side, those
anchors keep the same readings, and the call takes 0.4 seconds.

**What it did.** It gave that answer after 77 seconds. The first review's own call took 71 here.

A fix should be tried on these too, which give the right answers as slowly:
- The same call with every value -1.0, and a baseline from -200 to 0 with `:percent_change` and no
  cycle, took 71 seconds to exclude all 10,000 for a baseline that isn't above zero.
- It isn't only `:midpoint`. Take a reading a day with times in seconds, 1,000 anchors 15 days apart,
  a week either side with `step: 1`, and the day before the window as a baseline with `min_readings: 2`.
  No windows overlap, and each holds 14 readings. Excluding them all took 18 to 19 seconds under each
  of the three rules. With 6,000 anchors, `:drop` took 110.

### For the owner to decide
These follow the rules as they're written too, but each gives a misleading figure with no warning.
1. **A midpoint inside a step can show an effect where there's none.** Take hourly readings with every
   day alike, 10 until noon and 30 after. Put anchors at the start of days 400 and 407, with four days
   either side and a step of a day. Use `:percent_change` against the same week last year, with a
   weekly cycle. `:share` gives 0 everywhere. `:midpoint` cuts at noon, and measures each half day
   against whole ones, so the medians are +25% on day -4 and -25% on day 3, each with the full count
   of 2. Only NOTES.md mentions such a cut. Should it fall on a step's edge, or README.md warn of it?
2. **Under `:midpoint` too, a baseline includes an earlier event's effect.** README.md warns of that
   only for `:share`. Sales are 100 a day, and cuts on days 20 and 28 each lift them to 150 for a week.
   With the demo's window, rule and baseline, the second cut has a baseline of 137.5 and shows +9%,
   where the first shows +50%. Should the warning cover `:midpoint`?
3. **With a weekly step, totals aren't extra sales.** Daily sales go from 10 to 15 at the anchor. Under
   `:difference`, two weeks add up to 70 with `step: 1`, and to 10 with `step: 7`. README.md says that a
   step adds its mean, but also "For extra sales, use `:difference`". Should that sentence say that it
   needs one reading in each step?
4. **A change of clocks shifts an hourly cycle.** README.md suggests `moment.seconds()` and the hours of
   a day. A shop has 100 an hour from 9 to 5 local time, and 10 otherwise. If the clocks go forward
   between the baseline and the window, an ordinary day shows +900% at 9 and -90% at 5. Should
   README.md say to count in local time?
