# Reviews

## 2027-01-09, at e930d5e
I found one bug, which is about time, and no wrong answer, lost reading or panic.

### What I tried
All of it was through a separate program that added the package with `stet add`.
- 24,000 random calls against a model in exact fractions, written from README.md. They mixed the three
  overlap rules and measures, cycles, totals, missing and repeated readings, anchors at the same time,
  both ends of time, and values from 5e-324 to the largest F64. All agreed, but for rounding.
- Means and quartiles of up to 70,001 values against exact ones, the longest steps and cycles that an
  Int allows, empty lists, NaN, and `max_bytes` to the byte.
- A million anchors with tied, sorted and sawtooth values, and a million at the same time. Each call
  took about a second at most. Memory stayed under `max_bytes` in six calls at or over that limit.
- Long windows and baselines, changing one argument at a time. Shared baselines with a cycle took
  3 to 7 times as long as without, where README.md says 3 to 5, but the machine's times were noisy.
- README.md's three examples, which print what's shown, and the demo.

### Bug: under `:midpoint`, excluding anchors for too little baseline can take minutes
**Input.** Two months of readings by the second, with an event about every eight minutes. Each is
measured against the day before its window, as README.md suggests for a baseline's end.

```stet
readings = List.filled_by(5_256_000, at => Reading { at, value: F64(at % 1000) })
anchors = List.filled_by(10_000, k => 200_000 + k * 500)
found = lineup.line_up(
  readings,
  anchors,
  Window { before: 86_400, after: 86_400, step: 1 },
  :midpoint,
  Baseline { from: -172_800, to: -86_400, min_readings: 1, measure: :difference },
)
```
**The right answer** is one used anchor and 9,999 with "too little baseline (0 of 1 reading)", in a
second or so. No reading is shared, nearly every anchor keeps just 500 readings, and the result counts
as 19 MB. The same call takes 0.2 seconds with just the first two anchors, and 0.1 under `:drop`.

**What it did.** It gave that answer after 109 seconds. With `max_bytes: 50_000_000` it took as long,
so a caller can't use that limit to be refused quickly. With 100,000 anchors 50 apart, I stopped it
after 500 seconds. Read as minutes, with a week in place of each day, those 100,000 took 59 seconds.

README.md does give a time "for each anchor" with a very long window. But the slowness that the owner
has accepted is for long *shared* windows and baselines, and these anchors share nothing and give no
values.

### For the owner to decide
These follow the rules as they're written, but could hurt a user.
1. **A baseline that's zero in cents may not be zero in floats.** Take net sales of -19.99, -5.01 and
   25.00 as a baseline, with `:percent_change`. Their mean is 5.9e-16, so the anchor is used, and a
   value of 10 shows as a rise of 1.7e18%. Beside an anchor that's up 10%, the offset's mean is 8.4e17.
   With the signs swapped, or in whole numbers, the anchor is excluded. The same happens at a cycle's
   place, and it carries into every later total. Should such a mean count as zero, or should README.md
   warn of it?
2. **One shut day ends an anchor's totals** (NOTES.md's first question). With a weekly cycle,
   `:percent_change` and sales of 0 on Sundays, a Monday anchor with a 14-day window has 12 values and
   6 totals. A Sunday anchor is used, and has no totals at all.
3. **A million steps take more than "a few seconds" with many anchors** (NOTES.md's second question).
   With totals, one anchor took 0.4 seconds, and 119 took 31 seconds and 3.1 GB.
