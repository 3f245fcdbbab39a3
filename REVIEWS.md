# Reviews

## 2027-01-06, at 5c256bd

I found one bug, which is slowness, and no wrong figure.

### Bug: a year's report by shift takes minutes if the states name a job

**Input.** The states are `running(job)`, which is healthy, and `broken`, which is down. Reports
don't expire, shifts are 8 hours long, and 1,095 are kept. 500 machines report hourly for a year:

```stet
var tracker = Tracker<Int, Machine>.new(none, role_of, Periods.repeating(8h, start, 1095))
for hour in 0..8760 {
  for machine in 0..500 {
    job = hour * 500 + machine
    tracker.report(machine, if hour % 4 == 3 { :broken } else { :running(job) }, start + hour * 1h)
  }
}
```

As of one second before the year's end, take the `period_total` of each shift on offer, and its
`Reliability`.

**The right answer** comes in a few seconds. SPEC.md allows any type of state, the ticket on periods
calls a year of shifts for 500 machines ordinary use, and README.md says that reading every figure
isn't quadratic. A machine has only 7 states in each shift.

**What it did.** It counted the right 1,095,000 failures, but the reading took 163 s in an optimized
build. Feeding in all the reports took 4.5 s.

| Change to the input | Time to read every shift |
|-|-|
| None | 163 s |
| The machines share their jobs (`job = hour`) | 80 s |
| No roles given to `new` | 2.6 s |
| Only three jobs (`job = hour % 4`) | 1.2 s |
| 20 machines | 3.6 s |
| 20 machines for two years, still keeping and reading 1,095 shifts | 14 s |

README.md's "Cost" does warn that reading a period takes time for each state reported by then. I
count it as a bug all the same, since the same report gets slower for as long as the tracker runs.

### For the owner to decide

I tried each of these. The first three are as README.md or NOTES.md says.

1. **Late paperwork can't be entered for a machine that kept reporting.** A press reports `running`
   at minutes 0 and 130. Retiring it at 100 is refused, so the 30 minutes after the sale stay in the
   figures, unless its whole history is removed. This is the open question in NOTES.md.
2. **Moving a retirement later can hide a failure for good.** With no expiry, a press reports
   `running` at 0, and is retired at 100 by mistake, so `broken` at 120 is refused. The retirement
   is corrected to 160, and `running` at 150 is taken. Now `broken` at 120 is out of order, and the
   press shows 160 running, no unknown time and 0 failures. So refused reports have to be given
   again before any newer one arrives, which README.md doesn't say.
3. **One wrong clock blocks the fleet, and retiring doesn't help.** After one report dated 2037,
   `total`, `periods_on_offer` and that machine's retirement are all refused in 2027. The only way
   out is `remove`, which loses its history.
4. **Keeping every period lists them from 18,000 years before 1970.** With `keep: Int.max_value()`
   and one report, `periods_on_offer` gives 20 million shifts in 344 MB, or 161 million hours in
   2.8 GB. NOTES.md says that the list goes back before the first report. Should it?
5. **`tracker.periods_on_offer` takes time for each entity.** Reading 3 shifts for each of 100,000
   machines takes 56 s if that call is inside the loop over the machines, and 0.09 s if it's made
   once. README.md doesn't give this cost.

### What else I tried

- I compared 600,000 random calls on 6,000 trackers with a model of my own, and no answer differed.
  They mixed reports, retirements, corrections, removals, summaries, totals and periods, judged with
  the first roles and with others. They had many ties, times a microsecond either side of a
  boundary or an expiry, both ends of a Moment's range, the longest lifetime and period, a `keep`
  from 1 to the largest Int, and states that were records with odd text and optional fields.
- README.md's three examples print what it says, in a new project that used `stet add`.
- An `Elapsed` prints rightly when it's tiny, huge or negative. A lifetime of zero panics.
- In a scratch copy, I made the current period count a silence as time in the last state, and
  average in the unfinished visit. All 239 claims were still proved. The committed code gets both
  right, but README.md shouldn't let a reader think that they're proved for a period.
