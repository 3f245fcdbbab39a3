# Reviews

## 2027-01-06, at 5c256bd

I found one bug, which is slowness, and no wrong figure.

### Bug: a year's report by shift takes minutes if the states name a job

**Input.** The states are `running(job)`, which is healthy, and `broken`, which is down. Reports
don't expire, shifts are 8 hours long, and 1,095 are kept. 500 machines report hourly for a year:

```stet
var tracker = Tracker<Int, Machine>.new(none, role_of, Periods.repeating(8h, start, 1095))
for hour in 0..8760 {
  for machine in 0..500 {
    job = hour * 500 + machine
    tracker.report(machine, if hour % 4 == 3 { :broken } else { :running(job) }, start + hour * 1h)
  }
}
```

As of one second before the year's end, take the `period_total` of each shift on offer, and its
`Reliability`.

**The right answer** comes in a few seconds. SPEC.md allows any type of state, the ticket on periods
calls a year of shifts for 500 machines ordinary use, and README.md says that reading every figure
isn't quadratic. A machine has only 7 states in each shift.

**What it did.** It counted the right 1,095,000 failures, but the reading took 163 s in an optimized
build. Feeding in all the reports took 4.5 s.

| Change to the input | Time to read every shift |
|-|-|
| None | 163 s |
| The machines share their jobs (`job = hour`) | 80 s |
| No roles given to `new` | 2.6 s |
| Only three jobs (`job = hour % 4`) | 1.2 s |
| 20 machines | 3.6 s |
| 20 machines for two years, still keeping and reading 1,095 shifts | 14 s |

README.md's "Cost" does warn that reading a period takes time for each state reported by then. I
count it as a bug all the same, since the same report gets slower for as long as the tracker runs.

### For the owner to decide

I tried each of these. The first three are as README.md or NOTES.md says.

1. **Late paperwork can't be entered for a machine that kept reporting.** A press reports `running`
   at minutes 0 and 130. Retiring it at 100 is refused, so the 30 minutes after the sale stay in the
   figures, unless its whole history is removed. This is the open question in NOTES.md.
2. **Moving a retirement later can hide a failure for good.** With no expiry, a press reports
   `running` at 0, and is retired at 100 by mistake, so `broken` at 120 is refused. The retirement
   is corrected to 160, and `running` at 150 is taken. Now `broken` at 120 is out of order, and the
   press shows 160 running, no unknown time and 0 failures. So refused reports have to be given
   again before any newer one arrives, which README.md doesn't say.
3. **One wrong clock blocks the fleet, and retiring doesn't help.** After one report dated 2037,
   `total`, `periods_on_offer` and that machine's retirement are all refused in 2027. The only way
   out is `remove`, which loses its history.
4. **Keeping every period lists them from 18,000 years before 1970.** With `keep: Int.max_value()`
   and one report, `periods_on_offer` gives 20 million shifts in 344 MB, or 161 million hours in
   2.8 GB. NOTES.md says that the list goes back before the first report. Should it?
5. **`tracker.periods_on_offer` takes time for each entity.** Reading 3 shifts for each of 100,000
   machines takes 56 s if that call is inside the loop over the machines, and 0.09 s if it's made
   once. README.md doesn't give this cost.

### What else I tried

- I compared 600,000 random calls on 6,000 trackers with a model of my own, and no answer differed.
  They mixed reports, retirements, corrections, removals, summaries, totals and periods, judged with
  the first roles and with others. They had many ties, times a microsecond either side of a
  boundary or an expiry, both ends of a Moment's range, the longest lifetime and period, a `keep`
  from 1 to the largest Int, and states that were records with odd text and optional fields.
- README.md's three examples print what it says, in a new project that used `stet add`.
- An `Elapsed` prints rightly when it's tiny, huge or negative. A lifetime of zero panics.
- In a scratch copy, I made the current period count a silence as time in the last state, and
  average in the unfinished visit. All 239 claims were still proved. The committed code gets both
  right, but README.md shouldn't let a reader think that they're proved for a period.

## 2027-01-07, at ee78f67

I found one more bug, which is also slowness, and no figure that breaks a rule. The code hasn't
changed since the review above, so its bug and its questions are still open.

### Bug: a year's report by shift takes nearly two minutes if many entities have been retired

**Input.** There are just two states, `running` and `broken`. A short-lived machine, such as a build
runner, starts every 30 seconds for a year, and is retired 10 minutes later. One in ten breaks.

```stet
var tracker = Tracker<Int, Machine>.new(none, role_of, Periods.repeating(8h, start, 1095))
for machine in 0..1_051_200 {
  born = start + machine * 30s
  tracker.report(machine, :running, born)
  if machine % 10 == 0 { tracker.report(machine, :broken, born + 5s) }
  tracker.retire(machine, born + 10m)
}
```

As of one second before the year's end, take the `period_total` of each shift on offer.

**The right answer** comes in a few seconds at most. Only about 20 machines exist at once, and under
1,000 have time in any shift. README.md says to retire an entity whose history still counts, and
gives no such cost. Pooling each timeline's `period_summary` by hand, for just the shifts that it
lived in, gave 1,095 equal summaries in 0.24 s.

**What it did.** It counted the right 105,120 failures, but the reading took 111 s in an optimized
build. Feeding in the reports took 0.3 s. With 100,000 machines in the year, it took 11 s, so it
takes a large turnover to hurt.

Machines that were retired before the oldest kept shift cost as much, so the same report gets slower
for as long as the tracker runs. With 500 machines that report hourly among three states:

| Others, retired before every kept shift | Time to read the year's shifts |
|-|-|
| None | 1.1 s |
| 100,000 | 14 s |
| 1,000,000 | 100 s |

### For the owner to decide

I tried each of these. None breaks a written rule, but the first three give a misleading figure with
no warning.

1. **Sending a log twice can add failures.** A press reports `running` at minute 0, and `running`
   and then `broken` at 60, which is 1 failure. When those three are sent again, the first is
   refused and the other two are taken. At 180 it has 2 failures, and 30m between them in place of
   1h. This follows from the rule on reports with the same time, but a caller could well rely on
   `OutOfOrder` to drop a batch that's retried. Should README.md warn of it?
2. **A first report from a clock that was never set swamps the fleet.** With no expiry, two machines
   each run for 4h and are then broken for 4h, so availability is 0.5. If one's first report is
   dated 1970, it's 0.99998, with 250,004h between failures. Only `remove` undoes that. README.md
   says to check `at`, but only describes a clock that's ahead.
3. **A list of boundaries runs out silently, and can't be extended.** With boundaries at the starts
   of days 1, 2 and 3, asking about day 3 or day 10, at the end of day 10, gives the same 192h. So a
   failure on day 10 shows in day 3. That's the last period, as README.md describes it, but someone
   who lists a year's months has to make a new tracker and feed in every report again.
4. **Each lone Timeline keeps its own copy of a table of roles.** With `role_in(_, settings)` and
   2,000 fault codes, 10,000 Timelines take 1.4 GB, where a Tracker takes 13 MB. README.md suggests
   both that form and lone Timelines. Passing the table as a `Frozen` brings it down to 13 MB.
5. **A user's library for Python can't pass on the package's types.** An `export fn` that returns a
   `Reliability`, or fails with `OutOfOrder`, is refused as `not-exportable`. One that returns a
   plain number builds. JavaScript and WebAssembly builds accept the package's failures.

### What else I tried

I called the package from new projects that used `stet add`. None of this went wrong.

- **Other types.** I used 14 types as both entities and states, including nested optionals, lists,
  tuples, a recursive variant, an empty record, i128 and Decimal. In 10,000 random calls for each,
  every total and period matched a tracker of Ints, and a copy of the tracker kept its own figures.
- **Other targets.** 300 random histories, in steps from a microsecond to 30 years, printed the same
  20 MB of figures and refusals natively, in JavaScript and in WebAssembly.
- **Tasks.** 64 tasks that reported to one tracker, through a locked port, gave the same total as
  reporting in turn.
- **Shipping.** `stet release` passes for the package, and for README.md's first example as a
  program of its own. So does `stet prove deps` there.
- **Memory** stayed flat through 10 million reports with 10 periods kept, and through 2 million
  entities that came and were removed.
- **Speed** was fine with nearly a million different moves, a million boundaries shared by 100,000
  Timelines, periods under a table of a million roles, and a question after each of 400,000 reports.
