# timeinstate

This Stet package says how long things spend in each state, and what usually comes next. It's for
teams that want to know how long their machines are running, idle or broken.

You feed it timed reports of each *entity*, such as a machine, using any type for the states. It
keeps totals, visit counts, longest stays and a table of moves, and from those it works out
availability and the mean time between failures. Unfinished visits and unobserved time are kept
separate, so they don't distort the figures. Read its [limits](#limits) before you feed it real
data.

## Getting started

Each example on this page is a whole program, and is followed by what it prints. To run one, make a
project and add this package to it:

```sh
stet new workshop tool empty
cd workshop
stet add PATH_TO_THIS_FOLDER ops/timeinstate
```

Then save the example as src/main.stet, and run `stet run src/main.stet`.

This one follows a press for two hours. Each report is believed for an hour. Each state is given a
*role*, which says whether its time counts for availability, against it, or neither way.

```stet
import ops/timeinstate { Reliability, Role, Tracker }

type Machine = running | broken | service

table role_of(state: Machine) -> Role {
  :running => :healthy
  :service => :excused
  :broken  => :down
}

fn main() {
  start = Moment.from_seconds(1_800_000_000)
  var tracker = Tracker<Text, Machine>.new(expires_after: 1h, role_of)
  tracker.report("press", :running, start)
  tracker.report("press", :broken, start + 30m)
  tracker.report("press", :running, start + 40m)  // Nothing more is heard.

  summary = tracker.total(start + 2h)
  Console.print("running: {summary.of(:running).time()}")
  Console.print("unknown: {summary.unknown}")
  if summary.of(:broken).mean_visit() is some(mean) { Console.print("repair: {mean}") }

  reliability = Reliability(summary, role_of)
  if reliability.availability() is some(share) { Console.print("available: {share}") }
  if reliability.failures is some(count) { Console.print("failures: {count}") }
}
```

```text
running: 1h 30m
unknown: 20m
repair: 10m
available: 0.9
failures: 1
```

demo/main.stet is a longer example. To try it, run `stet run demo/main.stet` in this folder.

## What's proved, in short

These are proved for an entity's whole history:

- Its time in all states plus its unknown time equals its observed span exactly.
- Repeating a state starts no visit unless the previous report had expired, and a visit whose start
  or end wasn't seen stays out of the averages.
- A silence is in no state, and no move is counted across it.
- A count of failures is right for the roles that it's given for. Excused and unknown time count
  neither for availability nor against it.
- A report or a retirement changes only its own entity, and one that's refused changes nothing.

It's also proved that `total` pools every entity once, that an entity's time in each period adds up
to its span there, and that a period's figures stay fixed once the entity has reported after its
end.

**Some things are only tested,** mostly against slow models. They include how time, visits, moves
and failures are shared out among periods, the periods' totals, the order of states and ties, and
all speeds. The proofs are checked with Ints as the entities and states, and they don't rule out a
panic. [The full account](#whats-proved-in-full) is at the end of this page.

## A report by shift

Choose periods when you make the tracker, and you get the same figures for each shift, day or month.
Here a press runs for 90 days, and is then broken for half a shift.

```stet
import ops/timeinstate { Periods, Reliability, Role, Tracker }

type Machine = running | broken

table role_of(state: Machine) -> Role {
  :running => :healthy
  :broken  => :down
}

fn main() {
  today = Moment.from_seconds(1_800_000_000)  // 2027-01-15, at 08:00 UTC
  shifts = Periods.repeating(8h, start: today, keep: 3)
  var tracker = Tracker<Text, Machine>.new(expires_after: none, role_of, periods: shifts)
  tracker.report("press", :running, today - 90 * 24h)
  tracker.report("press", :broken, today + 1h)
  tracker.report("press", :running, today + 5h)

  for (shift, summary) in tracker.period_totals(today + 9h) {
    share = Reliability(summary, role_of).availability() else continue
    Console.print("{shift.first_moment()}: {share} of {summary.span}")
  }
}
```

```text
2027-01-15T00:00:00.000Z: 1 of 8h
2027-01-15T08:00:00.000Z: 0.5 of 8h
2027-01-15T16:00:00.000Z: 1 of 1h
```

## When to retire, and when to remove

**Retire** an entity that's gone but whose history still counts, such as a press that was sold. It
stays listed, its hours and failures stay in every figure, and it adds no time after that moment.

**Remove** one whose history shouldn't count, such as a test rig or one with a wrong clock, or when
you want its name or its memory back. That forgets everything, the retirement too, so it also
changes last month's figures.

```stet
import ops/timeinstate { Retired, Tracker }

type Machine = running | broken

fn main() {
  today = Moment.from_seconds(1_800_000_000)
  var tracker = Tracker<Text, Machine>.new(expires_after: none)
  tracker.report("press", :running, today)
  tracker.retire("press", today + 2h)

  tracker.report("press", :broken, today + 3h) catch Retired(refusal) {
    Console.print("sold at {refusal.retired_at}")
  }

  Console.print("span: {tracker.total(today + 24h).span}")
}
```

```text
sold at 2027-01-15T10:00:00.000Z
span: 2h
```

- **The moment** may be past or still to come, but not before the entity's latest report. That fails
  with `OutOfOrder`, whose `latest_report` is the earliest moment that would do. Retiring an entity
  that never reported fails with `NeverReported`.
- **The last visit** is `partial` from that moment on, so it stays out of `mean_visit()`. A question
  as of an earlier moment is answered as if there were no retirement.
- **A report** that's dated after the moment fails with `Retired`, and any other counts as usual. To
  tell a report's refusals apart, write `catch Retired(e)` or `catch OutOfOrder(e)`.
- **The periods on offer** still follow the moment of asking. Those after the retirement are empty.
- **Retiring again** corrects the moment.

## Calls

A `Tracker` follows many entities, and a `Timeline` follows one. Either gives you a `Summary`, which
`Reliability` judges by your roles.

| Call | What it does |
|-|-|
| `Tracker.new(expires_after, role_of)` | Sets how long a report is believed. With `none`, it holds until the next. Leave out `role_of` if you don't want failures counted. |
| `tracker.report(entity, state, at)` | Records a report. |
| `tracker.summary(entity, at)` | Sums up one entity until `at`, or is none if it never reported. |
| `tracker.total(at)` | Pools all the entities. `at` can't be before `tracker.latest_report()`. |
| `tracker.retire(entity, at)` | Stops an entity's span at `at`, and keeps its history. |
| `tracker.retired_at(entity)` | The moment of its retirement, even if that's still to come, or none. |
| `tracker.timelines`, `tracker.remove(entity)` | Lists the entities, and forgets one. |
| `Timeline.new(state, at, expires_after, role_of)` | Follows one entity, with its own `report`, `summary` and `retire`, and a field `retired_at`. Use it if lifetimes differ. |
| `summary.span`, `summary.unknown` | The time since the first report, up to any retirement, and the part that no report covers. |
| `summary.of(state)`, `summary.states` | A state's `time()`, `visit_count()`, `longest_stay()` and `mean_visit()`. |
| `summary.moves`, `summary.move_count(from, to)` | The table of moves. |
| `summary.next_states(from)` | What followed a state, commonest first, with counts and shares. |
| `Summary.new()`, `summary.add(other)` | Pools entities and periods of your choice. |
| `Reliability(summary, role_of)` | Gives `availability()`, `mean_time_between_failures()` and what they come from. |
| `Periods.repeating(length, start, keep)` | Periods of one length, in both directions from `start`. Pass them to either `new` as `periods`. |
| `Periods.between(boundaries, keep)` | Months, local days or uneven shifts. There's also a period before the first boundary, and one after the last, which [never ends](#limits-on-periods). |
| `tracker.periods_on_offer(at)` | Lists them oldest first. Each has a `start` and an `end`, which are none if it has no limit, and a `first_moment()` to name it by. |
| `tracker.period_summary(entity, during, at)` | Sums up one entity in the period that holds `during`, as of `at`, or is none if it never reported. |
| `tracker.period_total(during, at)` | Pools all the entities in that period. |
| `timeline.periods_on_offer(at)`, `timeline.period_summary(during, at)` | The same for a Timeline. |
| `tracker.period_totals(at)` | Each period on offer with its total, oldest first. Loop over it, or call `list()`. |

Times come back as an `Elapsed`, which is exact to the microsecond, even for a fleet whose total is
too long for a Duration. It prints as `1h 30m`, and has `float_hours()`, `float_seconds()` and
`duration()`. Compare one with `Elapsed.from(2h)`. A figure with nothing to go on is none, not zero.

## How it counts

- **Expiry.** A report holds until the next one, or to the very end of its lifetime, so reports that
  are exactly `expires_after` apart leave no gap. From then until the next report, time is unknown.
- **Order.** A report, a retirement or a summary that's dated before its entity's latest report
  fails with `OutOfOrder`. Reports with the same time count in the order given, and can make a visit
  of no length.
- **Visits.** Each is in one of a state's three groups, which have a `count`, a `time` and a
  `longest`. Only the first goes into `mean_visit()`, while the other figures cover all three.
  - `complete`: it began and ended with a move.
  - `partial`: it's over, but it began with the first report or after a silence, or it ended by
    expiry or retirement.
  - `ongoing`: it's still going on at the moment of the summary.
- **Moves.** A move is a change of state that's reported before the previous report has expired.
- **Availability** is healthy time, divided by healthy time plus down time.
- **A failure** is a report of a state that's down, when the entity's last report that wasn't of an
  excused state was of a healthy one. Any excused visits and silences may lie between. If that last
  report was down, it's the same outage, and if there was none, it isn't a failure.
- **The mean time between failures** is healthy time, divided by the failures.
- **`down_after_excused`** counts the moves from excused to down, and **`found_down`** the visits
  that were down at a first report or after a silence. Both can include failures, so don't add them
  to `failures`.
- **Other roles.** Any summary can be judged with any roles, for every figure but the failures.
  Those are counted as the reports come in, with the roles given to `new`. So `reliability.failures`
  is none, and there's no mean, if any entity in the summary or the pool was given no roles, or if a
  state that it reported now has another role. Roles may differ for states that it never reported.
  A count of zero means that there were no failures. For a period, fewer states matter, as below.

## How periods count

- **Choosing.** A period includes its start, and not its end. A length that isn't above zero,
  boundaries that don't strictly rise, or a `keep` below 1 fails with `BadPeriods`.
- **Asking.** The period that holds `at`, so far, and the `keep - 1` before it are on offer. Any
  other fails with `NotOnOffer`. An `at` that's too early fails with `OutOfOrder`, as for a summary.
- **Time** is cut at the boundaries. An entity adds nothing before its first report.
- **A visit that crosses a boundary** is still one visit.
  - It's counted in the period where it began, so a state can have time but no visits.
  - If it's complete, its whole length goes into the mean of the last period where it had time. One
    of no length goes where it began.
  - In each period where it had time, it's a stay from its own start to the end of its time there.
    So a longest stay can be longer than the period.
  - It's only in the `complete`, `partial` or `ongoing` group of that last period, at its whole
    length. So use `time()` and `visit_count()`, and don't add up the groups. The difference is in
    `crossing`, and can be negative.
- **Moves, failures, `down_after_excused` and `found_down`** belong to the period of the report that
  shows them, even if the report before is in a period that's no longer kept.
- **Under other roles,** a period has a count of failures exactly when `new` was given roles, and
  these states keep the ones that it was given:
  - each state that had time or a visit in the period
  - if the first visit that began in the period and wasn't excused was down, the states that led up
    to it. Those are the last one before it that wasn't excused, and the excused ones since, however
    long ago they were reported.

  A period from before the first report or after the retirement always has a count, of zero. A total
  has a count if each entity has one.
- **The overall figures** still cover the whole history.

## Limits

### Limits on reports

- **Each entity's reports have to be in order,** so sort a log first. A report can't be taken back.
- **The package reads no clock,** so check each report's time against your own first.
  - A report from the future blocks its entity's other reports, its summaries and its retirement,
    and the tracker's totals and list of periods, until then.
  - A first report from a clock that's far behind starts the entity's span there. If it's dated
    1970, decades of its state, or of unknown time, swamp the whole fleet's figures.
  - Only `remove` undoes either, and that loses the entity's history.
- **A report that's sent twice can count twice.** `OutOfOrder` doesn't drop every repeat. If you
  send a batch again, the reports that share their entity's latest time are taken again, since
  nothing tells them from new ones. That can add visits, moves and failures. If `running` and then
  `broken` have the same time, sending both twice makes one failure two, with a repair of no length
  between.
- **A batch has to be resumed by position, and not by time.** Keep a count of the reports that
  you've given the tracker, including any that it refused, and carry on from the next one. A log's
  offsets or sequence numbers will do. Don't just skip the reports up to `latest_report`, since that
  loses any with the same time that hadn't been sent yet.
- **A tracker can't be saved,** and a position only holds for the tracker that was given those
  reports. So after a restart, or if you've lost the position, make a new one and send the whole
  log.

### Limits on retirement

- **A retirement can't be dated before the latest report.** So if a machine will go on reporting
  after it's sold, retire it ahead of time.
- **A retirement can be moved, but not canceled.** The figures are then as if it had always had the
  new moment, though any report that was refused has to be given again.
- **After you move one later, give the refused reports again before any newer one.** Otherwise
  they're out of order, and are lost. If `broken` at minute 120 was refused, and `running` at 150 is
  taken first, that failure never shows.

### Limits on periods

- **A list of boundaries runs out without warning.** The period that starts at its last boundary
  never ends, so all later time and failures go into it. With boundaries at hours 0, 1 and 2, a
  failure in the tenth hour is in the period that starts at hour 2. You can recognize that period
  because its `end` is none. A list can't be extended, short of making a new tracker and feeding in
  every report again, so make it reach well ahead.
- **A huge `keep` makes a huge list.** The periods on offer include those from before the first
  report, as far back as 18,000 years before 1970. With 8-hour shifts and a `keep` of
  `Int.max_value()`, `periods_on_offer` and `period_totals` list 20 million of them. That list
  takes about 340 MB.

### Limits on figures

- **Failures are only counted with the roles given to `new`.** With other roles there may be no
  count, as [How it counts](#how-it-counts) explains.
- **`add` doesn't notice an overlap,** so don't pool two summaries that cover the same time of the
  same entity.
- **A number that's out of range panics.** That means a lifetime that isn't above zero, a count
  beyond 2^63, or a total beyond 2^127 microseconds.

### Limits on memory and time

- **Memory** grows with the entities, the different states and moves that each has had, and the
  number of periods that you keep. No reports are kept, and only a period in which a visit began
  takes any room. If 500 machines each change state hourly, then keeping a year of their shifts
  takes about 420 MB.
- **Each lone Timeline keeps its own copy of a table of roles.** With `role_in(_, settings)` and a
  Map of 2,000 fault codes, 10,000 Timelines take over 600 MB. If `settings` is a `Frozen`, they
  take 13 MB. A tracker's entities share one copy of its roles, and of its boundaries.
- **Reading an entity's period** takes time for the states that its count of failures depends on,
  and not for any older ones. So if it goes down after a long run of different excused states, that
  one period takes time for each of them.
- **Each `period_total` takes time for every entity,** retired or not. So read a whole report with
  `period_totals`, which gives the same summaries. It looks at each entity once, and then only in
  the periods from its first report to its retirement.

### Limits on types

- **Entities and states have to be able to be a Map's keys,** as a variant, a number, a Text or a
  record of those can. That leaves out floats, Maps, Sets and records that hold them.
- **`new` can't take a closure,** since it keeps its `role_of`. Give it a named function or a table,
  or a call such as `role_in(_, settings)`. `Reliability` takes a name or a closure.
- **A library of yours for Python can't pass on this package's types.** An `export fn` can't return
  a `Reliability` or fail with `OutOfOrder`, so use plain numbers or types of your own.

## What's proved, in full

Each rule here ends with the names of the functions or types that claim it. A name that starts with
a capital, such as `Timeline.report`, is in core/. The others are laws about several calls, and each
group below links to the file that has them.

The rules on visits, silences, moves and failures are proved for an entity's whole history. How
those are shared out among periods is [only tested](#where-the-proofs-stop).

For each entity, whether you follow it with a [Timeline](laws/visits.stet) or a
[Tracker](laws/trackers.stet):

- Time in all states plus unknown time equals the span exactly, and no time or count in a summary is
  negative, apart from a period's `crossing`. The span runs from the entity's first report to the
  moment of the summary, or to its retirement if that comes first. (`Summary`, `Timeline.summary`,
  `Tracker.summary`)
- A repeated state starts no visit unless the previous report had expired. Any other report starts
  exactly one. (`effect_of_report`, `first_summary`, `effect_on_entity`)
- A visit is complete if it began and ended with a move, and not otherwise. The average is of the
  complete visits alone, and the longest stay is of all three kinds. (`Timeline.report`,
  `effect_of_visit`, `change_after_silence`, `StateTotals.mean_visit`, `StateTotals.longest_stay`)
- Time beyond a report's lifetime is unknown, and a later report doesn't fill it in. Each move is
  counted once, and none is counted across a silence. (`Timeline.report`, `effect_of_report`,
  `effect_on_entity`)
- A report, a retirement or a summary is refused as out of order exactly when it's older than its
  entity's latest report. A report is refused as `Retired` exactly when it's dated after the
  retirement. Either way nothing changes, and the refusal names both times. (`Timeline.report`,
  `Timeline.retire`, `Timeline.summary`, `Tracker.report`)

For [several entities](laws/trackers.stet):

- Reporting, retiring or removing one leaves the others' timelines alone. `remove` returns its
  timeline, and if it reports again, it starts afresh, with no retirement. (`Tracker.report`,
  `Tracker.retire`, `Tracker.remove`, `starts_afresh`)
- `add` and `total` add up the spans, the unknown time and each move. They pool each state's
  complete, partial and ongoing visits separately, and keep the longest of each. A pool's times add
  up to its span too. (`Summary.add`, `Tracker.total`, `Summary`)
- `total` covers each entity in the tracker once. It's refused exactly when one of them has reported
  after the moment of asking. The refusal names the latest report, and asking as of then succeeds.
  (`Tracker.total`, `earliest_total`)
- `latest_report()` is the latest report of the entities that haven't been removed.
  (`Tracker.latest_report`)

For any summary:

- `states` lists exactly the states that have had a visit, or in a period, a visit or some time.
  (`Summary`)
- `next_states` lists each state that followed, once, and no others. They come commonest first, each
  with its count, and that count divided by their total as its share. (`Summary.next_states`)

For [reliability](laws/availability.stet):

- Each state's time goes to the role that you gave it. `down_after_excused` is the moves from
  excused to down, and `found_down` is the visits to states that are down, less the moves into them.
  (`Reliability.new`, `judge`)
- Availability is healthy time divided, as floats, by healthy plus down time, and is none exactly
  when there was neither. Two summaries that only differ in excused and unknown time have the same
  availability. (`Reliability.availability`, `excused_and_unknown_time_are_ignored`)
- The mean time between failures is healthy time divided by the failures alone, rounded down to a
  microsecond, and is none exactly when there were no failures or there's no count.
  (`Reliability.mean_time_between_failures`)

For [failures](laws/failures.stet):

- If you gave a Timeline roles, its summary has a count exactly when you give `Reliability` the same
  role for each state that was reported. That count is right, as a failure is defined above. A
  Tracker counts each entity as a Timeline with its roles would. (`failures_of_history`,
  `Tracker.report`)
- The count doesn't depend on the times or the lifetime, so no silence changes it. Nor do excused
  reports: with those taken out, it's the number of healthy reports that are followed by a down one.
  (`failures_of_history`, `each_change_is_one_failure`)
- After `add`, a pool has a count for some roles exactly when both its parts do, and it's their sum.
  A tracker's `total` has the sum of its entities' counts, and is counted with the tracker's roles.
  (`failures_of_pool`, `Tracker.total`)

For [periods](laws/periods.stet):

- A choice of periods is refused exactly when its length isn't above zero, its boundaries don't
  strictly rise or its `keep` is below 1. (`Periods.repeating`, `Periods.between`)
- Each period runs from one boundary to the next, and each moment is in just one.
  (`Periods.holding`)
- The periods that are listed are exactly those on offer, oldest first. A question is refused as out
  of order exactly when a summary or a total would be, and otherwise only if its period isn't on
  offer. (`Periods.on_offer`, `Timeline.period_summary`, `Tracker.period_summary`,
  `Tracker.period_total`)
- In each period, an entity's time in all states plus unknown time equals exactly the part of its
  span that lies in that period. (`listed_period`)
- Once an entity has reported later than a period's end, no other report, retirement or moment of
  asking changes that period's times, visit counts, mean visits, longest stays or moves, or its
  count of failures under the roles first given. (`effect_on_settled_period`,
  [`retirement_after_settled_period`](laws/retirement.stet))
- An entity stores the totals of at most `keep + 1` periods. (`Ledger`)

For [retirement](laws/retirement.stet):

- A tracker refuses one only if it's out of order or the entity never reported, and then nothing
  changes. Otherwise the entity stays listed, and is shown as retired at that moment.
  (`Tracker.retire`)
- From that moment on, the entity's summary has no ongoing visit and its span stops there, even
  after a correction. A period that starts after that moment is empty. (`effect_of_retirement`,
  `Timeline.period_summary`)
- Retiring an entity for the first time keeps its summary as it stood at that moment, however much
  later you ask. That covers each state's time, visit count, mean visit and longest stay, the
  unknown time, the moves, and the count of failures under the roles first given.
  (`effect_of_retirement`)

### Where the proofs stop

The proofs are checked with Ints as the entities and states, and with roles that are given by lists
of states. The same code runs for other types.

They don't rule out a panic, and the known ones are among the [limits](#limits-on-figures).

The proofs on visits and moves say what each report does. A test compares whole histories with a
minute-by-minute model, using random reports, retirements, removals, lifetimes and roles. Other
tests run 20 million reports from 100,000 entities.

These things are only tested:

- that a period's figures are right, beyond adding up to its span: how much of its time is in each
  state or unknown, its visit counts, mean visits, longest stays and moves, and its count of
  failures under any roles. A second minute-by-minute model checks these, and the count is also
  tried on every history of six reports among four states, judged with every choice of roles.
- that pooling all of an entity's periods gives its overall summary, and that `period_total` and
  `period_totals` pool all the entities
- that a period's figures as of a moment before a retirement are just as they'd be without it, and
  that a period which starts at the very moment of one is empty unless a visit began then
- that a report takes no longer if more periods are kept, and that `latest_report()` and listing the
  periods take no longer if there are more entities
- that rounding keeps availability from 0 to 1, and gives exactly 1 if there was no down time
- the order of `summary.states`, and of next states that tie
- printing and converting an `Elapsed`
- that a Timeline that was given no roles has no count of failures
- that reporting, and reading every figure, aren't quadratic in the states, the entities or the
  reports, that older states don't slow the reading of a period, and that `period_totals` takes no
  time for an entity in the periods that it wasn't there for

To check all of this yourself, run `stet prove --thorough` and then
`stet test --thorough --scripts`.
