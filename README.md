# timeinstate

A Stet package that says how long things spend in each state, and what usually comes next. Feed it
timed reports, and it keeps totals, visit counts, longest stays and a table of moves. Unfinished
visits and unobserved time are kept separate, so they don't distort the figures.

Add it to your project with `stet add PATH_TO_THIS_FOLDER ops/timeinstate`.

```stet
import ops/timeinstate { Reliability, Role, Tracker }

type Machine = running | broken | service

table role_of(state: Machine) -> Role {
  :running => :healthy
  :service => :excused
  :broken  => :down
}

fn main() {
  start = Moment.from_seconds(1_800_000_000)
  var tracker = Tracker<Text, Machine>.new(expires_after: 1h, role_of)
  tracker.report("press", :running, start)
  tracker.report("press", :broken, start + 30m)
  tracker.report("press", :running, start + 40m)  // Nothing more is heard.

  summary = tracker.total(start + 2h)
  Console.print("running: {summary.of(:running).time()}")  // 1h 30m
  Console.print("unknown: {summary.unknown}")  // 20m
  if summary.of(:broken).mean_visit() is some(mean) { Console.print("repair: {mean}") }  // 10m

  reliability = Reliability(summary, role_of)
  if reliability.availability() is some(share) { Console.print("available: {share}") }  // 0.9
  if reliability.failures is some(count) { Console.print("failures: {count}") }  // 1
}
```

demo/main.stet is a longer example.

## Calls

Entities and states can be of any type that can be kept as a Map's key, such as a variant, a number,
a Text or a record of those. Floats can't. The package reads no clock, and keeps no reports, so its
memory only grows with the entities, and the different states and moves that each has had.

| Call | What it does |
|-|-|
| `Tracker.new(expires_after, role_of)` | Sets how long a report is believed. With `none`, it holds until the next. Leave out `role_of` if you don't want failures counted. |
| `tracker.report(entity, state, at)` | Records a report. |
| `tracker.summary(entity, at)` | Sums up one entity until `at`, or is none if it never reported. |
| `tracker.total(at)` | Pools all the entities. `at` can't be before `tracker.latest_report()`. |
| `tracker.timelines`, `tracker.remove(entity)` | Lists the entities, and forgets one. |
| `Timeline.new(state, at, expires_after, role_of)` | Follows one entity, with its own `report` and `summary`. Use it if lifetimes differ. |
| `summary.span`, `summary.unknown` | The time since the first report, and the part that no report covers. |
| `summary.of(state)`, `summary.states` | A state's `time()`, `visit_count()`, `longest_stay()` and `mean_visit()`. |
| `summary.moves`, `summary.move_count(from, to)` | The table of moves. |
| `summary.next_states(from)` | What followed a state, commonest first, with counts and shares. |
| `Summary.new()`, `summary.add(other)` | Pools a group of your choice. |
| `Reliability(summary, role_of)` | Gives `availability()`, `mean_time_between_failures()` and what they come from. |

`new` keeps its `role_of`, so that has to be a named function or a table, or a call such as
`role_in(_, settings)`. `Reliability` takes a name or a closure.

Times come back as an `Elapsed`, which is exact to the microsecond, even for a fleet whose total is
too long for a Duration. It prints as `1h 30m`, and has `float_hours()`, `float_seconds()` and
`duration()`. Compare one with `Elapsed.from(2h)`. A figure with nothing to go on is none, not zero.

## How it counts

- **Expiry.** A report holds until the next one, or to the very end of its lifetime, so reports that
  are exactly `expires_after` apart leave no gap. From then until the next report, time is unknown.
- **Order.** A report or a summary that's dated before its entity's latest report fails with
  `OutOfOrder`, so sort a log first. Reports with the same time count in the order given, and can
  make a visit of no length.
- **Wrong clocks.** A report can't be taken back, so check `at` against your own clock first. One
  from the future blocks its entity, and the tracker's total, until then or until you remove it.
- **Visits.** Each is in one of a state's three groups, which have a `count`, a `time` and a
  `longest`. Only the first goes into `mean_visit()`, while the other figures cover all three.
  - `complete`: it began and ended with a move.
  - `partial`: it's over, but it began with the first report or after a silence, or it expired.
  - `ongoing`: it's still going on at the moment of the summary.
- **Moves.** A move is a change of state that's reported before the previous report has expired.
- **Availability** is healthy time, divided by healthy time plus down time.
- **A failure** is a report of a state that's down, when the entity's last report that wasn't of an
  excused state was of a healthy one. Any excused visits and silences may lie between. If that last
  report was down, it's the same outage, and if there was none, it isn't a failure.
- **The mean time between failures** is healthy time, divided by the failures.
- **`down_after_excused`** counts the moves from excused to down, and **`found_down`** the visits
  that were down at a first report or after a silence. Both can include failures, so don't add them
  to `failures`.
- **Other roles.** Any summary can be judged with any roles, for every figure but the failures.
  Those are counted as the reports come in, with the roles given to `new`. So `reliability.failures`
  is none, and there's no mean, if any entity in the summary or the pool was given no roles, or if a
  state that it reported now has another role. Roles may differ for states that it never reported.
  A count of zero means that there were no failures.

## What's proved

For each entity, whether you follow it with a Timeline or a Tracker:

- Time in all states plus unknown time equals the span exactly, and no time or count in a summary is
  negative. The span runs from the entity's first report to the moment of the summary.
- A repeated state starts no visit unless the previous report had expired. Any other report starts
  exactly one.
- A visit is complete if it began and ended with a move, and not otherwise. The average is of the
  complete visits alone, and the longest stay is of all three kinds.
- Time beyond a report's lifetime is unknown, and a later report doesn't fill it in. Each move is
  counted once, and none is counted across a silence.
- A report or a summary is refused exactly when it's older than its entity's latest report. Then
  nothing changes, and the refusal names both times.

For several entities:

- Reporting or removing one leaves the others' timelines alone. `remove` returns its timeline, and
  if it reports again, it starts afresh.
- `add` and `total` add up the spans, the unknown time and each move. They pool each state's
  complete, partial and ongoing visits separately, and keep the longest of each. A pool's times add
  up to its span too.
- `total` covers each entity in the tracker once. It's refused exactly when one of them has a later
  report, and the refusal names the latest, for which a total can be had.

For any summary:

- `states` lists exactly the states that have had a visit.
- `next_states` lists each state that followed, once, and no others. They come commonest first, each
  with its count, and that count divided by their total as its share.

For reliability:

- Each state's time goes to the role that you gave it. `down_after_excused` is the moves from
  excused to down, and `found_down` is the visits to states that are down, less the moves into them.
- Availability is healthy time divided, as floats, by healthy plus down time, and is none exactly
  when there was neither. Two summaries that only differ in excused and unknown time have the same
  availability.
- The mean time between failures is healthy time divided by the failures alone, rounded down to a
  microsecond, and is none exactly when there were no failures or there's no count.

For failures:

- For any history of reports to a Timeline that was given roles, there's a count exactly when it's
  judged with the same roles for the states that were reported. That count is right for those roles,
  as a failure is defined above. A Tracker counts each entity as a Timeline with its roles would.
- The count doesn't depend on the times or the lifetime, so no silence changes it. Nor do excused
  reports: with those taken out, it's the number of healthy reports that are followed by a down one.
- After `add`, a pool has a count for some roles exactly when both its parts do, and it's their sum.
  A tracker's `total` has the sum of its entities' counts, and is counted with the tracker's roles.

### Where the proofs stop

They're checked for entities and states of Int, and for roles that are given by lists of states. The
same code runs for other types. They're about calls that return: a count beyond 2^63 or a total
beyond 2^127 microseconds panics. Those on visits and moves say what each report does, and it's a
test that compares whole histories with a minute-by-minute model. That draws reports, removals,
lifetimes and roles. Another test runs 20 million reports from 100,000 entities.

These are only tested:

- that rounding keeps availability from 0 to 1, and gives exactly 1 if there was no down time
- the order of `summary.states`, and of next states that tie
- printing and converting an `Elapsed`
- that a Timeline that was given no roles has no count of failures
- that reporting, and reading every figure, aren't quadratic in the states, the entities or the
  reports

That a lifetime is above zero is checked at run time.
