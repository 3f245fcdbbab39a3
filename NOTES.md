# Notes

## Open questions
None.

## Rules that must always hold
1. For each entity, time in all states plus unknown time equals the observed span exactly.
2. Repeating a state never starts a new visit, unless the previous report had expired.
3. A visit whose start or end wasn't seen stays out of average visit lengths.
4. Nothing is made up about a silence: it's in no state, and no move is counted across it.
5. Excused and unknown time count neither for availability nor against it.
6. A report changes only its own entity, and one that's refused changes nothing.
7. Each change from healthy to down is exactly one failure. Putting excused visits or silences
   anywhere between an entity's reports never changes its count.
8. A count of failures that's given is right for the roles that it's given for.
9. No reports are kept, and a report takes no longer as the history or the number of states grows.
10. In each period, an entity's time in all states plus unknown time equals exactly the part of its
    observed span that lies in that period.
11. While all of an entity's periods are on offer, pooling them gives its overall figures.
12. Once an entity has reported later than a period's end, its figures for that period, under the
    roles first given, never change while they're on offer.
13. A boundary neither starts nor ends a visit, and choosing periods changes no overall figure.
14. Memory may grow with the number of periods to keep, but not with the history. A report may take
    time for the periods that it crosses, up to that number, and otherwise takes no longer as that
    number grows.

## Other rules
- A summary closes nothing. A report may still be dated before it, and so fill in time that it
  showed as unknown.
- A report that's older than its entity's latest is refused. Checking for one from the future is the
  caller's job, since the package reads no clock.
- The longest stay includes visits that weren't seen whole.
- A state has to be able to be a Map's key, which leaves out floats, Maps, Sets and records that
  hold them.
- A tracker can't be saved, so after a restart the user has to feed in all the reports again.
- Averages are rounded down to a microsecond.
- Next states with the same count are listed in the order that the summary first met them. A total
  meets the entities in the order of `tracker.timelines`, where the last takes the place of one
  that's removed. So a removal can reorder the others' states and ties.
- An entity that's removed leaves the total, along with all its history. If it reports again, it
  starts afresh.
- A summary of no entities has zero failures under any roles, and leaves a pool's count alone.
- Summaries are only equal if their failures were counted with the same roles, for the states that
  were reported, or if neither has a count.
- A question about a period is checked for order first, and then for whether the period is on offer.
  Only after that is the answer none for an entity that never reported.
- Listing the periods on offer is refused as out of order just as a summary is, or for a tracker, as
  a total is. The list includes periods from before the first report.
- With no periods chosen, none is on offer.
- An empty list of boundaries makes one period, which covers all time.
- An entity's period from before its first report is the same as a summary of no entities. So it has
  zero failures, even if the entity was given no roles.
- Under other roles, a period has a count of failures if they agree on each state that the entity
  had reported before that period's end.
