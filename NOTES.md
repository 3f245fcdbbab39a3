# Notes

## Rules that must always hold
1. For each entity, time in all states plus unknown time equals the observed span exactly, and in
   each period it equals the part of that span which lies in the period. The span stops at the
   moment of retirement, so an entity adds no time of any kind after that.
2. Repeating a state never starts a new visit, unless the previous report had expired.
3. A visit whose start or end wasn't seen stays out of average visit lengths.
4. Nothing is made up about a silence: it's in no state, and no move is counted across it.
5. Excused and unknown time count neither for availability nor against it.
6. A report or a retirement changes only its own entity, and one that's refused changes nothing.
7. A count of failures that's given is right for the roles that it's given for. Each change from
   healthy to down is exactly one failure, whatever excused visits or silences lie between.
8. Periods only divide up a history. A boundary neither starts nor ends a visit, and while all of an
   entity's periods are on offer, pooling them gives the overall figures that it would have with no
   periods.
9. Once an entity has reported later than a period's end, its figures for that period, under the
   roles first given, never change while they're on offer.
10. Cost doesn't grow with the history.
    - No reports are kept, though memory may grow with the number of periods to keep.
    - A report takes no longer as the history, the number of states or the number of periods to keep
      grows. It may only take time for the periods that it crosses, up to that number.
    - Reading a period takes no time for states that were only reported long before it. The one
      exception is the period in which an entity goes down after a run of different excused states.
      That may take time for each of them, since rule 7 needs their roles.

## Other rules
- A summary closes nothing. A report may still be dated before it, and so fill in time that it
  showed as unknown.
- Averages are rounded down to a microsecond.
- Next states with the same count are listed in the order that the summary first met them. A total
  meets the entities in the order of `tracker.timelines`, where the last takes the place of one
  that's removed. So a removal can reorder the others' states and ties.
- A summary of no entities has zero failures under any roles, and leaves a pool's count alone. An
  entity's period from before its first report, or after its retirement, is the same as that, even
  if the entity was given no roles.
- Summaries are only equal if their failures were counted with the same roles, for the same states
  that the count depends on, or if neither has a count.
- A question about a period is checked for order first, and then for whether the period is on offer.
  Only after that is the answer none for an entity that never reported. Listing the periods is
  refused as out of order just as a summary is, or for a tracker, as a total is.
- With no periods chosen, none is on offer. An empty list of boundaries makes one period, which
  covers all time.
- A period that starts at the very moment of a retirement is after it, unless a report at that
  moment began a visit. Then it has that visit, of no length, and any move or failure.
