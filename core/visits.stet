// Totals of the visits to one state.

import ./elapsed { Elapsed }

// How much of a visit was seen.
internal type VisitKind =
  | complete  // Both its start and its end were seen.
  | partial   // It's over, but its start or its end wasn't seen.
  | ongoing   // It isn't over yet.

// Some visits of one kind. Their lengths only include the time that was seen.
pub data Visits { count: Int = 0, time: Elapsed = 0, longest: Elapsed = 0 }

// A visit that crosses a boundary is in the `Visits` of just one period, the last where it had
// time. This corrects each period's figures for that. It's all zero for a whole history.
pub data Crossing {
  // The visits that began here and went on, less those that ended here and began earlier.
  count: Int = 0,

  // The time here of the visits that went on, less the earlier time of those that ended here.
  time: Elapsed = 0,

  // The longest that a visit had lasted when it went on, or zero if one that ended is as long.
  longest: Elapsed = 0,
}

pub data StateTotals {
  complete: Visits = Visits {},
  partial: Visits = Visits {},
  ongoing: Visits = Visits {},
  crossing: Crossing = Crossing {},
}

// All the time that was seen in the state, in visits of every kind.
pub fn StateTotals.time(self) -> Elapsed {
  claim i128(result) == @exact_time()

  @complete.time + @partial.time + @ongoing.time + @crossing.time
}

// A visit is counted in the period where it began.
pub fn StateTotals.visit_count(self) -> Int {
  @complete.count + @partial.count + @ongoing.count + @crossing.count
}

// The longest unbroken time that was seen in the state, in a visit of any kind.
pub fn StateTotals.longest_stay(self) -> Elapsed {
  claim every kind: VisitKind { @of_kind(kind).longest <= result }
  claim @crossing.longest <= result
  claim result == @crossing.longest
    or result == @complete.longest
    or result == @partial.longest
    or result == @ongoing.longest

  max(@longest_of_kinds(), @crossing.longest)
}

fn StateTotals.longest_of_kinds(self) -> Elapsed {
  max(@complete.longest, max(@partial.longest, @ongoing.longest))
}

// The average length of the complete visits, rounded down to a microsecond, if there are any.
pub fn StateTotals.mean_visit(self) -> Elapsed? {
  claim (result is not none) == (@complete.count > 0)
  claim if result is some(mean) { i128(mean) == i128(@complete.time) / @complete.count }

  if @complete.count > 0 { @complete.time / @complete.count } else { none }
}

internal fn StateTotals.add_visit(edit self, kind: VisitKind, length: Elapsed) {
  visit = Visits.one(length)
  match kind {
    :complete => @complete.add(visit)
    :partial => @partial.add(visit)
    :ongoing => @ongoing.add(visit)
  }
}

internal fn StateTotals.add(edit self, other: StateTotals) {
  @complete.add(other.complete)
  @partial.add(other.partial)
  @ongoing.add(other.ongoing)
  @crossing.count += other.crossing.count
  @crossing.time += other.crossing.time

  // Dropping a stay that's no longer the longest makes a pool of all the periods equal the whole.
  longest = max(@crossing.longest, other.crossing.longest)
  @crossing.longest = if longest > @longest_of_kinds() { longest } else { 0 }
}

internal fn Visits.one(length: Elapsed) -> Visits {
  Visits { count: 1, time: length, longest: length }
}

internal fn Visits.add(edit self, other: Visits) {
  @count += other.count
  @time += other.time
  @longest = max(@longest, other.longest)
}

// The same as `time`, for claims, where it can't overflow.
pub spec fn StateTotals.exact_time(self) -> Int {
  i128(@complete.time) + i128(@partial.time) + i128(@ongoing.time) + i128(@crossing.time)
}

internal spec fn StateTotals.of_kind(self, kind: VisitKind) -> Visits {
  match kind {
    :complete => @complete
    :partial => @partial
    :ongoing => @ongoing
  }
}

// Whether no figure is negative, and each longest visit fits in the time of its kind.
internal spec fn StateTotals.is_possible(self) -> Bool {
  @complete.is_possible()
    and @partial.is_possible()
    and @ongoing.is_possible()
    and @exact_count() >= 0
    and @exact_time() >= 0
    and (@crossing.longest == 0 or @crossing.longest > @longest_of_kinds())
}

// Whether there's a visit of some kind, or a part of one that crossed a boundary.
internal spec fn StateTotals.has_visits(self) -> Bool { @exact_count() > 0 or @exact_time() > 0 }

internal spec fn StateTotals.exact_count(self) -> Int {
  @complete.count + @partial.count + @ongoing.count + @crossing.count
}

spec fn Visits.is_possible(self) -> Bool {
  @count >= 0 and 0 <= @longest <= @time and (@count > 0 or @time == 0)
}

// Whether these are the totals from before, with one more visit of this kind.
internal spec fn StateTotals.has_one_more(
  self,
  before: StateTotals,
  kind: VisitKind,
  length: Elapsed,
) -> Bool {
  grew_if(kind == :complete, before.complete, @complete, length)
    and grew_if(kind == :partial, before.partial, @partial, length)
    and grew_if(kind == :ongoing, before.ongoing, @ongoing, length)
    and @crossing == before.crossing
}

spec fn grew_if(is_added: Bool, before: Visits, after: Visits, length: Elapsed) -> Bool {
  if not is_added { return after == before }
  after.count == before.count + 1
    and i128(after.time) == i128(before.time) + i128(length)
    and after.longest == max(before.longest, length)
}

// Whether these totals have the visits of both `a` and `b`, with each kind kept apart.
internal spec fn StateTotals.is_pool_of(self, a: StateTotals, b: StateTotals) -> Bool {
  longest = max(a.crossing.longest, b.crossing.longest)
  @complete.is_pool_of(a.complete, b.complete)
    and @partial.is_pool_of(a.partial, b.partial)
    and @ongoing.is_pool_of(a.ongoing, b.ongoing)
    and @crossing.count == a.crossing.count + b.crossing.count
    and i128(@crossing.time) == i128(a.crossing.time) + i128(b.crossing.time)
    and @crossing.longest == if longest > @longest_of_kinds() { longest } else { 0 }
}

spec fn Visits.is_pool_of(self, a: Visits, b: Visits) -> Bool {
  @count == a.count + b.count
    and i128(@time) == i128(a.time) + i128(b.time)
    and @longest == max(a.longest, b.longest)
}
