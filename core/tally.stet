// What's stored of some visits that are over, and of the silences after them. There's one for each
// entity and one for each of its pages, so it holds no more than it has to.

import ./elapsed { Elapsed }
import ./figures { Figures }
import ./segment { Segment }
import ./visits { StateTotals, Visits }
import ./periods { Period }

internal data EndedVisits { complete: Visits = Visits {}, partial: Visits = Visits {} }

internal fn EndedVisits.totals(self) -> StateTotals {
  StateTotals { complete: @complete, partial: @partial }
}

internal type Tally<State: Key + Copy + Owned> {
  internal readonly span: Elapsed,
  internal readonly unknown: Elapsed,
  internal readonly states: Map<State, EndedVisits>,
}
  claim @states.values().sum(visits => visits.totals().exact_time()) + i128(@unknown) == i128(@span)
  claim @unknown >= 0
  claim every _, visits in @states {
    visits.totals().is_possible() and visits.totals().has_visits()
  }

internal fn Tally.new() -> Tally<State> { Tally { span: 0, unknown: 0, states: Map() } }

internal fn Tally.add_segment(edit self, state: State, segment: Segment) {
  proved require segment.kind != :ongoing

  claim @of(state).has_one_more((old self).of(state), segment.kind, segment.visit_length())
  claim every other: State { other == state or @of(other) == (old self).of(other) }
  claim every period: Period {
    if period.has(segment.since) and period.has(segment.until) {
      every other: State {
        @figures(other)
          == (old self).figures(other).plus(Figures.of_segment(segment, period, other == state))
      }
    }
  }

  edit visits = @states.get_or_insert(state, EndedVisits {})
  visit = Visits.one(segment.visit_length())
  if segment.kind == :complete { visits.complete.add(visit) } else { visits.partial.add(visit) }
  @unknown += segment.silence()
  @span += segment.visit_length() + segment.silence()
}

// Frees all that it can, for a tally that has stopped growing.
internal fn Tally.pack(edit self) {
  claim every state: State { @figures(state) == (old self).figures(state) }

  @states.shrink_to_fit()
}

internal spec fn Tally.of(self, state: State) -> StateTotals {
  (@states.get(state) else EndedVisits {}).totals()
}

internal spec fn Tally.figures(self, state: State) -> Figures {
  opaque

  claim result.longest_stay >= 0 and result.move_count == 0

  Figures.of(@of(state), i128(@unknown), 0)
}
