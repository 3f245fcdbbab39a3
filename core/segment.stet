// A history is a run of segments, each of which is one visit and any silence after it.

import ./elapsed { Elapsed }
import ./periods { Period }
import ./visits { Crossing, StateTotals, VisitKind }

// A visit that was seen from `since` to `seen_until`, and the silence from then to `until`, which
// is the start of the next visit or the moment of asking.
internal data Segment { kind: VisitKind, since: Moment, seen_until: Moment, until: Moment }
  where since <= seen_until <= until

internal fn Segment.visit_length(self) -> Elapsed { Elapsed.from(@seen_until - @since) }
internal fn Segment.silence(self) -> Elapsed { Elapsed.from(@until - @seen_until) }

// Returns none unless the visit began in the period or had time in it.
internal fn Segment.totals_in(self, period: Period) -> StateTotals? {
  began_here = period.has(@since)
  time = Elapsed.from(period.overlap(@since, @seen_until))
  if not began_here and time == 0 { return none }

  end = period.cut_off(@seen_until)
  length = Elapsed.from(end - @since)
  if end < @seen_until {
    return StateTotals { crossing: Crossing { count: Int(began_here), time, longest: length } }
  }

  var totals = StateTotals {
    crossing: Crossing { count: Int(began_here) - 1, time: time - length },
  }

  totals.add_visit(@kind, length)
  totals
}

internal fn Segment.silence_in(self, period: Period) -> Elapsed {
  Elapsed.from(period.overlap(@seen_until, @until))
}
