// The figures of a period, in the form that claims add up and compare.

import ./periods { Period }
import ./segment { Segment }
import ./visits { StateTotals }

// One state's figures, the unknown time, and the count of one move. A claim that holds for every
// state and every move covers all of a summary but its failures.
pub spec data Figures {
  time: Int = 0,
  visit_count: Int = 0,
  complete_count: Int = 0,
  complete_time: Int = 0,
  longest_stay: Int = 0,
  unknown: Int = 0,
  move_count: Int = 0,
}

internal spec fn Figures.of(totals: StateTotals, unknown: Int, move_count: Int) -> Figures {
  Figures {
    time: totals.exact_time(),
    visit_count: totals.exact_count(),
    complete_count: totals.complete.count,
    complete_time: i128(totals.complete.time),
    longest_stay: i128(totals.longest_stay()),
    unknown,
    move_count,
  }
}

// What a segment adds to a period. A visit to another state only adds its silence.
internal spec fn Figures.of_segment(
  segment: Segment,
  period: Period,
  is_same_state: Bool,
) -> Figures {
  opaque

  claim result.longest_stay >= 0 and result.move_count == 0
  claim if period.end is some(end) and end <= segment.since { result == Figures {} }
  claim if segment.until < period.first_moment() { result == Figures {} }

  unknown = period.overlap(segment.seen_until, segment.until).micros()
  if not is_same_state { return Figures { unknown } }

  time = period.overlap(segment.since, segment.seen_until).micros()
  length = (segment.seen_until - segment.since).micros()
  last_moment = if length > 0 { segment.seen_until - 1us } else { segment.since }
  is_averaged = segment.kind == :complete and period.has(last_moment)
  Figures {
    time,
    visit_count: Int(period.has(segment.since)),
    complete_count: Int(is_averaged),
    complete_time: if is_averaged { length } else { 0 },
    longest_stay: if time > 0 {
      (period.cut_off(segment.seen_until) - segment.since).micros()
    } else {
      0
    },
    unknown,
  }
}

// Once a visit has been seen beyond a period's end, how it goes on doesn't matter to that period.
proof fn later_time_is_ignored(a: Segment, b: Segment, period: Period, is_same_state: Bool) {
  about Figures.of_segment(a, period, is_same_state), Figures.of_segment(b, period, is_same_state)
  claim if a.since == b.since
      and period.end is some(end)
      and end < min(a.seen_until, b.seen_until) {
    Figures.of_segment(a, period, is_same_state) == Figures.of_segment(b, period, is_same_state)
  }
}

internal spec fn Figures.plus(self, other: Figures) -> Figures {
  Figures {
    time: @time + other.time,
    visit_count: @visit_count + other.visit_count,
    complete_count: @complete_count + other.complete_count,
    complete_time: @complete_time + other.complete_time,
    longest_stay: max(@longest_stay, other.longest_stay),
    unknown: @unknown + other.unknown,
    move_count: @move_count + other.move_count,
  }
}
