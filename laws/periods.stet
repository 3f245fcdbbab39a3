// A period's time adds up, and its figures don't change once it's settled.

import ../core/elapsed { Elapsed }
import ../core/periods { Period }
import ../core/summary { Summary }
import ../core/timeline { Timeline }
import ../core/tracker { Tracker }
import ./terms { Effect, RoleLists, failures_of, role_in }

// Every period that's listed can be had. In it, an entity's time in all states plus unknown time is
// exactly the part of its observed span that lies between the listed start and end.
pub fn listed_period(
  tracker: Tracker<Int, Int>,
  entity: Int,
  index: Size,
  at: Moment,
) -> (Period, Summary<Int>) {
  require tracker.timelines.has(entity)

  claim succeeds == (at >= tracker.timelines[entity].latest_report)
  claim if succeeds {
    (period, summary) = result
    first_report = tracker.timelines[entity].first_report
    from = max(first_report, period.start else first_report)
    span_end = min(at, tracker.retired_at(entity) else at)
    to = min(span_end, period.end else span_end)
    summary.states.values().sum(totals => totals.exact_time()) + i128(summary.unknown)
      == max(to - from, 0s).micros()
  }

  period = tracker.timelines[entity].periods_on_offer(at)[index]
  summary = tracker.period_summary(entity, period.first_moment(), at)
    else panic("the entity has reported before")
  spec first = tracker.timelines[entity].first_report
  spec last = tracker.timelines[entity].span_end(at)
  prove summary.span
    == Elapsed.from(max(min(last, period.end else last) - max(first, period.start else first), 0s))
  (period, summary)
}

// Once an entity has reported later than a period's end, its figures for that period are the same
// after another report, whenever you ask. It's still settled, so that goes for any number of
// reports.
pub fn effect_on_settled_period(
  edit timeline: Timeline<Int>,
  during: Moment,
  asked: Moment,
  report: (Int, Moment),
  asked_again: Moment,
  roles: RoleLists,
) -> Effect {
  spec is_settled = (old timeline).is_settled(during, asked)

  claim if succeeds and is_settled { timeline.is_settled(during, asked_again) }
  claim if succeeds and is_settled {
    every move: (Int, Int) { result.after.figures(move) == result.before.figures(move) }
  }

  claim if succeeds and is_settled and (old timeline).has_roles(state => role_in(state, roles)) {
    failures_of(result.before, roles) is some(count) and failures_of(result.after, roles) == count
  }

  before = timeline.period_summary(during, asked)
  timeline.report(report.0, report.1)
  after = timeline.period_summary(during, asked_again)

  // Taking each summary's roles separately keeps the search short.
  spec has_roles = (old timeline).has_roles(state => role_in(state, roles))
  prove if has_roles { failures_of(before, roles) is not none }
  prove if has_roles { timeline.has_roles(state => role_in(state, roles)) }
  prove if has_roles { failures_of(after, roles) is not none }
  Effect { before, after }
}
