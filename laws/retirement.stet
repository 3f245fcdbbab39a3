// Retiring an entity keeps its history, and adds nothing to it.

import ../core/elapsed { Elapsed }
import ../core/timeline { Timeline }
import ./terms { Effect, RoleLists, failures_of, role_in }

// Retiring keeps the history as it stood at that moment. However much later you ask, no time of any
// kind has been added, no visit is ongoing and no average has changed.
pub fn effect_of_retirement(
  edit timeline: Timeline<Int>,
  at: Moment,
  now: Moment,
  roles: RoleLists,
) -> Effect {
  require at <= now

  claim succeeds == (at >= old timeline.latest_report)
  claim if succeeds {
    result.after.span == Elapsed.from(at - timeline.first_report)
      and every state: Int { result.after.of(state).ongoing.count == 0 }
  }

  claim if succeeds and old timeline.retired_at is none {
    result.after.unknown == result.before.unknown
      and identical(result.after.moves, result.before.moves)
      and every state: Int {
        was = result.before.of(state)
        totals = result.after.of(state)
        totals.exact_time() == was.exact_time()
          and totals.visit_count() == was.visit_count()
          and totals.longest_stay() == was.longest_stay()
          and totals.complete == was.complete
      }
  }

  claim if succeeds and (old timeline).has_roles(state => role_in(state, roles)) {
    failures_of(result.before, roles) is some(count) and failures_of(result.after, roles) == count
  }

  before = timeline.summary(at)
  timeline.retire(at)
  Effect { before, after: timeline.summary(now) }
}

// Neither a retirement nor its correction changes a period that's settled.
pub fn retirement_after_settled_period(
  edit timeline: Timeline<Int>,
  during: Moment,
  at: Moment,
  now: Moment,
  roles: RoleLists,
) -> Effect {
  spec is_settled = (old timeline).is_settled(during, now)

  claim if is_settled { timeline.is_settled(during, now) }
  claim if succeeds and is_settled {
    every move: (Int, Int) { result.after.figures(move) == result.before.figures(move) }
  }

  claim if succeeds and (old timeline).has_roles(state => role_in(state, roles)) {
    failures_of(result.before, roles) is some(count) and failures_of(result.after, roles) == count
  }

  before = timeline.period_summary(during, now)
  timeline.retire(at)
  Effect { before, after: timeline.period_summary(during, now) }
}
