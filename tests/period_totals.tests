// Compares the totals of the periods on offer with pooling each entity's own summary by hand.

import timeinstate { Lifetime, OutOfOrder, Periods, Summary, Tracker }
import ./helpers { Roles, State, minute, role_in }

// The numbers are small, so that reports and retirements often fall on a boundary.
type Entity = Int where 0 <= it <= 3
type Small = Int where 1 <= it <= 4
type Offset = Int where -3 <= it <= 6
type Call = report(State) | retire | remove

// The call is dated `offset` minutes from a clock that goes on by a minute at each step.
data Step { entity: Entity, call: Call, offset: Offset, wait: Offset }
data Setup { length: Small, is_listed: Bool, keep: Small, lifetime: Small?, has_roles: Bool }

const roles: Roles = [:healthy, :healthy, :down, :excused]

fn Setup.tracker(self) -> Tracker<Int, State> {
  periods = if @is_listed {
    Periods.between([0, @length, 3 * @length].map(minute), @keep)
  } else {
    Periods.repeating(@length * 1m, minute(0), @keep)
  }

  lifetime = @lifetime.map(limit => Lifetime(limit * 1m))
  Tracker.new(lifetime, if @has_roles { role_in(_, roles) } else { none }, periods)
}

// `==` ignores the order of the states, the moves and the ties.
fn expect_same_order(total: Summary<State>, pool: Summary<State>) {
  expect total == pool
  expect total.states.keys() == pool.states.keys() and total.moves.keys() == pool.moves.keys()
  for state in State.all { expect total.next_states(state) == pool.next_states(state) }
}

test "each period's total pools all the entities, in the order that they're listed" (
  setup: Setup,
  steps: List<Step>,
) {
  var tracker = setup.tracker()
  for clock, step in steps {
    // A call that's refused changes nothing, and tests/model.tests checks those refusals.
    at = minute(clock + step.offset)
    match step.call {
      :report(state) => tracker.report(step.entity, state, at) catch _ {}
      :retire => tracker.retire(step.entity, at) catch _ {}
      :remove => _ = tracker.remove(step.entity)
    }

    latest_report = tracker.timelines.map((_, timeline) => timeline.latest_report).max() else at
    now = latest_report + step.wait * 1m
    if step.wait < 0 and not tracker.timelines.is_empty() {
      expect tracker.period_totals(now) fails OutOfOrder { at: now, latest_report }
      continue
    }

    totals = tracker.period_totals(now).list()
    expect totals.map(((period, _)) => period) == tracker.periods_on_offer(now)
    for (period, total) in totals {
      during = period.first_moment()
      var pool = Summary<State>.new()
      for _, timeline in tracker.timelines { pool.add(timeline.period_summary(during, now)) }
      expect_same_order(total, pool)
      expect_same_order(tracker.period_total(during, now), pool)
    }
  }
}
