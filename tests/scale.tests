// Work that grows much faster than its input takes these tests past a test's limit.

import timeinstate { OutOfOrder, Periods, Reliability, Role, Summary, Timeline, Tracker }
import ./helpers { hours, minute, minutes }

test "what comes next can be read for each of 100,000 jobs" {
  jobs = 100_000
  var timeline = Timeline.new(0, minute(0), expires_after: none)
  for job in 1..=jobs { timeline.report(job, minute(job)) }

  summary = timeline.summary(minute(jobs))
  for job in 0..jobs {
    expect summary.next_states(job).map(next => next.state) == [job + 1]
  }
}

// The ways in which the input can be large.
type Shape = long_history | chain_of_states | hub_of_states | many_entities | states_of_their_own

// The entity and the state of the report with this index.
fn Shape.report(self, index: Int) -> (Int, Int) {
  match self {
    :long_history => (0, index % 3)
    :chain_of_states => (0, index)
    :hub_of_states => (0, if index % 2 == 0 { 0 } else { index })
    :many_entities => (index / 2, index % 2)
    :states_of_their_own => (index / 2, index)
  }
}

fn role_by_turns(state: Int) -> Role { Role.all[state % 3] }

test "every figure can be read, whichever way the input is large" {
  reports = 200_000
  shape = each(Shape.all)
  var tracker = Tracker<Int, Int>.new(expires_after: none, role_of: role_by_turns)
  for index in 0..reports {
    (entity, state) = shape.report(index)
    tracker.report(entity, state, minute(index))
  }

  // Each report starts a visit, and is a move unless it's its entity's first.
  now = try tracker.latest_report()
  total = tracker.total(now)
  moves = reports - tracker.timelines.size
  states = total.states.keys()
  expect states.sum(state => total.of(state).visit_count()) == reports
  expect states.sum(state => total.next_states(state).sum(next => next.count)) == moves
  expect total.moves.keys().sum(((from, to)) => total.move_count(from, to)) == moves
  expect Reliability(total, _ => :down).found_down == tracker.timelines.size
  expect Reliability(total, role_by_turns).failures is not none

  var pool = Summary<Int>.new()
  for entity in tracker.timelines.keys() {
    pool.add(try tracker.summary(entity, now))
    expect tracker.remove(entity) is not none
  }

  expect pool == total
}

fn role_from_table(state: Int, roles: [Role]) -> Role { roles[state] }

test "a new entity costs no more if the roles are a table of a million states" {
  roles = List.filled_by(1_000_000, role_by_turns)
  var tracker = Tracker<Int, Int>.new(expires_after: none, role_of: role_from_table(_, roles))

  // Each entity is healthy, excused and then down, in three states of its own.
  for state in 0..300_000 { tracker.report(state / 3, state, minute(state)) }
  total = tracker.total(minute(300_000))
  expect Reliability(total, state => roles[state]).failures == 100_000
}

test "a report takes no longer if 50,000 periods are kept, and nor does reading one" {
  keep = 50_000
  periods = each(
    Periods.repeating(2m, start: minute(0), keep),
    Periods.between(List.filled_by(2 * keep, index => minute(2 * index)), keep),
  )

  var timeline = Timeline.new(0, minute(0), expires_after: none, role_of: role_by_turns, periods)
  for index in 1..4 * keep { timeline.report(index % 3, minute(index)) }

  now = timeline.latest_report
  var pool = Summary<Int>.new()
  for period in timeline.periods_on_offer(now) {
    pool.add(timeline.period_summary(period.first_moment(), now))
  }

  expect pool.span == minutes(2 * keep - 1) and pool.moves.values().sum() == 2 * keep
}

test "periods slow no report, whichever way the input is large" {
  reports = 100_000
  shape = each(Shape.all)
  boundaries = List.filled_by(each(1, reports), minute)
  var tracker =
    Tracker<Int, Int>.new(none, role_by_turns, Periods.between(boundaries, keep: reports))
  for index in 0..reports {
    (entity, state) = shape.report(index)
    tracker.report(entity, state, minute(index))
  }

  // Each report starts a visit, and the last period has either all of them or one.
  now = minute(reports)
  visits = tracker.period_total(now, now).states.values().sum(totals => totals.visit_count())
  expect visits == reports / boundaries.size
}

test "states from before the kept periods don't slow reading them, whatever their roles" {
  old_states = 100_000
  keep = 20_000
  periods = Periods.repeating(1m, start: minute(0), keep)
  var timeline = Timeline.new(0, minute(-1), expires_after: none, role_of: role_by_turns, periods)
  old_role = each(Role.all)
  for job in 1..=old_states { timeline.report(3 * job + Int(old_role), minute(-1)) }

  // The entity then stays as it was, or stays excused, or is down and healthy by turns.
  cycle = each(List<Int>(), [1, 4], [2, 0])
  for at in 0..keep {
    if not cycle.is_empty() { timeline.report(cycle[at % 2], minute(at)) }
  }

  now = minute(keep - 1)
  counts = timeline.periods_on_offer(now).filter_map(period => {
    Reliability(timeline.period_summary(period.first_moment(), now), role_by_turns).failures
  })

  expect counts.size == keep
  expect counts.sum() == if cycle.has(2) { keep / 2 - Int(old_role == :down) } else { 0 }
}

test "the latest report is at hand after each report, retirement and removal, in any order" {
  count = 100_000
  step = each(0, 1, 7919, count - 1)
  var tracker = Tracker<Int, Int>.new(none, periods: hours(keep: 1))

  // A step of 0 makes all the times tie. Any other gives each entity a minute of its own.
  times = List.filled_by(count, entity => minute(entity * step % count))
  for entity, at in times {
    tracker.report(entity, 0, at)
    tracker.retire(entity, at)
    expect tracker.periods_on_offer(minute(count)).size == 1
  }

  // Each removal takes away the latest report.
  for entity in reverse tracker.timelines.keys().sorted_by(entity => times[entity]) {
    expect tracker.latest_report() == times[entity]
    expect tracker.periods_on_offer(times[entity] - 1us) fails OutOfOrder { .. }
    _ = tracker.remove(entity)
  }

  expect tracker.latest_report() is none
}
