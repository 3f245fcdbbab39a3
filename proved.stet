// Rules about several calls, stated in terms of what a user can see. This file is only here for its
// proofs, and users can't import it.

import ./core/elapsed { Elapsed }
import ./core/failures { Role, failures_in, last_unexcused_role }
import ./core/periods { Period }
import ./core/reliability { Reliability, time_with_role }
import ./core/summary { Summary }
import ./core/timeline { Lifetime, Timeline }
import ./core/tracker { Tracker }

// The summaries just before and just after a report, both for the moment of that report.
pub data Effect { before: Summary<Int>, after: Summary<Int> }

pub fn effect_of_report(edit timeline: Timeline<Int>, state: Int, at: Moment) -> Effect {
  spec previous = old timeline.latest_state()
  spec is_in_time = is_within(at - old timeline.latest_report, old timeline.expires_after)
  spec is_repeat = is_in_time and state == previous
  spec is_move = is_in_time and state != previous

  claim succeeds == (at >= old timeline.latest_report and not (old timeline).is_retired_before(at))

  // A repeat never starts a visit unless the previous report had expired. Any other report does.
  claim if succeeds {
    every other: Int {
      is_new = other == state and not is_repeat
      result.after.of(other).visit_count() == result.before.of(other).visit_count() + Int(is_new)
    }
  }

  // A report says nothing about the time before it, so it can't fill in a silence.
  claim if succeeds { result.after.unknown == result.before.unknown }
  claim if succeeds {
    every other: Int {
      result.after.of(other).exact_time() == result.before.of(other).exact_time()
    }
  }

  // Each change that's seen is counted once, and nothing is counted across a silence.
  claim if succeeds {
    every from: Int {
      every to: Int {
        is_counted = is_move and from == previous and to == state
        result.after.move_count(from, to) == result.before.move_count(from, to) + Int(is_counted)
      }
    }
  }

  before = timeline.summary(at)
  timeline.report(state, at)
  Effect { before, after: timeline.summary(at) }
}

// A silence hides the end of one visit and the start of the next. So however soon the state changes
// after one, no average moves.
pub fn change_after_silence(
  edit timeline: Timeline<Int>,
  first: (Int, Moment),
  second: (Int, Moment),
  now: Moment,
) -> Effect {
  require timeline.expires_after is some(lifetime) and first.1 - timeline.latest_report > lifetime

  claim succeeds == (first.1 <= second.1 <= now and not (old timeline).is_retired_before(second.1))
  claim if succeeds {
    every state: Int {
      result.after.of(state).complete == result.before.of(state).complete
    }
  }

  before = timeline.summary(timeline.latest_report)
  timeline.report(first.0, first.1)
  timeline.report(second.0, second.1)
  Effect { before, after: timeline.summary(now) }
}

// An entity's first report starts one visit, which isn't complete, and makes no move.
pub fn first_summary(
  edit tracker: Tracker<Int, Int>,
  entity: Int,
  state: Int,
  at: Moment,
  now: Moment,
) -> Summary<Int> {
  require not tracker.timelines.has(entity)

  claim succeeds == (at <= now)
  claim if succeeds {
    result.span == Elapsed.from(now - at) and result.moves.is_empty()
  }

  claim if succeeds {
    every other: Int {
      result.of(other).visit_count() == Int(other == state) and result.of(other).complete.count == 0
    }
  }

  tracker.report(entity, state, at)
  tracker.summary(entity, now) else panic("the entity has just reported")
}

// From then on, a Tracker counts its visits and moves by the same rules as a Timeline.
pub fn effect_on_entity(
  edit tracker: Tracker<Int, Int>,
  entity: Int,
  state: Int,
  at: Moment,
) -> Effect {
  require tracker.timelines.has(entity)

  spec known = state_at(old tracker, entity, at)

  claim succeeds
    == (old tracker.timelines[entity].latest_report
      <= at
      <= ((old tracker).retired_at(entity) else at))
  claim if succeeds {
    every other: Int {
      is_new = other == state and known != state
      result.after.of(other).visit_count() == result.before.of(other).visit_count() + Int(is_new)
    }
  }

  claim if succeeds {
    every from: Int {
      every to: Int {
        is_counted = known == from and to == state and from != to
        result.after.move_count(from, to) == result.before.move_count(from, to) + Int(is_counted)
      }
    }
  }

  before = tracker.summary(entity, at) else panic("the entity has reported before")
  tracker.report(entity, state, at)
  spec reported = tracker.timelines[entity]
  prove reported.latest_state() == state and reported.latest_report == at

  after = tracker.summary(entity, at) else panic("the entity has just reported")

  prove every move: (Int, Int) {
    is_counted = known == move.0 and move.1 == state and move.0 != state
    (after.moves.get(move) else 0) == (before.moves.get(move) else 0) + Int(is_counted)
  }

  // Taking the reported state separately keeps the search short.
  prove after.of(state).visit_count() == before.of(state).visit_count() + Int(known != state)
  Effect { before, after }
}

// Follows a visit from the report that starts it, past the next one. It enters the average, with
// its exact length, if both were moves. Otherwise no average changes, however long you wait.
pub fn effect_of_visit(
  edit tracker: Tracker<Int, Int>,
  entity: Int,
  start: (Int, Moment),
  next: (Int, Moment),
  now: Moment,
) -> Effect {
  spec known = state_at(old tracker, entity, start.1)
  spec lifetime = old tracker.timelines.get(entity)?.expires_after
  spec length = next.1 - start.1
  spec is_seen_whole = known is not none and next.0 != start.0 and is_within(length, lifetime)
  spec earliest = old tracker.timelines.get(entity)?.latest_report else start.1
  spec latest = min(now, (old tracker).retired_at(entity) else now)

  claim succeeds == (earliest <= start.1 <= next.1 <= latest)
  claim if succeeds and known != start.0 {
    every state: Int {
      was = result.before.of(state).complete
      complete = result.after.of(state).complete
      if is_seen_whole and state == start.0 {
        complete.count == was.count + 1 and i128(complete.time) == i128(was.time) + length.micros()
      } else {
        complete == was
      }
    }
  }

  tracker.report(entity, start.0, start.1)
  spec started = tracker.timelines[entity]
  prove started.latest_state() == start.0 and started.latest_report == start.1
  prove known is none or started.expires_after == lifetime

  before = tracker.summary(entity, start.1) else panic("the entity has just reported")
  tracker.report(entity, next.0, next.1)
  spec ended = tracker.timelines[entity]
  prove ended.latest_state() == next.0 and ended.latest_report == next.1

  after = tracker.summary(entity, now) else panic("the entity has just reported")

  // The search is too long unless it takes these cases one at a time.
  prove if known != start.0 and not is_seen_whole {
    after.of(start.0).complete == before.of(start.0).complete
  }

  prove if known != start.0 and is_seen_whole {
    after.of(start.0).complete.count == before.of(start.0).complete.count + 1
  }

  prove if known != start.0 and is_seen_whole {
    i128(after.of(start.0).complete.time)
      == i128(before.of(start.0).complete.time) + length.micros()
  }

  Effect { before, after }
}

// An entity that's removed and reports again is just as it would be in a new tracker.
pub fn starts_afresh(
  edit tracker: Tracker<Int, Int>,
  entity: Int,
  state: Int,
  at: Moment,
  role_of: (fn(Int) -> Role)?,
) -> ProofOnly<Bool> {
  require tracker.timelines.has(entity)
  proved require identical(role_of, tracker.given_roles())

  claim succeeds and result

  var fresh =
    Tracker<Int, Int>.new(tracker.timelines[entity].expires_after, role_of, tracker.periods)
  fresh.report(entity, state, at)
  _ = tracker.remove(entity)
  tracker.report(entity, state, at)
  proof_only(identical(tracker.timelines.get(entity), fresh.timelines.get(entity)))
}

// A total that's refused can always be had for the moment that the refusal names.
pub fn earliest_total(tracker: Tracker<Int, Int>, at: Moment) -> Summary<Int> {
  claim succeeds

  tracker.total(at) catch refusal { tracker.total(refusal.latest_report) }
}

// Every period that's listed can be had. In it, an entity's time in all states plus unknown time is
// exactly the part of its observed span that lies between the listed start and end.
pub fn listed_period(
  tracker: Tracker<Int, Int>,
  entity: Int,
  index: Size,
  at: Moment,
) -> (Period, Summary<Int>) {
  require tracker.timelines.has(entity)

  claim succeeds == (at >= tracker.timelines[entity].latest_report)
  claim if succeeds {
    (period, summary) = result
    first_report = tracker.timelines[entity].first_report
    from = max(first_report, period.start else first_report)
    span_end = min(at, tracker.retired_at(entity) else at)
    to = min(span_end, period.end else span_end)
    summary.states.values().sum(totals => totals.exact_time()) + i128(summary.unknown)
      == max(to - from, 0s).micros()
  }

  period = tracker.timelines[entity].periods_on_offer(at)[index]
  summary = tracker.period_summary(entity, period.first_moment(), at)
    else panic("the entity has reported before")
  spec first = tracker.timelines[entity].first_report
  spec last = tracker.timelines[entity].span_end(at)
  prove summary.span
    == Elapsed.from(max(min(last, period.end else last) - max(first, period.start else first), 0s))
  (period, summary)
}

// Once an entity has reported later than a period's end, its figures for that period are the same
// after another report, whenever you ask. It's still settled, so that goes for any number of
// reports.
pub fn effect_on_settled_period(
  edit timeline: Timeline<Int>,
  during: Moment,
  asked: Moment,
  report: (Int, Moment),
  asked_again: Moment,
  roles: RoleLists,
) -> Effect {
  spec is_settled = (old timeline).is_settled(during, asked)

  claim if succeeds and is_settled { timeline.is_settled(during, asked_again) }
  claim if succeeds and is_settled {
    every move: (Int, Int) { result.after.figures(move) == result.before.figures(move) }
  }

  claim if succeeds and is_settled and (old timeline).has_roles(state => role_in(state, roles)) {
    failures_of(result.before, roles) is some(count) and failures_of(result.after, roles) == count
  }

  before = timeline.period_summary(during, asked)
  timeline.report(report.0, report.1)
  Effect { before, after: timeline.period_summary(during, asked_again) }
}

// Retiring keeps the history as it stood at that moment. However much later you ask, no time of any
// kind has been added, no visit is ongoing and no average has changed.
pub fn effect_of_retirement(
  edit timeline: Timeline<Int>,
  at: Moment,
  now: Moment,
  roles: RoleLists,
) -> Effect {
  require at <= now

  claim succeeds == (at >= old timeline.latest_report)
  claim if succeeds {
    result.after.span == Elapsed.from(at - timeline.first_report)
      and every state: Int { result.after.of(state).ongoing.count == 0 }
  }

  claim if succeeds and old timeline.retired_at is none {
    result.after.unknown == result.before.unknown
      and identical(result.after.moves, result.before.moves)
      and every state: Int {
        was = result.before.of(state)
        totals = result.after.of(state)
        totals.exact_time() == was.exact_time()
          and totals.visit_count() == was.visit_count()
          and totals.longest_stay() == was.longest_stay()
          and totals.complete == was.complete
      }
  }

  claim if succeeds and (old timeline).has_roles(state => role_in(state, roles)) {
    failures_of(result.before, roles) is some(count) and failures_of(result.after, roles) == count
  }

  before = timeline.summary(at)
  timeline.retire(at)
  Effect { before, after: timeline.summary(now) }
}

// Nor does a retirement, or its correction, change a period that's settled.
pub fn retirement_after_settled_period(
  edit timeline: Timeline<Int>,
  during: Moment,
  at: Moment,
  now: Moment,
  roles: RoleLists,
) -> Effect {
  spec is_settled = (old timeline).is_settled(during, now)

  claim if is_settled { timeline.is_settled(during, now) }
  claim if succeeds and is_settled {
    every move: (Int, Int) { result.after.figures(move) == result.before.figures(move) }
  }

  claim if succeeds and (old timeline).has_roles(state => role_in(state, roles)) {
    failures_of(result.before, roles) is some(count) and failures_of(result.after, roles) == count
  }

  before = timeline.period_summary(during, now)
  timeline.retire(at)
  Effect { before, after: timeline.period_summary(during, now) }
}

// A function that takes another is only proved for those that it's given, so this gives it any
// choice of roles that two lists can make.
pub fn judge(summary: Summary<Int>, roles: RoleLists) -> Reliability {
  claim result.healthy + result.excused + result.down + result.unknown == summary.span

  Reliability(summary, state => role_in(state, roles))
}

// Any choice of roles that two lists can make.
pub data RoleLists { healthy: List<Int>, excused: List<Int> }

fn role_in(state: Int, roles: RoleLists) -> Role {
  if roles.healthy.has(state) {
    :healthy
  } else if roles.excused.has(state) {
    :excused
  } else {
    :down
  }
}

// Follows a whole history with one choice of roles, and judges it with another. A count is given
// exactly if they agree on the states that were reported, and then it's right for the second. It
// depends on neither the times nor the lifetime, so a silence never changes it.
pub fn failures_of_history(
  states: [Int],
  times: [Moment],
  lifetime: Lifetime?,
  now: Moment,
  counted: RoleLists,
  judged: RoleLists,
) -> Int? {
  require states.size == times.size > 0

  spec agree = every state in states { role_in(state, counted) == role_in(state, judged) }

  claim if times.is_sorted() and times[times.size - 1] <= now { succeeds }
  claim if succeeds { (result is not none) == agree }
  claim if succeeds and result is some(count) {
    count == failures_in(states, state => role_in(state, judged))
  }

  var timeline = Timeline.new(states[0], times[0], lifetime, role_in(_, counted))
  for index in 1..states.size {
    invariant timeline.latest_report == times[index - 1]
    invariant timeline.has_followed(states[..index], state => role_in(state, counted))

    timeline.report(states[index], times[index])
  }

  proof only_reported_roles_matter(states, counted, judged)
  failures_of(timeline.summary(now), judged)
}

pub data PoolFailures { a: Int?, b: Int?, pool: Int? }

// Whatever roles two summaries were counted with, their pool has a count exactly if both do, and
// it's the sum of theirs.
pub fn failures_of_pool(a: Summary<Int>, b: Summary<Int>, judged: RoleLists) -> PoolFailures {
  claim if result.a is some(first) and result.b is some(second) {
    result.pool is some(count) and count == first + second
  } else {
    result.pool is none
  }

  var pool = a
  pool.add(b)
  PoolFailures {
    a: failures_of(a, judged),
    b: failures_of(b, judged),
    pool: failures_of(pool, judged),
  }
}

fn failures_of(summary: Summary<Int>, roles: RoleLists) -> Int? {
  Reliability(summary, state => role_in(state, roles)).failures
}

// Take out the excused reports, and there's one failure for each healthy one that's followed by one
// that's down. So however many excused visits are put in, and wherever, the count is the same.
pub proof fn each_change_is_one_failure(states: [Int], roles: RoleLists) {
  spec kept = states.filter(state => role_in(state, roles) != :excused)

  claim failures_in(states, state => role_in(state, roles)) == changes_to_down(kept, roles)
  claim last_unexcused_role(states, state => role_in(state, roles))
    == kept.last().map(state => role_in(state, roles))

  if states.size > 0 { each_change_is_one_failure(states[..states.size - 1], roles) }
}

// How often a healthy state is followed at once by one that's down.
spec fn changes_to_down(states: [Int], roles: RoleLists) -> Int {
  if states.size < 2 { return 0 }
  is_change = role_in(states[states.size - 2], roles) == :healthy
    and role_in(states[states.size - 1], roles) == :down
  changes_to_down(states[..states.size - 1], roles) + Int(is_change)
}

proof fn only_reported_roles_matter(states: [Int], a: RoleLists, b: RoleLists) {
  spec agree = every state in states { role_in(state, a) == role_in(state, b) }

  claim if agree {
    failures_in(states, state => role_in(state, a))
        == failures_in(states, state => role_in(state, b))
      and last_unexcused_role(states, state => role_in(state, a))
        == last_unexcused_role(states, state => role_in(state, b))
  }

  if states.size > 0 { only_reported_roles_matter(states[..states.size - 1], a, b) }
}

// Two summaries that only differ in their excused and unknown time have the same availability.
pub proof fn excused_and_unknown_time_are_ignored(
  a: Summary<Int>,
  b: Summary<Int>,
  roles: RoleLists,
) {
  require every state: Int {
    role_in(state, roles) == :excused or a.of(state).exact_time() == b.of(state).exact_time()
  }

  claim identical(judge(a, roles).availability(), judge(b, roles).availability())

  same_time_with_role(a, b, roles, :healthy)
  same_time_with_role(a, b, roles, :down)
}

// The summaries may list their states in different orders. So this makes a table with a row for
// each of one's and a column for each of the other's, and adds it up both ways.
proof fn same_time_with_role(a: Summary<Int>, b: Summary<Int>, roles: RoleLists, role: Role) {
  require every state: Int {
    role_in(state, roles) != role or a.of(state).exact_time() == b.of(state).exact_time()
  }

  claim time_with_role(a.states.entry_list(), state => role_in(state, roles), role)
    == time_with_role(b.states.entry_list(), state => role_in(state, roles), role)

  sum_by_rows_or_columns(
    a.states.entry_list(),
    b.states.entry_list(),
    (row, column) => if row.key == column.key and role_in(row.key, roles) == role {
      row.value.exact_time()
    } else {
      0
    },
    row => if role_in(row.key, roles) == role { row.value.exact_time() } else { 0 },
    column => if role_in(column.key, roles) == role { column.value.exact_time() } else { 0 },
  )
}

spec fn is_within(age: Duration, lifetime: Lifetime?) -> Bool {
  lifetime is none or lifetime is some(limit) and age <= limit
}

// An entity's state, or none if it has never reported or its latest report has expired.
spec fn state_at(tracker: Tracker<Int, Int>, entity: Int, at: Moment) -> Int? {
  timeline = try tracker.timelines.get(entity)
  is_in_time = is_within(at - timeline.latest_report, timeline.expires_after)
  if is_in_time { timeline.latest_state() } else { none }
}
