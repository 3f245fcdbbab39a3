// Compares the package with a slow model. That keeps every report, writes out what was known in
// each minute, and reads the visits off the runs of equal states.

import timeinstate {
  Elapsed, Lifetime, NeverReported, OutOfOrder, Reliability, Retired, Role, Summary, Timeline,
  Tracker, Visits,
}
import ./helpers { Roles, State, minute, minutes, role_in }

// With three, a removal can come from the middle.
type Entity = press | lathe | drill

data Report { entity: Entity, state: State, at: Int }

// A state of none is unknown.
data Stretch { state: State?, length: Int }

// Each report takes no time, and is followed by the minutes until the next.
fn runs_of(reports: [Report], lifetime: Int?, now: Int) -> List<Stretch> {
  var tape = List<Stretch>()
  for index, report in reports {
    tape.push(Stretch { state: report.state, length: 0 })
    for age in 0..(reports.get(index + 1)?.at else now) - report.at {
      has_expired = lifetime is some(limit) and age >= limit
      tape.push(Stretch { state: if has_expired { none } else { report.state }, length: 1 })
    }
  }

  tape
    .chunks_by(stretch => stretch.state)
    .map(run => Stretch { state: run[0].state, length: run.sum(stretch => stretch.length) })
}

// A run, with what's known of its neighbors, and the states of all its entity's earlier runs.
data Run {
  state: State?,
  length: Int,
  before: State?,
  after: State?,
  is_ongoing: Bool,
  earlier: List<State>,
}

fn model_of(reports: [Report], lifetime: Int?, now: Int, retired_at: Int? = none) -> List<Run> {
  runs = runs_of(reports, lifetime, min(now, retired_at else now))
  is_retired = retired_at is some(end) and end <= now
  List.filled_by(runs.size, index => Run {
    state: runs[index].state,
    length: runs[index].length,
    before: runs.get(index - 1)?.state,
    after: runs.get(index + 1)?.state,
    is_ongoing: index == runs.size - 1 and not is_retired,
    earlier: runs[..index].filter_map(run => run.state),
  })
}

fn Run.is_complete(self) -> Bool { @before is not none and @after is not none }
fn time_of(runs: [Run]) -> Elapsed { minutes(runs.sum(run => run.length)) }

fn role(state: State?, roles: Roles) -> Role? { role_in(try state, roles) }

fn visits_of(runs: [Run]) -> Visits {
  longest = runs.map(run => run.length).max() else 0
  Visits { count: runs.size, time: time_of(runs), longest: minutes(longest) }
}

fn expect_same(summary: Summary<State>, runs: [Run], roles: Roles) {
  expect summary.span == time_of(runs)
  expect summary.unknown == time_of(runs.filter(run => run.state is none))
  expect summary.states.keys() == Set.of(runs.filter_map(run => run.state)).keys()
  for state in State.all {
    visits = runs.filter(run => run.state == state)
    complete = visits.filter(run => run.is_complete())
    totals = summary.of(state)
    expect summary.states.has(state) == (visits.size > 0)
    expect totals.complete == visits_of(complete)
    expect totals.ongoing == visits_of(visits.filter(run => run.is_ongoing))
    expect totals.partial
      == visits_of(visits.filter(run => not (run.is_ongoing or run.is_complete())))
    expect totals.time() == time_of(visits) and totals.visit_count() == visits.size
    expect totals.longest_stay() == visits_of(visits).longest
    expect totals.mean_visit()
      == if complete.is_empty() { none } else { some(time_of(complete) / complete.size) }

    for to in State.all {
      expect summary.move_count(state, to) == visits.count(run => run.after == to)
    }

    next_states = summary.next_states(state)
    exits = visits.filter_map(run => run.after)

    // A Set keeps the order that it met its items in, and the sort is stable.
    expect next_states.map(next => next.state)
      == Set.of(exits).keys().sorted_by(to => -exits.count(exit => exit == to))
    for next in next_states {
      expect next.count == exits.count(to => to == next.state)
      expect next.share == F64(next.count) / F64(exits.size)
    }
  }

  expect_same_reliability(Reliability(summary, state => role_in(state, roles)), runs, roles)
}

fn expect_same_reliability(
  reliability: Reliability,
  runs: [Run],
  roles: Roles,
  is_counted: Bool = true,
) {
  healthy = runs.filter(run => role(run.state, roles) == :healthy)
  down = runs.filter(run => role(run.state, roles) == :down)
  failures = down.count(run => {
    role(run.earlier.filter(state => role(state, roles) != :excused).last(), roles) == :healthy
  })

  expect reliability == Reliability {
    healthy: time_of(healthy),
    excused: time_of(runs.filter(run => role(run.state, roles) == :excused)),
    down: time_of(down),
    unknown: time_of(runs.filter(run => run.state is none)),
    failures: if is_counted { failures } else { none },
    down_after_excused: down.count(run => role(run.before, roles) == :excused),
    found_down: down.count(run => run.before is none),
  }

  up = healthy.sum(run => run.length)
  counted = up + down.sum(run => run.length)
  expect reliability.availability()
    == if counted == 0 { none } else { some(F64(up) / F64(counted)) }
  expect reliability.mean_time_between_failures()
    == if failures == 0 or not is_counted { none } else { some(time_of(healthy) / failures) }
}

// The numbers are small, so that ties and reports right at an expiry are common.
type Delay = Int where -1 <= it <= 5
type Wait = Int where 0 <= it <= 5
type Limit = Int where 1 <= it <= 4
data Step { entity: Entity, state: State, delay: Delay, wait: Wait }

// The entity is removed after the step with this index. Keeping these apart from the steps leaves
// room for long histories.
type StepIndex = Int where 0 <= it <= 15
data Removal { entity: Entity, after_step: StepIndex }

// The same for a retirement, which is dated some way behind the clock or ahead of it.
type Notice = Int where -5 <= it <= 10
data Retirement { entity: Entity, after_step: StepIndex, notice: Notice }

fn expect_same_tracker(
  tracker: Tracker<Entity, State>,
  kept: [Report],
  retired: Map<Entity, Int>,
  lifetime: Int?,
  now: Int,
  roles: Roles,
) {
  for entity in Entity.all {
    expect tracker.retired_at(entity) == retired.get(entity).map(at => minute(at))
    own = kept.filter(report => report.entity == entity)
    if refusal_of(own, now) is some(refusal) {
      expect tracker.summary(entity, minute(now)) fails refusal
      continue
    }

    runs = model_of(own, lifetime, now, retired.get(entity))
    summary = tracker.summary(entity, minute(now))
    expect (summary is none) == runs.is_empty()
    if summary is some(found) { expect_same(found, runs, roles) }
  }

  expect Set.of(tracker.timelines.keys()) == Set.of(kept.map(report => report.entity))
  expect tracker.latest_report() == latest_of(kept).map(at => minute(at))
  if refusal_of(kept, now) is some(refusal) {
    expect tracker.total(minute(now)) fails refusal
  } else {
    // A total meets the entities in the order that the tracker lists them.
    runs = tracker.timelines.keys().flat_map(entity => {
      model_of(kept.filter(report => report.entity == entity), lifetime, now, retired.get(entity))
    })

    expect_same(tracker.total(minute(now)), runs, roles)
  }
}

fn latest_of(reports: [Report]) -> Int? { reports.map(report => report.at).max() }

fn refusal_of(reports: [Report], at: Int) -> OutOfOrder? {
  latest = try latest_of(reports)
  if at < latest { OutOfOrder { at: minute(at), latest_report: minute(latest) } } else { none }
}

test "every summary agrees with the model" (
  steps: List<Step>,
  removals: List<Removal>,
  retirements: List<Retirement>,
  lifetime: Limit?,
  roles: Roles,
) {
  var tracker =
    Tracker<Entity, State>.new(lifetime.map(limit => Lifetime(limit * 1m)), role_in(_, roles))
  var kept = List<Report>(), retired = Map<Entity, Int>(), clock = 0
  for index, step in steps {
    clock += step.delay
    if refusal_of(kept.filter(report => report.entity == step.entity), clock) is some(refusal) {
      expect tracker.report(step.entity, step.state, minute(clock)) fails OutOfOrder(refusal)
    } else if retired.get(step.entity) is some(end) and clock > end {
      too_late = Retired { at: minute(clock), retired_at: minute(end) }
      expect tracker.report(step.entity, step.state, minute(clock)) fails Retired(too_late)
    } else {
      tracker.report(step.entity, step.state, minute(clock))
      kept.push(Report { entity: step.entity, state: step.state, at: clock })
    }

    for retirement in retirements.filter(retirement => retirement.after_step == index) {
      entity = retirement.entity
      at = clock + retirement.notice
      own = kept.filter(report => report.entity == entity)
      if own.is_empty() {
        expect tracker.retire(entity, minute(at)) fails NeverReported {}
      } else if refusal_of(own, at) is some(refusal) {
        expect tracker.retire(entity, minute(at)) fails OutOfOrder(refusal)
      } else {
        tracker.retire(entity, minute(at))
        retired[entity] = at
      }
    }

    // The clock may have gone back, so a summary for it is sometimes too early.
    now = (latest_of(kept) else clock) + step.wait
    for at in [clock, now] {
      expect_same_tracker(tracker, kept, retired, lifetime, at, roles)
    }

    for removal in removals.filter(removal => removal.after_step == index) {
      own = kept.filter(report => report.entity == removal.entity)
      runs = model_of(own, lifetime, now, retired.swap_remove(removal.entity))
      removed = tracker.remove(removal.entity)
      expect (removed is none) == runs.is_empty()
      if removed is some(timeline) { expect_same(timeline.summary(minute(now)), runs, roles) }

      kept.retain(report => report.entity != removal.entity)
      expect_same_tracker(tracker, kept, retired, lifetime, now, roles)
    }
  }
}

// An entity's reports, and the roles that it was given. Those are the ones that it's judged with,
// but for a few changes, since roles that were drawn afresh would seldom agree.
data Member { first: State, later: List<State>, has_roles: Bool, changes: List<(State, Role)> }

fn Member.roles(self, judged_with: Roles) -> Roles {
  var roles = judged_with
  for (state, changed) in @changes { roles[Int(state)] = changed }
  roles
}

test "a pool has the right count of failures, or none if its roles differ" (
  members: [Member; 3],
  roles: Roles,
) {
  var pool = Summary<State>.new(), runs = List<Run>(), is_counted = true
  for member in members {
    own_roles = member.roles(roles)
    var timeline = if member.has_roles {
      Timeline.new(member.first, minute(0), none, role_in(_, own_roles))
    } else {
      Timeline.new(member.first, minute(0), none)
    }

    for index, state in member.later { timeline.report(state, minute(index + 1)) }
    states = [member.first] + member.later
    pool.add(timeline.summary(minute(states.size)))

    reports = List.filled_by(states.size, at => Report { entity: :press, state: states[at], at })
    runs.append(model_of(reports, none, states.size))
    is_counted = is_counted
      and member.has_roles
      and states.all(state => role(state, own_roles) == role(state, roles))
    expect_same_reliability(Reliability(pool, x => role_in(x, roles)), runs, roles, is_counted)
  }
}
