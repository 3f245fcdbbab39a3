// Compares each period's figures with a slow model. That keeps every report, writes out what was
// known in each minute, and picks out the minutes and the reports that lie in the period.

import timeinstate {
  Lifetime, NotOnOffer, OutOfOrder, Periods, Reliability, Retired, Role, Summary, Tracker, Visits,
}
import ./helpers { Roles, State, minute, minutes, role_in }

// The numbers are small, so that reports and expiries often fall on a boundary.
type Small = Int where 1 <= it <= 5
type Delay = Int where 0 <= it <= 7
type Entity = press | lathe

// A first boundary and a length, or a first boundary and the gaps to the others.
type Calendar = repeating(Delay, Small) | listed(Delay, List<Small>)

// Each entity has its own clock, so one is often ahead.
data Step { entity: Entity, state: State, delay: Delay, wait: Delay }
data Setup { calendar: Calendar, lifetime: Small?, roles: Roles }
data Report { entity: Entity, state: State, at: Int }

fn boundaries_of(first: Int, gaps: [Small]) -> List<Int> {
  List.filled_by(gaps.size + 1, count => first + gaps[..count].sum(gap => Int(gap)))
}

fn Calendar.periods(self, keep: Int) -> Periods {
  match self {
    :repeating(first, length) => Periods.repeating(length * 1m, minute(first), keep)
    :listed(first, gaps) => Periods.between(boundaries_of(first, gaps).map(minute), keep)
  }
}

fn Calendar.is_boundary(self, at: Int) -> Bool {
  match self {
    :repeating(first, length) => (at - first) % length == 0
    :listed(first, gaps) => boundaries_of(first, gaps).has(at)
  }
}

// The first and the last minute of each period, from well before the first report until `now`.
fn Calendar.ranges(self, now: Int) -> List<(Int, Int)> {
  var ranges: List<(Int, Int)> = [(-30, -30)]
  for at in -29..=now {
    if @is_boundary(at) { ranges.push((at, at)) } else { ranges[ranges.size - 1].1 = at }
  }

  ranges
}

fn Setup.tracker(self, periods: Periods?) -> Tracker<Entity, State> {
  Tracker.new(@lifetime.map(limit => Lifetime(limit * 1m)), role_in(_, @roles), periods)
}

fn reports_of(steps: [Step]) -> List<Report> {
  var clocks = [0, 0]
  steps.map(step => {
    clocks[Int(step.entity)] += step.delay
    Report { entity: step.entity, state: step.state, at: clocks[Int(step.entity)] }
  })
}

// A report, which takes no time, or a minute. A state of none is unknown.
data Cell { state: State?, at: Int, is_minute: Bool }

// A visit or a silence, with each of its minutes, and the states of its entity's earlier runs.
data Run {
  state: State?,
  start: Int,
  minutes: List<Int>,
  before: State?,
  is_complete: Bool,
  earlier: List<State>,
}

fn runs_of(reports: [Report], lifetime: Int?, now: Int) -> List<Run> {
  var tape = List<Cell>()
  for index, report in reports {
    tape.push(Cell { state: report.state, at: report.at, is_minute: false })
    for at in report.at..(reports.get(index + 1)?.at else now) {
      has_expired = lifetime is some(limit) and at - report.at >= limit
      tape.push(Cell { state: if has_expired { none } else { report.state }, at, is_minute: true })
    }
  }

  runs = tape.chunks_by(cell => cell.state)
  states = runs.map(run => run[0].state)
  List.filled_by(runs.size, index => {
    before = if index > 0 { states[index - 1] } else { none }
    after = if index + 1 < runs.size { states[index + 1] } else { none }
    Run {
      state: states[index],
      start: runs[index][0].at,
      minutes: runs[index].filter(cell => cell.is_minute).map(cell => cell.at),
      before,
      is_complete: before is not none and after is not none,
      earlier: states[..index].filter_map(state => state),
    }
  })
}

fn time_in(runs: [Run], first: Int, last: Int) -> Int {
  runs.sum(run => run.minutes.count(at => first <= at <= last))
}

fn expect_same(summary: Summary<State>, runs: [Run], first: Int, last: Int) {
  expect summary.span == minutes(time_in(runs, first, last))
  expect summary.unknown == minutes(time_in(runs.filter(run => run.state is none), first, last))
  for state in State.all {
    visits = runs.filter(run => run.state == state)
    begun = visits.filter(run => first <= run.start <= last)
    stays = visits
      .filter(run => run.minutes.any(at => first <= at <= last))
      .map(run => run.minutes.count(at => at <= last))
    lengths = visits
      .filter(run => run.is_complete and first <= (run.minutes.last() else run.start) <= last)
      .map(run => run.minutes.size)

    totals = summary.of(state)
    expect summary.states.has(state) == (begun.size + stays.size > 0)
    expect totals.time() == minutes(time_in(visits, first, last))
    expect totals.visit_count() == begun.size
    expect totals.longest_stay() == minutes(stays.max() else 0)
    expect totals.complete == Visits {
      count: lengths.size,
      time: minutes(lengths.sum()),
      longest: minutes(lengths.max() else 0),
    }

    for from in State.all {
      count = begun.count(run => run.before == from)
      expect summary.move_count(from, state) == count
      expect (summary.next_states(from).first_where(next => next.state == state)?.count else 0)
        == count
    }
  }
}

// The states whose roles a period's count depends on. Those are its own, and for each visit that
// began in it and is down, the ones before that visit, back to the last that wasn't excused.
fn deciding_states(runs: [Run], first: Int, last: Int, counted: Roles) -> List<State> {
  var states = List<State>()
  for run in runs {
    state = run.state else continue
    began_here = first <= run.start <= last
    if began_here or run.minutes.any(at => first <= at <= last) { states.push(state) }
    if began_here and role_in(state, counted) == :down {
      from = run.earlier.find_last_where(earlier => role_in(earlier, counted) != :excused) else 0
      states.extend(run.earlier[from..])
    }
  }

  states
}

fn expect_same_counts(
  summary: Summary<State>,
  runs: [Run],
  first: Int,
  last: Int,
  counted: Roles,
  judged: Roles,
) {
  down = runs.filter(run => {
    first <= run.start <= last and run.state is some(state) and role_in(state, judged) == :down
  })

  failures = down.count(run => {
    run.earlier.map(state => role_in(state, judged)).last_where(role => role != :excused)
      == :healthy
  })

  is_counted = deciding_states(runs, first, last, counted)
    .all(state => role_in(state, counted) == role_in(state, judged))

  reliability = Reliability(summary, state => role_in(state, judged))
  expect reliability.failures == if is_counted { some(failures) } else { none }
  expect reliability.found_down == down.count(run => run.before is none)
  expect reliability.down_after_excused
    == down.count(run => run.before is some(state) and role_in(state, judged) == :excused)
}

// All that the model keeps: the reports that were taken, and each retirement's moment.
data History { setup: Setup, reports: List<Report> = [], retired: Map<Entity, Int> = Map() }

fn History.runs(self, entity: Entity, now: Int) -> List<Run> {
  own = @reports.filter(report => report.entity == entity)
  runs_of(own, @setup.lifetime, min(now, @retired.get(entity) else now))
}

// Checks each period that's on offer, for one entity and in total, and that no older one is.
fn expect_same_periods(
  tracker: Tracker<Entity, State>,
  history: History,
  entity: Entity,
  now: Int,
  keep: Int,
  other_roles: Roles,
) {
  counted = history.setup.roles
  is_behind = history.reports.any(report => report.at > now)
  runs = Entity.all.map(member => history.runs(member, now))
  own_runs = runs[Int(entity)]
  ranges = history.setup.calendar.ranges(now)
  on_offer = ranges.last_items(keep)

  var pool = Summary<State>.new()
  for (first, last) in on_offer {
    own = tracker.period_summary(entity, minute(first), minute(now))
      else panic("the entity has reported")
    pool.add(own)
    if history.retired.get(entity) is some(end) and end <= first and own.states.is_empty() {
      expect own == Summary<State>.new()
    }

    var answers: List<(Summary<State>, List<Run>)> = [(own, own_runs)]
    if is_behind {
      expect tracker.period_total(minute(last), minute(now)) fails OutOfOrder { .. }
    } else {
      answers.push((tracker.period_total(minute(last), minute(now)), runs[0] + runs[1]))
    }

    for (summary, covered) in answers {
      expect_same(summary, covered, first, last)
      for judged in [counted, other_roles] {
        expect_same_counts(summary, covered, first, last, counted, judged)
      }
    }
  }

  if on_offer[0].0 <= own_runs[0].start { expect pool == tracker.summary(entity, minute(now)) }
  if ranges.get(ranges.size - keep - 1) is some((_, last)) {
    expect tracker.period_summary(entity, minute(last), minute(now)) fails NotOnOffer { .. }
  }
}

// A report, and then perhaps its entity's retirement, some time after it. If the report is refused,
// that corrects an earlier retirement.
data RetiringStep { step: Step, notice: Delay? }

// The periods are judged with the setup's roles, and again with one state's role changed.
fn expect_model_holds(setup: Setup, keep: Int, steps: [RetiringStep], change: (State, Role)) {
  var other_roles = setup.roles
  other_roles[Int(change.0)] = change.1

  var tracker = setup.tracker(setup.calendar.periods(keep)), history = History { setup }
  for index, report in reports_of(steps.map(retiring => retiring.step)) {
    entity = report.entity
    if history.retired.get(entity) is some(end) and report.at > end {
      expect tracker.report(entity, report.state, minute(report.at)) fails Retired { .. }
    } else {
      tracker.report(entity, report.state, minute(report.at))
      history.reports.push(report)
    }

    if steps[index].notice is some(notice) {
      tracker.retire(entity, minute(report.at + notice))
      history.retired[entity] = report.at + notice
    }

    now = report.at + steps[index].step.wait
    expect_same_periods(tracker, history, entity, now, keep, other_roles)
  }
}

// These histories are drawn apart, since a long one would otherwise seldom have no retirement.
test "every period agrees with the model" (
  setup: Setup,
  keep: Small,
  steps: List<Step>,
  change: (State, Role),
) {
  expect_model_holds(setup, keep, steps.map(step => RetiringStep { step, notice: none }), change)
}

test "with retirements, every period agrees with the model" (
  setup: Setup,
  keep: Small,
  steps: List<RetiringStep>,
  change: (State, Role),
) {
  expect_model_holds(setup, keep, steps, change)
}

test "all of an entity's periods pool to the summary that it would have with no periods" (
  setup: Setup,
  steps: List<Step>,
) {
  var tracker = setup.tracker(setup.calendar.periods(keep: Int.max_value()))
  var plain = setup.tracker(none)
  for index, report in reports_of(steps) {
    tracker.report(report.entity, report.state, minute(report.at))
    plain.report(report.entity, report.state, minute(report.at))

    now = report.at + steps[index].wait
    var pool = Summary<State>.new()
    for (first, _) in setup.calendar.ranges(now) {
      pool.add(try tracker.period_summary(report.entity, minute(first), minute(now)))
    }

    expect pool == plain.summary(report.entity, minute(now))
    expect pool == tracker.summary(report.entity, minute(now))
  }
}

test "a period never changes once its entity has reported later than its end" (
  setup: Setup,
  keep: Small,
  steps: List<Step>,
) {
  var tracker = setup.tracker(setup.calendar.periods(keep))
  var settled = Map<(Entity, Moment), Summary<State>>()
  for index, report in reports_of(steps) {
    tracker.report(report.entity, report.state, minute(report.at))
    timeline = tracker.timelines[report.entity]
    for now in [report.at + steps[index].wait, report.at].map(minute) {
      for period in timeline.periods_on_offer(now) {
        if period.end is some(end) and end < timeline.latest_report {
          summary = timeline.period_summary(period.first_moment(), now)
          first_answer = copy settled.get_or_insert((report.entity, end), summary)
          expect summary == first_answer
        }
      }
    }
  }
}

test "retiring changes no settled period, no earlier answer and no other entity" (
  setup: Setup,
  keep: Small,
  steps: List<Step>,
  notice: Delay,
  wait: Delay,
) {
  var before = setup.tracker(setup.calendar.periods(keep))
  for report in reports_of(steps) {
    before.report(report.entity, report.state, minute(report.at))
  }

  for sold in before.timelines.keys() {
    retired_at = before.timelines[sold].latest_report + notice * 1m
    var after = copy before
    after.retire(sold, retired_at)

    for entity, timeline in before.timelines {
      now = timeline.latest_report + wait * 1m
      is_untouched = entity != sold or now < retired_at
      if is_untouched { expect after.summary(entity, now) == timeline.summary(now) }

      for period in timeline.periods_on_offer(now) {
        if is_untouched or (period.end is some(end) and end < timeline.latest_report) {
          during = period.first_moment()
          expect after.period_summary(entity, during, now) == timeline.period_summary(during, now)
        }
      }
    }
  }
}
