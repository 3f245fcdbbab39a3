// What the tests share. A history that's written out uses `Machine`, and one that's generated uses
// `State`.

import timeinstate { Elapsed, Lifetime, Periods, Reliability, Role, Summary, Timeline, Visits }

// There are two states for each role.
pub type Machine = running | idle | service | off | broken | jammed

pub table role_of(state: Machine) -> Role {
  :running or :idle  => :healthy
  :service or :off   => :excused
  :broken or :jammed => :down
}

pub fn judged(summary: Summary<Machine>) -> Reliability { Reliability(summary, role_of) }

pub fn minute(n: Int) -> Moment { Moment.epoch() + n * 1m }
pub fn minutes(n: Int) -> Elapsed { Elapsed.from(n * 1m) }
pub fn hours(keep: Int = 4) -> Periods { Periods.repeating(1h, start: minute(0), keep) }

pub fn one_visit(length: Int) -> Visits {
  Visits { count: 1, time: minutes(length), longest: minutes(length) }
}

// Each report is a minute and a state. The timeline is retired after it has taken them all.
pub fn timeline_of(
  reports: [(Int, Machine)],
  expires_after: Lifetime? = none,
  periods: Periods? = none,
  retired_at: Int? = none,
) -> Timeline<Machine> {
  var timeline = Timeline.new(reports[0].1, minute(reports[0].0), expires_after, role_of, periods)
  for (at, state) in reports[1..] { timeline.report(state, minute(at)) }
  if retired_at is some(at) { timeline.retire(minute(at)) }
  timeline
}

// These have no roles of their own, so that a test can generate them. There are only four, so that
// repeats and ties are common.
pub type State = a | b | c | d

// A role for each `State`. Several may be down, or none.
pub type Roles = [Role; 4]

pub fn role_in(state: State, roles: Roles) -> Role { roles[Int(state)] }
