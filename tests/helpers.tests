import timeinstate { Elapsed, Lifetime, Role, Timeline, Visits }

pub type Machine = running | idle | broken | service

pub table role_of(state: Machine) -> Role {
  :running or :idle => :healthy
  :service          => :excused
  :broken           => :down
}

pub fn minute(n: Int) -> Moment { Moment.epoch() + n * 1m }
pub fn minutes(n: Int) -> Elapsed { Elapsed.from(n * 1m) }

pub fn one_visit(length: Int) -> Visits {
  Visits { count: 1, time: minutes(length), longest: minutes(length) }
}

// Each report is a minute and a state.
pub fn timeline_of(
  reports: [(Int, Machine)],
  expires_after: Lifetime? = none,
) -> Timeline<Machine> {
  var timeline = Timeline.new(reports[0].1, minute(reports[0].0), expires_after, role_of)
  for (at, state) in reports[1..] { timeline.report(state, minute(at)) }
  timeline
}
