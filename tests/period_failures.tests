// When a period has a count of failures under other roles, and that the count is then right.

import timeinstate { Periods, Reliability, Role, Summary, Timeline, Tracker }
import ./helpers { Machine, Roles, State, hours, minute, role_in, role_of, timeline_of }

// The count if one state is given another role.
fn failures_if(summary: Summary<Machine>, changed: Machine, role: Role) -> Int? {
  Reliability(summary, state => if state == changed { role } else { role_of(state) }).failures
}

test "a failure depends on the states that led up to it, even in periods that aren't kept" {
  press = timeline_of(
    [(0, :running), (30, :service), (70, :off), (130, :broken)],
    periods: hours(keep: each(1, 4)),
  )

  period = press.period_summary(minute(120), minute(150))
  expect Reliability(period, role_of).failures == 1
  expect failures_if(period, :jammed, :healthy) == 1
  expect failures_if(period, :service, :down) is none
  expect failures_if(period, :running, :excused) is none
}

test "a count doesn't depend on the states before those" {
  press =
    timeline_of([(0, :service), (10, :jammed), (20, :running), (60, :broken)], periods: hours())
  period = press.period_summary(minute(60), minute(90))
  expect failures_if(period, :service, :down) == 1 and failures_if(period, :jammed, :healthy) == 1
  expect failures_if(period, :running, :down) is none
}

test "a period keeps its count under roles that take away the overall one" {
  var tracker = Tracker<Text, Machine>.new(expires_after: none, role_of, hours())
  reports: List<(Int, Machine)> = [(0, :jammed), (50, :service), (70, :running), (90, :broken)]
  for (at, state) in reports { tracker.report("press", state, minute(at)) }

  now = minute(100)
  summaries = [
    try tracker.period_summary("press", minute(0), now),
    try tracker.period_summary("press", minute(60), now),
    try tracker.summary("press", now),
  ]

  expect summaries.map(summary => Reliability(summary, role_of).failures)
    == [some(0), some(1), some(1)]
  expect summaries.map(summary => failures_if(summary, :jammed, :healthy)) == [none, some(1), none]
}

// The failures that the reports from `first` on show, by the definition in README.md.
fn failures_from(states: [State], first: Int, roles: Roles) -> Int {
  var count = 0, last: Role? = none
  for index, state in states {
    role = role_in(state, roles)
    if index >= first and role == :down and last == :healthy { count += 1 }
    if role != :excused { last = role }
  }

  count
}

test "in every short history, a count is right for any roles, and is given if they agree so far" {
  counted: Roles = [:healthy, :excused, :excused, :down]
  every_choice = List.filled_by(81, code => [1, 3, 9, 27].map(unit => Role.all[code / unit % 3]))

  // There's a report each minute, which may expire before the next.
  length = each(1, 2, 3)
  periods = Periods.repeating(length * 1m, start: minute(0), keep: 1)
  expires_after = each(1m, 30s)
  for history in 0..4.pow(6) {
    states = List.filled_by(6, index => State.all[history / 4.pow(index) % 4])
    var timeline = Timeline.new(states[0], minute(0), expires_after, role_in(_, counted), periods)
    for at in 1..states.size { timeline.report(states[at], minute(at)) }

    summary = timeline.period_summary(minute(5), minute(5))
    for choice in every_choice {
      judged: Roles = [choice[0], choice[1], choice[2], choice[3]]
      if Reliability(summary, state => role_in(state, judged)).failures is some(count) {
        expect count == failures_from(states, states.size - length, judged)
      } else {
        expect states.any(state => role_in(state, judged) != role_in(state, counted))
      }
    }
  }
}
