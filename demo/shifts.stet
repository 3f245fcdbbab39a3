// README.md's report by shift. A press runs for 90 days, and is then broken for half a shift.

import timeinstate { Periods, Reliability, Role, Tracker }

type Machine = running | broken

table role_of(state: Machine) -> Role {
  :running => :healthy
  :broken  => :down
}

fn main() {
  today = Moment.from_seconds(1_800_000_000)  // 2027-01-15, at 08:00 UTC
  shifts = Periods.repeating(8h, start: today, keep: 3)
  var tracker = Tracker<Text, Machine>.new(expires_after: none, role_of, periods: shifts)
  tracker.report("press", :running, today - 90 * 24h)
  tracker.report("press", :broken, today + 1h)
  tracker.report("press", :running, today + 5h)

  for (shift, summary) in tracker.period_totals(today + 9h) {
    share = Reliability(summary, role_of).availability() else continue
    Console.print("{shift.first_moment()}: {share} of {summary.span}")
  }
}
