// Reads a year of shifts for 500 machines that report hourly, with a new job each time they run.

import timeinstate { Elapsed, Periods, Reliability, Role, Tracker }

const machines = 500
const hours = 365 * 24

type Machine = running(Int) | broken

table role_of(state: Machine) -> Role {
  :running(_) => :healthy
  :broken     => :down
}

fn main() -> u8 {
  periods = Periods.repeating(8h, start: Moment.epoch(), keep: 3 * 365)
  var tracker = Tracker<Int, Machine>.new(expires_after: none, role_of, periods)
  for hour in 0..hours {
    for machine in 0..machines {
      state: Machine = if hour % 4 == 3 { :broken } else { :running(hour * machines + machine) }
      tracker.report(machine, state, Moment.epoch() + hour * 1h)
    }
  }

  now = Moment.epoch() + hours * 1h - 1s
  var failures = 0
  for (_, summary) in tracker.period_totals(now) {
    failures += Reliability(summary, role_of).failures else return 1
  }

  Console.print("{failures} failures")

  first = tracker.period_total(Moment.epoch(), now)
  is_right = failures == 1_095_000
    and first.span == Elapsed.from(4000h)
    and first.states.size == 3001
    and Reliability(first, role_of).down == Elapsed.from(1000h)
    and Reliability(first, role_of).failures == 1000
  if is_right { 0 } else { 1 }
}
