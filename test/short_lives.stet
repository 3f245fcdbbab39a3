// Reads a year of shifts in which a machine came every 30 seconds, and was retired 10 minutes
// later.

import timeinstate { Elapsed, Periods, Reliability, Role, Tracker }

const machines = 1_051_200

type Machine = running | broken

table role_of(state: Machine) -> Role {
  :running => :healthy
  :broken  => :down
}

fn main() -> u8 {
  periods = Periods.repeating(8h, start: Moment.epoch(), keep: 3 * 365)
  var tracker = Tracker<Int, Machine>.new(expires_after: none, role_of, periods)
  for machine in 0..machines {
    born = Moment.epoch() + machine * 30s
    tracker.report(machine, :running, born)
    if machine % 10 == 0 { tracker.report(machine, :broken, born + 5s) }
    tracker.retire(machine, born + 10m)
  }

  shifts = tracker.period_totals(Moment.epoch() + 365 * 24h - 1s).map(((_, total)) => total)
  var failures = 0
  for shift in shifts {
    failures += Reliability(shift, role_of).failures else return 1
  }

  Console.print("{failures} failures")

  second = Reliability(shifts[1], role_of)
  is_right = failures == 105_120
    and shifts[1].span == Elapsed.from(160h)
    and second.down == Elapsed.from(15h + 52m)
    and second.failures == 96
  if is_right { 0 } else { 1 }
}
