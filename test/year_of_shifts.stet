// Keeps a year of shifts for 500 machines, through two years of hourly reports, and reads each
// shift.

import timeinstate { Elapsed, Periods, Reliability, Role, Tracker }

const machines = 500
const shifts = 3 * 365
const hours = 2 * 365 * 24

fn role_of(state: Int) -> Role {
  if state == 0 { :down } else { :healthy }
}

fn main() -> u8 {
  periods = Periods.repeating(8h, start: Moment.epoch(), keep: shifts)
  var tracker = Tracker<Int, Int>.new(expires_after: 1h, role_of, periods)
  for hour in 0..hours {
    for machine in 0..machines {
      tracker.report(machine, (machine + hour) % 4, Moment.epoch() + hour * 1h)
    }
  }

  // Each machine fails twice in a shift, and is down for an hour each time.
  now = Moment.epoch() + hours * 1h
  finished = tracker.periods_on_offer(now).filter(shift => not shift.has(now))
  right = finished.count(shift => {
    total = tracker.period_total(shift.first_moment(), now)
    reliability = Reliability(total, role_of)
    total.span == Elapsed.from(8h) * machines
      and reliability.availability() == 0.75
      and reliability.failures == 2 * machines
  })

  Console.print("{right} of {finished.size} finished shifts are right")
  if right == shifts - 1 { 0 } else { 1 }
}
