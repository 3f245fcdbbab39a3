// Sells off 100,000 machines, 500 a day, while all of them go on reporting for 200 days.

import timeinstate { Elapsed, Periods, Retired, Tracker }

const days = 200
const sold_daily = 500
const machines = days * sold_daily

fn start_of(day: Int) -> Moment { Moment.epoch() + day * 24h }

fn main() -> u8 {
  periods = Periods.repeating(24h, start: start_of(0), keep: 3)
  var tracker = Tracker<Int, Int>.new(expires_after: none, periods: periods)
  var refused = 0
  for day in 0..days {
    for machine in 0..machines {
      tracker.report(machine, day % 2, start_of(day)) catch Retired(_) { refused += 1 }
    }

    for machine in day * sold_daily..(day + 1) * sold_daily {
      tracker.retire(machine, start_of(day) + 12h)
    }
  }

  now = start_of(days) + 1h
  total = tracker.total(now)
  spans =
    tracker.periods_on_offer(now).map(day => tracker.period_total(day.first_moment(), now).span)
  Console.print("{total.span}: {refused} reports were refused")

  // The average machine is sold halfway through.
  is_right = total.span == Elapsed.from(days * 12h) * machines
    and refused == (days - 1) * machines / 2
    and spans == [36h, 12h, 0h].map(time => Elapsed.from(time) * sold_daily)
  if is_right { 0 } else { 1 }
}
