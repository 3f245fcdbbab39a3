// Runs 20 million reports through the package: 100,000 machines, for 200 days each.

import timeinstate { Elapsed, Reliability, Role, Tracker }

const machines = 100_000
const days = 200

fn role_of(state: Int) -> Role {
  if state == 0 { :down } else { :healthy }
}

fn main() -> u8 {
  var tracker = Tracker<Int, Int>.new(expires_after: 24h, role_of)
  for day in 0..days {
    for machine in 0..machines {
      tracker.report(machine, (machine + day) % 5, Moment.epoch() + day * 24h)
    }
  }

  total = tracker.total(Moment.epoch() + days * 24h)
  reliability = Reliability(total, role_of)
  failures = reliability.failures else return 1
  Console.print("{total.span}: {failures} failures")

  // A fifth of the machines are down each day, and those of the first day weren't seen to fail.
  is_right = total.span == Elapsed.from(days * 24h) * machines
    and total.unknown == 0
    and reliability.down * 5 == total.span
    and failures == (days - 1) * machines / 5
  if is_right { 0 } else { 1 }
}
