// A morning in a workshop. Each machine reports at least hourly, unless its link is down.

import timeinstate { Reliability, Role, Summary, Tracker }

type Machine = running | idle | broken | service

table role_of(state: Machine) -> Role {
  :running or :idle => :healthy
  :service          => :excused
  :broken           => :down
}

// A machine, the minutes since the shift began, and its state.
const reports: List<(Text, Int, Machine)> = [
  ("press", 0, :idle),
  ("lathe", 0, :running),
  ("press", 10, :running),
  ("lathe", 45, :broken),
  ("press", 60, :running),
  ("lathe", 60, :service),
  ("lathe", 90, :running),
  ("press", 100, :broken),
  ("press", 120, :running),
  ("press", 170, :idle),
  ("press", 180, :running),
  ("lathe", 210, :running),  // The report before this one expired an hour ago.
]

fn print_summary(title: Str, summary: Summary<Machine>) {
  Console.print("{title}: {summary.span}, of which {summary.unknown} is unknown")
  for state, totals in summary.states {
    mean = if totals.mean_visit() is some(length) { "mean {length}" } else { "none complete" }
    visits = totals.visit_count().with_noun("visit", "visits")
    Console.print("  {state.name}: {totals.time()} in {visits}, {mean}")
    if summary.next_states(state).first() is some(next) {
      Console.print("    then {next.state.name}, {percent(next.share)} of the time")
    }
  }

  reliability = Reliability(summary, role_of)
  if reliability.availability() is some(share) { Console.print("  available {percent(share)}") }
  if reliability.mean_time_between_failures() is some(time) {
    Console.print("  {time} between failures")
  }
}

fn percent(share: F64) -> Text { "{(share * 100.0).to_fixed(1)}%" }

fn main() {
  start = Moment.from_seconds(1_800_000_000)
  var tracker = Tracker<Text, Machine>.new(expires_after: 1h, role_of)
  for (machine, minutes, state) in reports { tracker.report(machine, state, start + minutes * 1m) }

  now = start + 4h
  for machine, timeline in tracker.timelines { print_summary(machine, timeline.summary(now)) }
  print_summary("workshop", tracker.total(now))
}
