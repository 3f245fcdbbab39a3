// Rules about several calls, stated in terms of what a user can see. This file is only here for its
// proofs, and users can't import it.

import ./core/elapsed { Elapsed }
import ./core/reliability { Reliability, Role, time_with_role }
import ./core/summary { Summary }
import ./core/timeline { Lifetime, Timeline }

// The summaries just before and just after a report, both for the moment of that report.
pub data Effect { before: Summary<Int>, after: Summary<Int> }

pub fn effect_of_report(edit timeline: Timeline<Int>, state: Int, at: Moment) -> Effect {
  spec previous = old timeline.latest_state()
  spec is_in_time = is_within(at - old timeline.latest_report, old timeline.expires_after)
  spec is_repeat = is_in_time and state == previous
  spec is_move = is_in_time and state != previous

  claim succeeds == (at >= old timeline.latest_report)

  // A repeat never starts a visit unless the previous report had expired. Any other report does.
  claim if succeeds {
    every other: Int {
      is_new = other == state and not is_repeat
      result.after.of(other).visit_count() == result.before.of(other).visit_count() + Int(is_new)
    }
  }

  // A report says nothing about the time before it, so it can't fill in a silence.
  claim if succeeds { result.after.unknown == result.before.unknown }
  claim if succeeds {
    every other: Int {
      result.after.of(other).exact_time() == result.before.of(other).exact_time()
    }
  }

  // Each change that's seen is counted once, and nothing is counted across a silence.
  claim if succeeds {
    every from: Int {
      every to: Int {
        is_counted = is_move and from == previous and to == state
        result.after.move_count(from, to) == result.before.move_count(from, to) + Int(is_counted)
      }
    }
  }

  before = timeline.summary(at)
  timeline.report(state, at)
  Effect { before, after: timeline.summary(at) }
}

// A silence hides the end of one visit and the start of the next. So however soon the state changes
// after one, no average moves.
pub fn change_after_silence(
  edit timeline: Timeline<Int>,
  first: (Int, Moment),
  second: (Int, Moment),
  now: Moment,
) -> Effect {
  require timeline.expires_after is some(lifetime) and first.1 - timeline.latest_report > lifetime

  claim succeeds == (first.1 <= second.1 <= now)
  claim if succeeds {
    every state: Int {
      result.after.of(state).complete == result.before.of(state).complete
    }
  }

  before = timeline.summary(timeline.latest_report)
  timeline.report(first.0, first.1)
  timeline.report(second.0, second.1)
  Effect { before, after: timeline.summary(now) }
}

// A function that takes another is only proved for those that it's given, so this gives it any
// choice of roles that two lists can make.
pub fn judge(summary: Summary<Int>, healthy: [Int], excused: [Int]) -> Reliability {
  claim result.healthy + result.excused + result.down + result.unknown == summary.span

  Reliability(summary, state => role_in(state, healthy, excused))
}

// Two summaries that only differ in their excused and unknown time have the same availability.
pub proof fn excused_and_unknown_time_are_ignored(
  a: Summary<Int>,
  b: Summary<Int>,
  healthy: [Int],
  excused: [Int],
) {
  require every state: Int {
    role_in(state, healthy, excused) == :excused
      or a.of(state).exact_time() == b.of(state).exact_time()
  }

  claim identical(
    judge(a, healthy, excused).availability(),
    judge(b, healthy, excused).availability(),
  )

  same_time_with_role(a, b, healthy, excused, :healthy)
  same_time_with_role(a, b, healthy, excused, :down)
}

fn role_in(state: Int, healthy: [Int], excused: [Int]) -> Role {
  if healthy.has(state) { :healthy } else if excused.has(state) { :excused } else { :down }
}

// The summaries may list their states in different orders. So this makes a table with a row for
// each of one's and a column for each of the other's, and adds it up both ways.
proof fn same_time_with_role(
  a: Summary<Int>,
  b: Summary<Int>,
  healthy: [Int],
  excused: [Int],
  role: Role,
) {
  require every state: Int {
    role_in(state, healthy, excused) != role or a.of(state).exact_time() == b.of(state).exact_time()
  }

  claim time_with_role(a.states.entry_list(), state => role_in(state, healthy, excused), role)
    == time_with_role(b.states.entry_list(), state => role_in(state, healthy, excused), role)

  sum_by_rows_or_columns(
    a.states.entry_list(),
    b.states.entry_list(),
    (row, column) => if row.key == column.key and role_in(row.key, healthy, excused) == role {
      row.value.exact_time()
    } else {
      0
    },
    row => if role_in(row.key, healthy, excused) == role { row.value.exact_time() } else { 0 },
    column => if role_in(column.key, healthy, excused) == role {
      column.value.exact_time()
    } else {
      0
    },
  )
}

spec fn is_within(age: Duration, lifetime: Lifetime?) -> Bool {
  lifetime is none or lifetime is some(limit) and age <= limit
}
