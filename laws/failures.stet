// A count of failures is right for the roles that it's given for, for one entity or for a pool.

import ../core/failures { failures_in, last_unexcused_role }
import ../core/summary { Summary }
import ../core/timeline { Lifetime, Timeline }
import ./terms { RoleLists, failures_of, role_in }

// Follows a whole history with one choice of roles, and judges it with another. A count is given
// exactly if they agree on the states that were reported, and then it's right for the second. It
// depends on neither the times nor the lifetime, so a silence never changes it.
pub fn failures_of_history(
  states: [Int],
  times: [Moment],
  lifetime: Lifetime?,
  now: Moment,
  counted: RoleLists,
  judged: RoleLists,
) -> Int? {
  require states.size == times.size > 0

  spec agree = every state in states { role_in(state, counted) == role_in(state, judged) }

  claim if times.is_sorted() and times[times.size - 1] <= now { succeeds }
  claim if succeeds { (result is not none) == agree }
  claim if succeeds and result is some(count) {
    count == failures_in(states, state => role_in(state, judged))
  }

  var timeline = Timeline.new(states[0], times[0], lifetime, role_in(_, counted))
  for index in 1..states.size {
    invariant timeline.latest_report == times[index - 1]
    invariant timeline.has_followed(states[..index], state => role_in(state, counted))

    timeline.report(states[index], times[index])
  }

  proof only_reported_roles_matter(states, counted, judged)
  failures_of(timeline.summary(now), judged)
}

proof fn only_reported_roles_matter(states: [Int], a: RoleLists, b: RoleLists) {
  spec agree = every state in states { role_in(state, a) == role_in(state, b) }

  claim if agree {
    failures_in(states, state => role_in(state, a))
        == failures_in(states, state => role_in(state, b))
      and last_unexcused_role(states, state => role_in(state, a))
        == last_unexcused_role(states, state => role_in(state, b))
  }

  if states.size > 0 { only_reported_roles_matter(states[..states.size - 1], a, b) }
}

pub data PoolFailures { a: Int?, b: Int?, pool: Int? }

// Whatever roles two summaries were counted with, their pool has a count exactly if both do, and
// it's the sum of theirs.
pub fn failures_of_pool(a: Summary<Int>, b: Summary<Int>, judged: RoleLists) -> PoolFailures {
  claim if result.a is some(first) and result.b is some(second) {
    result.pool is some(count) and count == first + second
  } else {
    result.pool is none
  }

  var pool = a
  pool.add(b)
  PoolFailures {
    a: failures_of(a, judged),
    b: failures_of(b, judged),
    pool: failures_of(pool, judged),
  }
}

// How often a healthy state is followed at once by one that's down.
spec fn changes_to_down(states: [Int], roles: RoleLists) -> Int {
  if states.size < 2 { return 0 }
  is_change = role_in(states[states.size - 2], roles) == :healthy
    and role_in(states[states.size - 1], roles) == :down
  changes_to_down(states[..states.size - 1], roles) + Int(is_change)
}

// Take out the excused reports, and there's one failure for each healthy one that's followed by one
// that's down. So however many excused visits are put in, and wherever, the count is the same.
pub proof fn each_change_is_one_failure(states: [Int], roles: RoleLists) {
  spec kept = states.filter(state => role_in(state, roles) != :excused)

  claim failures_in(states, state => role_in(state, roles)) == changes_to_down(kept, roles)
  claim last_unexcused_role(states, state => role_in(state, roles))
    == kept.last().map(state => role_in(state, roles))

  if states.size > 0 { each_change_is_one_failure(states[..states.size - 1], roles) }
}
