// The terms that several of the laws share.

import ../core/failures { Role }
import ../core/reliability { Reliability }
import ../core/summary { Summary }
import ../core/timeline { Lifetime }

// The summaries from before and after the calls that a law is about.
pub data Effect { before: Summary<Int>, after: Summary<Int> }

// Whether a report of this age still holds.
internal spec fn is_within(age: Duration, lifetime: Lifetime?) -> Bool {
  lifetime is none or lifetime is some(limit) and age <= limit
}

// A function that takes another is only proved for those that it's given, so the laws give it any
// choice of roles that two lists can make.
pub data RoleLists { healthy: List<Int>, excused: List<Int> }

internal fn role_in(state: Int, roles: RoleLists) -> Role {
  if roles.healthy.has(state) {
    :healthy
  } else if roles.excused.has(state) {
    :excused
  } else {
    :down
  }
}

internal fn failures_of(summary: Summary<Int>, roles: RoleLists) -> Int? {
  Reliability(summary, state => role_in(state, roles)).failures
}
