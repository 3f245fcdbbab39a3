// Only healthy and down time count toward availability.

import ../core/failures { Role }
import ../core/reliability { Reliability, time_with_role }
import ../core/summary { Summary }
import ./terms { RoleLists, role_in }

// Whatever the roles, the four kinds of time add up to the span.
pub fn judge(summary: Summary<Int>, roles: RoleLists) -> Reliability {
  claim result.healthy + result.excused + result.down + result.unknown == summary.span

  Reliability(summary, state => role_in(state, roles))
}

// Two summaries that only differ in their excused and unknown time have the same availability.
pub proof fn excused_and_unknown_time_are_ignored(
  a: Summary<Int>,
  b: Summary<Int>,
  roles: RoleLists,
) {
  require every state: Int {
    role_in(state, roles) == :excused or a.of(state).exact_time() == b.of(state).exact_time()
  }

  claim identical(judge(a, roles).availability(), judge(b, roles).availability())

  same_time_with_role(a, b, roles, :healthy)
  same_time_with_role(a, b, roles, :down)
}

// The summaries may list their states in different orders. So this makes a table with a row for
// each of one's and a column for each of the other's, and adds it up both ways.
proof fn same_time_with_role(a: Summary<Int>, b: Summary<Int>, roles: RoleLists, role: Role) {
  require every state: Int {
    role_in(state, roles) != role or a.of(state).exact_time() == b.of(state).exact_time()
  }

  claim time_with_role(a.states.entry_list(), state => role_in(state, roles), role)
    == time_with_role(b.states.entry_list(), state => role_in(state, roles), role)

  sum_by_rows_or_columns(
    a.states.entry_list(),
    b.states.entry_list(),
    (row, column) => if row.key == column.key and role_in(row.key, roles) == role {
      row.value.exact_time()
    } else {
      0
    },
    row => if role_in(row.key, roles) == role { row.value.exact_time() } else { 0 },
    column => if role_in(column.key, roles) == role { column.value.exact_time() } else { 0 },
  )
}
