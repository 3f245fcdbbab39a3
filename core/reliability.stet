// Availability and failures, for whichever states the user calls healthy or excused.

import ./elapsed { Elapsed }
import ./failures { Role }
import ./summary { Summary }
import ./visits { StateTotals }

pub data Reliability {
  // These four add up to the span.
  healthy: Elapsed = 0,
  excused: Elapsed = 0,
  down: Elapsed = 0,
  unknown: Elapsed = 0,

  // Changes from healthy to down, whatever excused visits and silences lay between. It's none if
  // they weren't counted with these roles.
  failures: Int? = none,

  // Moves from an excused state to one that's down. Some of these may be failures too.
  down_after_excused: Int = 0,

  // Visits that were already down at a first report, or after a silence. Some of these may be
  // failures too.
  found_down: Int = 0,
}

// One summary can be judged with any roles. Only the failures need those that came with its
// reports.
pub fn Reliability.new<State: Key + Copy + Owned>(
  summary: Summary<State>,
  role_of: pure fn(State) -> Role,
) -> Reliability {
  claim result.unknown == summary.unknown
  claim i128(result.healthy) == time_with_role(summary.states.entry_list(), role_of, :healthy)
  claim i128(result.excused) == time_with_role(summary.states.entry_list(), role_of, :excused)
  claim i128(result.down) == time_with_role(summary.states.entry_list(), role_of, :down)
  claim result.failures == summary.failures_under(role_of)
  claim result.down_after_excused == summary.moves.entry_list().sum(move => {
    if role_of(move.key.0) == :excused and role_of(move.key.1) == :down { move.value } else { 0 }
  })

  // Each visit to a state that's down either began with a move, or was found down.
  spec down_visits = summary.states.entry_list().sum(entry => {
    totals = entry.value
    visits =
      totals.complete.count + totals.partial.count + totals.ongoing.count + totals.crossing.count
    if role_of(entry.key) == :down { visits } else { 0 }
  })

  claim down_visits
    == result.found_down + summary.moves.entry_list().sum(move => {
      if role_of(move.key.1) == :down { move.value } else { 0 }
    })

  var reliability = Reliability {
    unknown: summary.unknown,
    failures: summary.failures_under(role_of),
  }

  for state, totals in summary.states {
    match role_of(state) {
      :healthy => reliability.healthy += totals.time()
      :excused => reliability.excused += totals.time()
      :down => {
        reliability.down += totals.time()
        reliability.found_down += totals.visit_count()
      }
    }
  }

  for (from, to), count in summary.moves {
    if role_of(to) != :down { continue }

    // A visit that began with a move was seen to start, so it wasn't found down.
    reliability.found_down -= count
    if role_of(from) == :excused { reliability.down_after_excused += count }
  }

  reliability
}

// The healthy part of the time that was healthy or down, from 0 to 1, if there was any.
pub fn Reliability.availability(self) -> F64? {
  claim (result is not none) == (i128(@healthy) + i128(@down) > 0)
  claim if result is some(share) { identical(share, F64(@healthy) / F64(@healthy + @down)) }

  counted = @healthy + @down
  if counted > 0 { F64(@healthy) / F64(counted) } else { none }
}

// The healthy time for each failure, rounded down to a microsecond, if any were counted. It
// includes healthy time that hasn't ended in a failure, since leaving out the long runs would bias
// it.
pub fn Reliability.mean_time_between_failures(self) -> Elapsed? {
  claim (result is not none) == (@failures is some(count) and count > 0)
  claim if result is some(mean) and @failures is some(count) {
    i128(mean) == i128(@healthy) / count
  }

  // It never promises more healthy time than there was, and is short by less than a microsecond.
  claim if result is some(mean) and @failures is some(count) and @healthy >= 0 {
    i128(mean) * count <= i128(@healthy) < (i128(mean) + 1) * count
  }

  if @failures is some(count) and count > 0 { @healthy / count } else { none }
}

pub spec fn time_with_role<State: Key + Copy + Owned>(
  states: [MapEntry<State, StateTotals>],
  role_of: fn(State) -> Role,
  role: Role,
) -> Int {
  states.sum(entry => if role_of(entry.key) == role { entry.value.exact_time() } else { 0 })
}
