// Where the time went, for one entity or for several together, in a whole history or in some
// periods.

import ./elapsed { Elapsed }
import ./failures { CountWithRoles, Role, Roles }
import ./figures { Figures }
import ./moves { Exits, Moves, are_in_step, pool_moves, were_all_seen }
import ./periods { Period }
import ./segment { Segment }
import ./tally { Tally }
import ./visits { StateTotals, VisitKind }

pub type Summary<State: Key + Copy + Owned> {
  // The observed span, from the first report to the moment of the summary, or the part of that
  // which lies in a period. For a pool, it's the sum of their spans.
  pub readonly span: Elapsed,

  // The part of the span that no report covers.
  pub readonly unknown: Elapsed,

  // Each state that was reported, in the order that they were first seen. A period has the states
  // that had time in it, or a visit that began in it.
  pub readonly states: Map<State, StateTotals>,

  // How often each move was seen, by `(from, to)`. A change across a silence isn't a move, since
  // anything may have come between.
  pub readonly moves: Map<(State, State), Int>,
  exits: Exits<State>,

  // This is none if an entity was given no roles, or if two were given different ones for a state.
  internal readonly failures: CountWithRoles<State>?,
}
  // No time is lost, and none is counted twice.
  claim total_time(@states.values()) + i128(@unknown) == i128(@span)

  // Nothing is negative, so the sum can't balance by one mistake making up for another.
  claim @unknown >= 0
  claim every _, totals in @states { totals.is_possible() }

  // A state is only listed if it was visited.
  claim every _, totals in @states { totals.has_visits() }

  // Each move that's listed was seen, and `next_states` can find it.
  claim are_in_step(@moves, @exits)

// The exits follow from the moves, so they never make two summaries differ.
Summary is Equal

// One of the states that followed another. `share` is its part of those moves, from 0 to 1.
pub data NextState<State: Key + Copy + Owned> { state: State, count: Int, share: F64 }

// A summary of no entities, to add others to.
pub fn Summary.new() -> Summary<State> {
  claim every move: (State, State) { result.figures(move) == Figures {} }

  Summary { ..Summary<State>.uncounted(), failures: CountWithRoles {} }
}

// An empty summary, to build up one entity's. It has no count of failures until `count_failures`
// gives it one.
internal fn Summary.uncounted() -> Summary<State> {
  claim every move: (State, State) { result.figures(move) == Figures {} }

  Summary { span: 0, unknown: 0, states: Map(), moves: Map(), exits: Map(), failures: none }
}

// A tally says nothing of failures, so this has no count of them either.
internal fn Summary.from_tally(
  tally: Tally<State>,
  moves: Moves<State>,
  exits: Exits<State>,
) -> Summary<State> {
  proved require are_in_step(moves, exits)

  claim result.span == tally.span and result.unknown == tally.unknown
  claim identical(result.moves, moves)
  claim every state: State {
    result.of(state) == tally.of(state) and result.states.has(state) == tally.states.has(state)
  }

  var states = Map<State, StateTotals>()
  states.reserve(tally.states.size)
  for index in 0..tally.states.size {
    invariant total_time(states.values())
      == tally.states.values()[..index].sum(visits => visits.totals().exact_time())
    invariant every state: State {
      is_done = tally.states.position(state) is some(position) and position < index
      states.get(state) == if is_done { some(tally.of(state)) } else { none }
    }

    states[tally.states.key_at(index)] = tally.states.value_at(index).totals()
  }

  Summary { span: tally.span, unknown: tally.unknown, states, moves, exits, failures: none }
}

// The totals are all zero for a state that was never reported.
pub fn Summary.of(self, state: State) -> StateTotals { @states.get(state) else StateTotals {} }

pub fn Summary.move_count(self, from: State, to: State) -> Int { @moves.get((from, to)) else 0 }

// What came after a state, commonest first. Ties are in the order that they were first seen.
pub fn Summary.next_states(self, from: State) -> List<NextState<State>> {
  // It lists the states that followed and no others, each once, with its own count.
  claim every to: State {
    result.any(next => next.state == to) == @moves.has((from, to))
  }

  claim every next in result { next.count == @move_count(from, next.state) }
  claim every i in 0..result.size {
    every j in i + 1..result.size {
      result[i].state != result[j].state and result[i].count >= result[j].count
    }
  }

  claim every next in result {
    identical(next.share, F64(next.count) / F64(result.sum(each => each.count)))
  }

  exits = @exits.get(from) else return []
  total = exits.map(to => @move_count(from, to)).sum()
  var next = exits.map(to => {
    count = @move_count(from, to)
    NextState { state: to, count, share: F64(count) / F64(total) }
  })

  prove next.sum(each => each.count) == total
  prove every to: State { next.any(each => each.state == to) == exits.has(to) }
  next.sort_with((a, b) => a.count > b.count)
  prove every each in next { identical(each.share, F64(each.count) / F64(total)) }
  next
}

// Pools another entity's or another period's summary with this one. Don't add two that cover the
// same time of the same entity.
pub fn Summary.add(edit self, other: Summary<State>) {
  claim @span == old @span + other.span and @unknown == old @unknown + other.unknown
  claim every state: State { @of(state).is_pool_of((old self).of(state), other.of(state)) }
  claim every state: State {
    @states.has(state) == ((old self).states.has(state) or other.states.has(state))
  }

  claim every from: State {
    every to: State {
      @move_count(from, to) == (old self).move_count(from, to) + other.move_count(from, to)
    }
  }

  // The failures add up, unless one has no count or they were counted with different roles.
  spec agree = every state: State {
    role = (old self).counted_role(state)
    role is none or other.counted_role(state) is none or role == other.counted_role(state)
  }

  claim (@failures is not none)
    == (old @failures is not none and other.failures is not none and agree)
  claim if @failures is not none {
    @counted_failures() == (old self).counted_failures() + other.counted_failures()
      and every state: State {
        @counted_role(state) == (other.counted_role(state) else (old self).counted_role(state))
      }
  }

  for index in 0..other.states.size {
    invariant total_time(@states.values())
      == total_time(old @states.values()) + total_time(other.states.values()[..index])
    invariant every state: State {
      is_done = other.states.position(state) is some(position) and position < index
      now = @states.get(state) else StateTotals {}
      before = (old self).of(state)
      if is_done { now.is_pool_of(before, other.of(state)) } else { now == before }
    }

    totals = other.states.value_at(index)
    @states.get_or_insert(other.states.key_at(index), StateTotals {}).add(totals)
  }

  @unknown += other.unknown
  @span += other.span
  pool_moves(edit @moves, edit @exits, other.moves)

  if edit @failures is some(ours) and other.failures is some(theirs) and ours.agrees_with(theirs) {
    ours.add(theirs)
  } else {
    @failures = none
  }
}

// The number of failures, if each state that it depends on had this role when they were counted.
internal fn Summary.failures_under(self, role_of: pure fn(State) -> Role) -> Int? {
  spec agree = every state: State { (@counted_role(state) else role_of(state)) == role_of(state) }

  claim result == if agree { @failures?.count } else { none }

  (try @failures).under(role_of)
}

// Gives a finished summary its count of failures, which depends on the roles of its own states and
// of any earlier ones in `lead_up`.
internal fn Summary.count_failures(
  edit self,
  count: Int,
  roles: Roles<State>,
  lead_up: [State] = [],
) {
  claim @failures?.count == count
  claim every state: State {
    is_needed = @states.has(state) or lead_up.has(state)
    @counted_role(state) == if is_needed { some(roles.role_of(state)) } else { none }
  }

  var states = @states.keys()
  states.extend(lead_up)
  @failures = CountWithRoles.new(count, states, roles)
}

internal fn Summary.add_visit(edit self, state: State, kind: VisitKind, length: Elapsed) {
  proved require length >= 0, @of(state).crossing.longest == 0

  claim @of(state).has_one_more(old @of(state), kind, length)
  claim every other: State { other == state or @of(other) == (old self).of(other) }

  @states.get_or_insert(state, StateTotals {}).add_visit(kind, length)
  @span += length
}

// Adds the part of a visit, and of the silence after it, that lies in a period.
internal fn Summary.add_part(edit self, state: State, segment: Segment, period: Period) {
  claim @span == old @span + Elapsed.from(period.overlap(segment.since, segment.until))
  claim every move: (State, State) {
    @figures(move)
      == (old self).figures(move).plus(Figures.of_segment(segment, period, move.0 == state))
  }

  // These two steps keep the search short.
  prove Figures.of_segment(segment, period, false)
    == Figures { unknown: i128(segment.silence_in(period)) }
  prove Figures.of_segment(segment, period, true) == Figures.of(
    segment.totals_in(period) else StateTotals {},
    i128(segment.silence_in(period)),
    0,
  )

  if segment.totals_in(period) is some(totals) {
    @states.get_or_insert(state, StateTotals {}).add(totals)
    @span += totals.time()
  }

  @add_unknown(segment.silence_in(period))
}

internal fn Summary.add_tally(edit self, tally: Tally<State>) {
  claim @span == old @span + tally.span
  claim every move: (State, State) {
    @figures(move) == (old self).figures(move).plus(tally.figures(move.0))
  }

  for index in 0..tally.states.size {
    invariant total_time(@states.values())
      == total_time(old @states.values())
        + tally.states.values()[..index].sum(visits => visits.totals().exact_time())
    invariant every state: State {
      is_done = tally.states.position(state) is some(position) and position < index
      now = @states.get(state) else StateTotals {}
      before = (old self).of(state)
      if is_done { now.is_pool_of(before, tally.of(state)) } else { now == before }
    }

    totals = tally.states.value_at(index).totals()
    @states.get_or_insert(tally.states.key_at(index), StateTotals {}).add(totals)
  }

  @unknown += tally.unknown
  @span += tally.span
}

internal fn Summary.add_moves(edit self, moves: Moves<State>) {
  proved require were_all_seen(moves)

  claim @span == old @span
  claim every move: (State, State) {
    @figures(move) == (old self).figures(move).plus(Figures { move_count: moves.get(move) else 0 })
  }

  pool_moves(edit @moves, edit @exits, moves)
}

internal fn Summary.add_unknown(edit self, length: Elapsed) {
  proved require length >= 0

  @unknown += length
  @span += length
}

// The figures of a move, and of the state that it's from.
pub spec fn Summary.figures(self, move: (State, State)) -> Figures {
  opaque

  claim result.longest_stay >= 0

  Figures.of(@of(move.0), i128(@unknown), @move_count(move.0, move.1))
}

// The role that a state had when the failures were counted, if they were and they depend on it.
pub spec fn Summary.counted_role(self, state: State) -> Role? { (try @failures).roles.get(state) }

internal spec fn Summary.counted_failures(self) -> Int { @failures?.count else 0 }

spec fn total_time(states: [StateTotals]) -> Int { states.sum(totals => totals.exact_time()) }
