// What's stored of some visits that are over, and of the moves and silences between them. There's
// one for each entity and one for each of its pages, so it holds no more than it has to.

import ./elapsed { Elapsed }
import ./figures { Figures }
import ./stay { Stay }
import ./visits { StateTotals, Visits }
import ./periods { Period }

internal data EndedVisits { complete: Visits = Visits {}, partial: Visits = Visits {} }

internal fn EndedVisits.totals(self) -> StateTotals {
  StateTotals { complete: @complete, partial: @partial }
}

internal type Tally<State: Key + Copy + Owned> {
  internal readonly span: Elapsed,
  internal readonly unknown: Elapsed,
  internal readonly states: Map<State, EndedVisits>,
  internal readonly moves: Map<(State, State), Int>,

  // Copying these is faster than working them out. They're dropped when the tally is packed.
  cached_exits: Map<State, Set<State>>?,
}
  claim @states.values().sum(visits => visits.totals().exact_time()) + i128(@unknown) == i128(@span)
  claim @unknown >= 0
  claim every _, visits in @states {
    visits.totals().is_possible() and visits.totals().has_visits()
  }
  claim every _, count in @moves { count > 0 }
  claim if @cached_exits is some(exits) { are_exits_of(exits, @moves) }

internal fn Tally.new() -> Tally<State> {
  Tally { span: 0, unknown: 0, states: Map(), moves: Map(), cached_exits: Map<State, Set<State>>() }
}

internal fn Tally.add_stay(edit self, state: State, stay: Stay) {
  proved require stay.kind != :ongoing

  claim @of(state).has_one_more((old self).of(state), stay.kind, stay.length())
  claim every other: State { other == state or @of(other) == (old self).of(other) }
  claim every period: Period {
    if period.has(stay.since) and period.has(stay.until) {
      every move: (State, State) {
        @figures(move)
          == (old self).figures(move).plus(Figures.of_stay(stay, period, move.0 == state))
      }
    }
  }

  edit visits = @states.get_or_insert(state, EndedVisits {})
  visit = Visits.one(stay.length())
  if stay.kind == :complete { visits.complete.add(visit) } else { visits.partial.add(visit) }
  @unknown += stay.silence()
  @span += stay.length() + stay.silence()
}

internal fn Tally.add_move(edit self, from: State, to: State) {
  claim every move: (State, State) {
    (@moves.get(move) else 0) == (old @moves.get(move) else 0) + Int(move == (from, to))
  }

  claim every move: (State, State) {
    @figures(move) == (old self).figures(move).plus(Figures { move_count: Int(move == (from, to)) })
  }

  edit seen = @moves.get_or_insert((from, to), 0)
  if seen == 0 and edit @cached_exits is some(exits) { exits.get_or_insert(from, Set()).add(to) }
  seen += 1
}

// The states that followed each one.
internal fn Tally.exits(self) -> Map<State, Set<State>> {
  claim are_exits_of(result, @moves)

  if @cached_exits is some(cached) { return cached }

  var exits = Map<State, Set<State>>()
  for (from, to), _ in @moves {
    invariant every a: State {
      every b: State {
        (exits.get(a) is some(next) and next.has(b))
          == (@moves.has((a, b)) and not _rest.has((a, b)))
      }
    }

    exits.get_or_insert(from, Set()).add(to)
  }

  exits
}

// Frees all that it can, for a tally that has stopped growing.
internal fn Tally.pack(edit self) {
  claim every move: (State, State) { @figures(move) == (old self).figures(move) }

  @cached_exits = none
  @states.shrink_to_fit()
  @moves.shrink_to_fit()
}

internal spec fn Tally.of(self, state: State) -> StateTotals {
  (@states.get(state) else EndedVisits {}).totals()
}

internal spec fn Tally.figures(self, move: (State, State)) -> Figures {
  opaque

  claim result.longest_stay >= 0

  Figures.of(@of(move.0), i128(@unknown), @moves.get(move) else 0)
}

// Whether the exits list each move, and nothing else.
spec fn are_exits_of<State: Key + Copy + Owned>(
  exits: Map<State, Set<State>>,
  moves: Map<(State, State), Int>,
) -> Bool {
  every from: State {
    every to: State {
      (exits.get(from) is some(next) and next.has(to)) == moves.has((from, to))
    }
  }
}
