// Where the time went, up to some moment.

import ./elapsed { Elapsed }
import ./visits { StateTotals, VisitKind }

pub type Summary<State: Key + Copy + Owned> {
  // The observed span, from the first report to the moment of the summary.
  pub readonly span: Elapsed,

  // The part of the span that no report covers.
  pub readonly unknown: Elapsed,

  // Each state that was reported, in the order that they were first seen.
  pub readonly states: Map<State, StateTotals>,
}

pub fn Summary.new() -> Summary<State> { Summary { span: 0, unknown: 0, states: Map() } }

// The totals are all zero for a state that was never reported.
pub fn Summary.of(self, state: State) -> StateTotals { @states.get(state) else StateTotals {} }

internal fn Summary.add_visit(edit self, state: State, kind: VisitKind, length: Elapsed) {
  @states.get_or_insert(state, StateTotals {}).add_visit(kind, length)
  @span += length
}

internal fn Summary.add_unknown(edit self, length: Elapsed) {
  @unknown += length
  @span += length
}
