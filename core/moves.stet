// A table of moves, and its index.
//
// The two are separate fields wherever they're kept, since a Summary shows its moves as a plain
// Map. Both are only added to through the functions here, which keep them in step.

// How often each move was seen, by `(from, to)`, in the order that they were first seen.
internal type Moves<State: Key + Copy + Owned> = Map<(State, State), Int>

// The states that followed each one, so that `next_states` needn't look through every move.
internal type Exits<State: Key + Copy + Owned> = Map<State, Set<State>>

// Without `inline`, a report takes several percent more work.
internal inline fn add_move<State: Key + Copy + Owned>(
  edit moves: Moves<State>,
  edit exits: Exits<State>,
  from: State,
  to: State,
  count: Int = 1,
) {
  proved require are_in_step(moves, exits), count > 0

  claim are_in_step(moves, exits)
  claim every move: (State, State) {
    added = if move == (from, to) { count } else { 0 }
    (moves.get(move) else 0) == (old moves.get(move) else 0) + added
  }

  edit seen = moves.get_or_insert((from, to), 0)
  if seen == 0 { exits.get_or_insert(from, Set()).add(to) }
  seen += count
}

internal fn pool_moves<State: Key + Copy + Owned>(
  edit moves: Moves<State>,
  edit exits: Exits<State>,
  more: Moves<State>,
) {
  proved require are_in_step(moves, exits), were_all_seen(more)

  claim are_in_step(moves, exits)
  claim every move: (State, State) {
    (moves.get(move) else 0) == (old moves.get(move) else 0) + (more.get(move) else 0)
  }

  for (from, to), count in more {
    invariant every move: (State, State) {
      added = if _rest.has(move) { 0 } else { more.get(move) else 0 }
      (moves.get(move) else 0) == (old moves.get(move) else 0) + added
    }

    add_move(edit moves, edit exits, from, to, count)
  }
}

// Whether each move that's listed was seen at least once.
internal spec fn were_all_seen<State: Key + Copy + Owned>(moves: Moves<State>) -> Bool {
  every _, count in moves { count > 0 }
}

// Whether each move was seen, and the exits list those moves and nothing else.
internal spec fn are_in_step<State: Key + Copy + Owned>(
  moves: Moves<State>,
  exits: Exits<State>,
) -> Bool {
  were_all_seen(moves) and every from: State {
    every to: State {
      (exits.get(from) is some(next) and next.has(to)) == moves.has((from, to))
    }
  }
}
