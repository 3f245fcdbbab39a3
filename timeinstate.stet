// Folds timed reports of states into time per state, visit lengths and counts of moves, and keeps
// unfinished visits and unobserved time separate.

pub module

import ./core/elapsed

pub type Elapsed = elapsed.Elapsed
