# timeinstate

A Stet package that folds timed reports of states into time per state, visit lengths and counts of
moves, and keeps unfinished visits and unobserved time separate.
