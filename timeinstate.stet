// Folds timed reports of states into time per state, visit lengths and counts of moves, and keeps
// unfinished visits and unobserved time separate.

pub module

import ./core/elapsed
import ./core/failures
import ./core/figures
import ./core/period_totals
import ./core/periods
import ./core/reliability
import ./core/summary
import ./core/timeline
import ./core/tracker
import ./core/visits

pub type BadPeriods = periods.BadPeriods
pub type Crossing = visits.Crossing
pub type Elapsed = elapsed.Elapsed
pub type Lifetime = timeline.Lifetime
pub type NeverReported = tracker.NeverReported
pub type NextState<State> = summary.NextState<State>
pub type NotOnOffer = periods.NotOnOffer
pub type OutOfOrder = timeline.OutOfOrder
pub type Period = periods.Period
pub type PeriodTotals<Entity, State> = period_totals.PeriodTotals<Entity, State>
pub type Periods = periods.Periods
pub type Reliability = reliability.Reliability
pub type Retired = timeline.Retired
pub type Role = failures.Role
pub type StateTotals = visits.StateTotals
pub type Summary<State> = summary.Summary<State>
pub type Timeline<State> = timeline.Timeline<State>
pub type Tracker<Entity, State> = tracker.Tracker<Entity, State>
pub type Visits = visits.Visits

// This is only for claims. `Summary.figures` is public, so that the proofs outside core/ can
// compare two summaries, and the type that it returns then has to be exported too.
pub type Figures = figures.Figures
