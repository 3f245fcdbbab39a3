// Follows one entity from report to report. It keeps totals, and not the reports themselves.

import ./elapsed { Elapsed }
import ./summary { Summary }
import ./visits { VisitKind }

// A report or a summary was dated before a report that has already been counted.
pub data OutOfOrder { at: Moment, latest_report: Moment }

pub OutOfOrder is Shown {
  fn text(self) -> Text { "{@at} is before the latest report, at {@latest_report}" }
}

// The visit that the latest report belongs to.
type Visit<State: Key + Copy + Owned> { state: State, since: Moment, start_was_seen: Bool }

pub type Timeline<State: Key + Copy + Owned> {
  pub readonly latest_report: Moment,
  visit: Visit<State>,

  // All that happened before that visit.
  past: Summary<State>,
}

// Begins with an entity's first report. Nobody saw that visit start.
pub fn Timeline.new(state: State, at: Moment) -> Timeline<State> {
  Timeline {
    latest_report: at,
    visit: Visit { state, since: at, start_was_seen: false },
    past: Summary.new(),
  }
}

// Records that the entity was in a state at a moment. Reports with the same time count in the order
// that they're given.
pub fn Timeline.report(edit self, state: State, at: Moment) fails OutOfOrder {
  @check_order(at)

  if state != @visit.state {
    kind: VisitKind = if @visit.start_was_seen { :complete } else { :partial }
    @past.add_visit(@visit.state, kind, Elapsed.from(at - @visit.since))
    @visit = Visit { state, since: at, start_was_seen: true }
  }

  @latest_report = at
}

// Sums up the time from the first report to `at`. Later reports may still be dated before `at`.
pub fn Timeline.summary(self, at: Moment) -> Summary<State> fails OutOfOrder {
  @check_order(at)

  var summary = @past
  summary.add_visit(@visit.state, :ongoing, Elapsed.from(at - @visit.since))
  summary
}

// Totals can't be taken apart again, so there's no going back before the latest report.
fn Timeline.check_order(self, at: Moment) fails OutOfOrder {
  if at < @latest_report { fail OutOfOrder { at, latest_report: @latest_report } }
}
