import timeinstate { OutOfOrder, StateTotals, Timeline, Visits }
import ./helpers { minute, minutes, one_visit, timeline_of }

test "the first and the last visit count as time, but stay out of the average" {
  timeline = timeline_of([
    (0, :running),
    (50, :idle),
    (51, :running),
    (61, :idle),
    (62, :running),
    (82, :idle),
    (83, :running),
  ])

  summary = timeline.summary(minute(183))
  running = summary.of(:running)
  expect running == StateTotals {
    complete: Visits { count: 2, time: minutes(30), longest: minutes(20) },
    partial: one_visit(50),
    ongoing: one_visit(100),
  }

  expect running.time() == minutes(180) and summary.span == minutes(183)
  expect running.visit_count() == 4
  expect running.longest_stay() == minutes(100)
  expect running.mean_visit() == minutes(15)
}

test "a state with no complete visit has no average" {
  summary = timeline_of([(0, :running), (5, :idle)]).summary(minute(9))
  expect summary.of(each(:running, :idle, :broken)).mean_visit() is none
  expect summary.of(:broken) == StateTotals {}
  expect summary.states.keys() == [:running, :idle]
}

test "repeating a state continues its visit" {
  timeline = timeline_of([(0, :running), (1, :idle), (2, :idle), (2, :idle), (7, :running)])
  expect timeline.summary(minute(7)).of(:idle) == StateTotals { complete: one_visit(6) }
}

test "two changes with the same time make a visit of no length" {
  timeline = timeline_of([(0, :running), (5, :broken), (5, :running)])
  expect timeline.summary(minute(9)).of(:broken) == StateTotals { complete: one_visit(0) }
}

test "a late report is refused, and changes nothing" {
  var timeline = timeline_of([(0, :running), (5, :running)])
  before = timeline.summary(minute(9))
  expect timeline.report(:idle, minute(4)) fails OutOfOrder { .. }
  expect timeline.summary(minute(9)).states == before.states
}

test "a summary can't be dated before the latest report" {
  timeline = timeline_of([(0, :running), (5, :idle)])
  expect timeline.summary(minute(4)) fails OutOfOrder { .. }
  expect timeline.summary(minute(5)).span == minutes(5)
}

expect "{OutOfOrder { at: minute(4), latest_report: minute(5) }}"
  == "1970-01-01T00:04:00.000Z is before the latest report, at 1970-01-01T00:05:00.000Z"

data Job { product: Text, speed: Int }

test "a state can be a record of the user's own" {
  slow = Job { product: "bolts", speed: 1 }
  var timeline = Timeline.new(slow, minute(0), expires_after: none)
  timeline.report(Job { ..slow, speed: 2 }, minute(3))
  expect timeline.summary(minute(4)).of(slow).time() == minutes(3)
}
