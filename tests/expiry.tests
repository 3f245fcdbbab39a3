import timeinstate { Elapsed, Lifetime, StateTotals, Timeline, Visits }
import ./helpers { minute, minutes, one_visit, timeline_of }

test "a lifetime has to be above zero" {
  expect Lifetime.of(each(0s, -1us)) is none
  expect Lifetime.of(1us) is not none
}

test "the time from an expiry to the next report is unknown" {
  timeline = timeline_of([(0, :running), (4, :running), (30, :idle)], expires_after: 10m)
  summary = timeline.summary(minute(32))
  expect summary.of(:running).time() == minutes(14) and summary.of(:idle).time() == minutes(2)
  expect summary.unknown == minutes(16) and summary.span == minutes(32)
}

test "repeating a state after an expiry starts a new visit, and neither one is complete" {
  timeline = timeline_of([(0, :idle), (1, :running), (20, :running), (23, :idle)], 10m)
  running = timeline.summary(minute(23)).of(:running)
  expect running.partial == Visits { count: 2, time: minutes(13), longest: minutes(10) }
  expect running.mean_visit() is none
}

test "a report holds to the very end of its lifetime, and no longer" {
  var timeline = timeline_of([(0, :running), (10, :running), (20, :running)], expires_after: 10m)
  on_time = timeline.summary(minute(30))
  expect on_time.of(:running) == StateTotals { ongoing: one_visit(30) } and on_time.unknown == 0

  timeline.report(:running, minute(30) + 1us)
  late = timeline.summary(minute(30) + 1us)
  expect late.of(:running) == StateTotals { partial: one_visit(30), ongoing: one_visit(0) }
  expect late.unknown == Elapsed.from(1us)
}

test "a summary shows a silence, but doesn't rule out a report that was on its way" {
  var timeline = timeline_of([(0, :idle), (1, :running)], expires_after: 10m)
  silent = timeline.summary(minute(60))
  expect silent.of(:running) == StateTotals { partial: one_visit(10) }
  expect silent.unknown == minutes(49)

  timeline.report(:idle, minute(8))
  expect timeline.summary(minute(60)).of(:running) == StateTotals { complete: one_visit(7) }
}

test "times at the ends of the calendar are exact" {
  first = Moment.epoch() - (1 << 59) * 1us
  last = Moment.epoch() + (1 << 59) * 1us
  lifetime: Lifetime = each(1us, 1h, last - first)
  var timeline = Timeline.new(true, first, lifetime)
  timeline.report(false, last)
  summary = timeline.summary(last)
  expect summary.span == Elapsed(1 << 60)
  expect summary.of(true).time() == Elapsed.from(lifetime)
  expect summary.unknown == summary.span - Elapsed.from(lifetime)
  expect summary.of(false) == StateTotals { ongoing: one_visit(0) }
}
