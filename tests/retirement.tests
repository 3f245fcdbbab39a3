import timeinstate {
  Lifetime, NeverReported, NotOnOffer, OutOfOrder, Reliability, Retired, StateTotals, Summary,
  Timeline, Tracker,
}
import ./helpers { Machine, hours, judged, minute, minutes, one_visit, role_of, timeline_of }

test "retirement stops a timeline's span, and ends its last visit" {
  press = timeline_of([(0, :running)], periods: hours(), retired_at: 100)
  summary = press.summary(minute(each(100, 500)))
  expect summary.span == minutes(100) and summary.moves.is_empty()
  expect summary.of(:running) == StateTotals { partial: one_visit(100) }
  expect press.retired_at == minute(100)
}

test "a visit that retirement cuts short stays out of the average" {
  press = timeline_of([(0, :running), (70, :broken)], periods: hours(), retired_at: 100)
  summary = each(press.summary(minute(200)), press.period_summary(minute(60), minute(200)))
  expect summary.of(:broken) == StateTotals { partial: one_visit(30) }
  expect summary.of(:broken).mean_visit() is none
}

test "until its retirement, an entity is asked about and reports as before" {
  var press = timeline_of([(0, :running)], periods: hours(), retired_at: 100)
  early = press.summary(minute(40))
  expect early.span == minutes(40) and early.of(:running) == StateTotals { ongoing: one_visit(40) }

  press.report(:running, minute(70))
  press.report(:running, minute(100))
  refusal = Retired { at: minute(101), retired_at: minute(100) }
  expect press.report(:broken, minute(101)) fails Retired(refusal)
  expect press.report(:broken, minute(99)) fails OutOfOrder { .. }

  late = press.summary(minute(200))
  expect late.of(:running) == StateTotals { partial: one_visit(100) } and judged(late).failures == 0
}

test "a retirement before the latest report is refused, even if that was a repeat" {
  var press =
    timeline_of([(0, :running), (130, each(:running, :broken))], periods: hours(), retired_at: 150)
  before = press.summary(minute(200))
  refusal = OutOfOrder { at: minute(each(-1, 100, 129)), latest_report: minute(130) }
  expect press.retire(refusal.at) fails refusal
  expect press.retired_at == minute(150) and press.summary(minute(200)) == before

  press.retire(refusal.latest_report)
  expect press.summary(minute(200)).span == minutes(130)
}

test "a retired entity's periods on offer follow the moment of asking" {
  press = timeline_of([(0, :running)], periods: hours(), retired_at: 100)
  now = minute(250)
  starts = press.periods_on_offer(now).map(period => period.first_moment())
  expect starts == [60, 120, 180, 240].map(minute)
  expect starts.map(start => press.period_summary(start, now).span) == [40, 0, 0, 0].map(minutes)
  expect press.period_summary(minute(0), now) fails NotOnOffer { .. }
}

test "a period after the retirement is empty, with or without roles" {
  var press = each(
    Timeline<Machine>.new(:running, minute(0), 10m, role_of, hours()),
    Timeline<Machine>.new(:running, minute(0), none, periods: hours()),
  )

  press.retire(minute(each(0, 100, 120)))
  expect press.period_summary(minute(each(120, 180)), minute(200)) == Summary<Machine>.new()
}

test "a failure at the very moment of retirement counts, even on a boundary" {
  var press = timeline_of([(0, :running)], periods: hours(), retired_at: 120)
  press.report(:broken, minute(120))
  expect judged(press.summary(minute(200))).failures == 1

  last = press.period_summary(minute(120), minute(200))
  expect last.span == 0 and last.of(:broken) == StateTotals { partial: one_visit(0) }
  expect last.move_count(:running, :broken) == 1 and judged(last).failures == 1
  expect press.period_summary(minute(180), minute(200)) == Summary<Machine>.new()
}

fn workshop(expires_after: Lifetime? = none) -> Tracker<Text, Machine> {
  Tracker.new(expires_after, role_of, hours())
}

fn with_sold_press() -> Tracker<Text, Machine> {
  var tracker = workshop()
  tracker.report("press", :running, minute(0))
  tracker.retire("press", minute(100))
  tracker
}

fn with_repaired_press() -> Tracker<Text, Machine> {
  var tracker = workshop(expires_after: 1h)
  tracker.report("press", :running, minute(0))
  tracker.report("press", :broken, minute(20))
  for at in [50, 130] { tracker.report("press", :running, minute(at)) }
  tracker
}

test "a retired entity is still listed, with the figures of a lone timeline" {
  tracker = with_sold_press()
  now = minute(each(100, 500))
  summary = try tracker.summary("press", now)
  expect summary.span == minutes(100) and summary.moves.is_empty()
  expect summary.of(:running) == StateTotals { partial: one_visit(100) }
  expect summary == timeline_of([(0, :running)], periods: hours(), retired_at: 100).summary(now)
  expect tracker.timelines.keys() == ["press"] and tracker.retired_at("press") == minute(100)
}

test "a retired entity keeps its failures, and piles up no unknown time" {
  var tracker = with_repaired_press()
  tracker.retire("press", minute(150))

  summary = try tracker.summary("press", minute(1000))
  expect summary.span == minutes(150) and summary.unknown == minutes(20)
  expect summary.of(:running).time() == minutes(100) and summary.of(:broken).time() == minutes(30)
  expect judged(summary).failures == 1
  expect judged(summary).mean_time_between_failures() == minutes(100)
  expect summary.of(:broken).mean_visit() == minutes(30)
}

test "a retired entity stays in the totals, and adds nothing to later periods" {
  var tracker = with_repaired_press()
  for at in [140, 200] { tracker.report("lathe", :running, minute(at)) }
  tracker.retire("press", minute(150))

  now = minute(230)
  total = tracker.total(now)
  expect total.span == minutes(240) and total.of(:running).time() == minutes(190)
  expect judged(total).failures == 1

  during = tracker.period_total(minute(120), now)
  expect during.span == minutes(70)
  expect during.of(:running).time() == minutes(60) and during.unknown == minutes(10)

  after = tracker.period_total(minute(180), now)
  expect after.span == minutes(50) and after.of(:running).time() == minutes(50)

  press = try tracker.period_summary("press", minute(180), now)
  expect press.span == 0 and judged(press).failures == 0
}

test "a tracker takes reports up to a retirement, and says why it refuses a later one" {
  var tracker = with_sold_press()
  expect tracker.total(minute(40)).of(:running) == StateTotals { ongoing: one_visit(40) }
  for at in [70, 100] { tracker.report("press", :running, minute(at)) }

  refusal = Retired { at: minute(101), retired_at: minute(100) }
  expect tracker.report("press", :broken, minute(101)) fails Retired(refusal)
  expect "{refusal}"
    == "1970-01-01T01:41:00.000Z is after the retirement, at 1970-01-01T01:40:00.000Z"

  total = tracker.total(minute(200))
  expect total.of(:running).time() == minutes(100) and judged(total).failures == 0
}

test "retiring again corrects the moment, to a later one or an earlier one" {
  var tracker = with_sold_press()
  now = minute(200)
  tracker.retire("press", minute(160))
  expect tracker.summary("press", now)?.span == minutes(160)
  expect tracker.period_summary("press", minute(120), now)?.of(:running).time() == minutes(40)

  tracker.retire("press", minute(30))
  expect tracker.retired_at("press") == minute(30) and tracker.total(now).span == minutes(30)
}

test "a silence lasts until the retirement, and can fill a period" {
  var tracker = workshop(expires_after: 30m)
  tracker.report("press", :running, minute(0))
  tracker.retire("press", minute(100))

  summary = try tracker.summary("press", minute(200))
  expect summary.span == minutes(100) and summary.unknown == minutes(70)
  expect summary.of(:running).time() == minutes(30)

  silent = try tracker.period_summary("press", minute(60), minute(200))
  expect silent.span == minutes(40) and silent.unknown == minutes(40) and silent.states.is_empty()
  expect judged(silent).availability() is none and judged(silent).failures == 0
}

test "once a retirement is moved later, a refused report only counts if it's given again first" {
  var tracker = with_sold_press()
  expect tracker.report("press", :broken, minute(120)) fails Retired { .. }
  tracker.retire("press", minute(160))

  var reordered = copy tracker
  tracker.report("press", :broken, minute(120))
  tracker.report("press", :running, minute(150))
  reordered.report("press", :running, minute(150))
  refusal = OutOfOrder { at: minute(120), latest_report: minute(150) }
  expect reordered.report("press", :broken, minute(120)) fails OutOfOrder(refusal)

  now = minute(200)
  expect judged(try tracker.summary("press", now))
    == Reliability { healthy: minutes(130), down: minutes(30), failures: 1 }

  period = try tracker.period_summary("press", minute(120), now)
  expect period.span == minutes(40)
  expect judged(period) == Reliability { healthy: minutes(10), down: minutes(30), failures: 1 }

  unbroken = try reordered.summary("press", now)
  expect unbroken.of(:running) == StateTotals { partial: one_visit(160) }
  expect judged(unbroken).failures == 0
}

test "removing an entity forgets its retirement" {
  var tracker = with_sold_press()
  expect tracker.remove("press")?.retired_at == minute(100)
  expect tracker.retire("press", minute(100)) fails NeverReported {}
  tracker.report("press", :broken, minute(300))

  summary = try tracker.summary("press", minute(310))
  expect summary.span == minutes(10) and summary.of(:broken).time() == minutes(10)
  expect tracker.retired_at("press") is none
}

test "an entity that never reported can't be retired" {
  var tracker = workshop()
  expect tracker.retire("drill", minute(100)) fails NeverReported {}
  expect tracker.timelines.is_empty() and tracker.retired_at("drill") is none

  tracker.report("drill", :running, minute(120))
  expect tracker.summary("drill", minute(130))?.span == minutes(10)
  expect tracker.retired_at("drill") is none
}

test "a period's total follows a retirement's correction, a later report and a removal" {
  var tracker = workshop()
  tracker.report("press", :running, minute(0))
  tracker.retire("press", minute(10))
  tracker.report("lathe", :running, minute(400))
  expect oldest_period(tracker) == Reliability { failures: 0 }

  tracker.retire("press", minute(270))
  expect oldest_period(tracker) == Reliability { healthy: minutes(30), failures: 0 }

  tracker.report("press", :broken, minute(250))
  expect oldest_period(tracker)
    == Reliability { healthy: minutes(10), down: minutes(20), failures: 1 }

  _ = tracker.remove("press")
  expect oldest_period(tracker) == Reliability { failures: 0 }
}

// Period 240 as of minute 430, which has to be the same whichever way it's asked for.
fn oldest_period(tracker: Tracker<Text, Machine>) -> Reliability {
  total = tracker.period_total(minute(240), minute(430))
  expect tracker.period_totals(minute(430)).first()?.1 == total
  judged(total)
}
