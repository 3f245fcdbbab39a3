import timeinstate {
  NotOnOffer, OutOfOrder, Period, Periods, Reliability, Role, StateTotals, Summary, Tracker,
}
import ./helpers { Machine, hours, judged, minute, minutes, role_of, timeline_of }

// The only states that these tests report.
const reported: List<Machine> = [:running, :off, :broken]

fn expect_minutes(
  summary: Summary<Machine>,
  running: Int = 0,
  off: Int = 0,
  broken: Int = 0,
  unknown: Int = 0,
) {
  expect reported.map(state => summary.of(state).time()) == [running, off, broken].map(minutes)
  expect summary.unknown == minutes(unknown)
  expect summary.span == minutes(running + off + broken + unknown)
}

// The visits to `running`, `off` and `broken`.
fn visits(summary: Summary<Machine>) -> List<Int> {
  reported.map(state => summary.of(state).visit_count())
}

test "half a shift of down time shows, after 90 days of running" {
  t = 90 * 24 * 60
  shifts = Periods.repeating(8h, start: minute(0), keep: 3)
  press = timeline_of(
    [(0, :running), (t + 60, :broken), (t + 300, :running), (t + 481, :running)],
    periods: shifts,
  )

  now = minute(t + 481)
  shift = press.period_summary(minute(t), now)
  expect_minutes(shift, running: 240, broken: 240)
  expect judged(shift).availability() == 0.5 and judged(shift).failures == 1
  expect judged(shift).mean_time_between_failures() == minutes(240)
  expect shift.of(:broken).mean_visit() == minutes(240)
  expect shift.of(:running).visit_count() == 1 and shift.of(:running).mean_visit() is none
  expect shift.of(:running).longest_stay() == minutes(t + 60)

  before = press.period_summary(minute(t - 480), now)
  expect_minutes(before, running: 480)
  expect visits(before) == [0, 0, 0]
  expect judged(before).availability() == 1.0 and judged(before).failures == 0

  expect press.period_summary(minute(t + 480), now).span == minutes(1)
  expect press.periods_on_offer(now)
    == [t - 480, t, t + 480].map(start => Period { start: minute(start), end: minute(start + 480) })
  expect press.summary(now).span == minutes(t + 481)

  expect press.period_summary(minute(each(t - 960, t + 960)), now) fails NotOnOffer { .. }
}

test "a repair that crosses two boundaries is one visit" {
  press =
    timeline_of([(0, :running), (50, :broken), (130, :running), (180, :off)], periods: hours())
  now = minute(200)

  first = press.period_summary(minute(0), now)
  expect_minutes(first, running: 50, broken: 10)
  expect visits(first) == [1, 0, 1] and first.states.all((_, totals) => totals.mean_visit() is none)
  expect first.moves.values() == [1] and judged(first).failures == 1
  expect first.of(:broken).longest_stay() == minutes(10)

  second = press.period_summary(minute(60), now)
  expect_minutes(second, broken: 60)
  expect visits(second) == [0, 0, 0] and second.moves.is_empty()
  expect judged(second) == Reliability { down: minutes(60), failures: 0, found_down: 0 }
  expect judged(second).availability() == 0.0
  expect second.of(:broken).longest_stay() == minutes(70)

  third = press.period_summary(minute(120), now)
  expect_minutes(third, running: 50, broken: 10)
  expect visits(third) == [1, 0, 0] and third.of(:running).mean_visit() == minutes(50)
  expect third.of(:broken).mean_visit() == minutes(80)
  expect third.of(:broken).longest_stay() == minutes(80)
  expect third.moves.size == 1 and third.move_count(:broken, :running) == 1

  fourth = press.period_summary(minute(180), now)
  expect_minutes(fourth, off: 20)
  expect fourth.moves.size == 1 and fourth.next_states(:running).map(next => next.state) == [:off]
  expect fourth.of(:running) == StateTotals {}

  var pool = first
  pool.add(third)
  expect_minutes(pool, running: 100, broken: 20)
  expect judged(pool).failures == 1
  expect pool.of(:broken).visit_count() == 1 and pool.of(:broken).mean_visit() == minutes(80)

  pool.add(second)
  pool.add(fourth)
  expect pool == press.summary(now)
}

test "asking closes nothing, and a failure after a silence is in the period of its report" {
  var press = timeline_of([(40, :running)], expires_after: 30m, periods: hours())
  expect_minutes(press.period_summary(minute(0), minute(100)), running: 20)
  expect_minutes(press.period_summary(minute(60), minute(100)), running: 10, unknown: 30)

  press.report(:running, minute(65))
  press.report(:broken, minute(180))
  now = minute(200)
  expiring = press.period_summary(minute(60), now)
  expect_minutes(expiring, running: 35, unknown: 25)
  expect visits(expiring) == [0, 0, 0] and expiring.of(:running).longest_stay() == minutes(55)

  silent = press.period_summary(minute(120), now)
  expect_minutes(silent, unknown: 60)
  expect judged(silent).availability() is none and judged(silent).failures == 0

  latest = press.period_summary(minute(180), now)
  expect_minutes(latest, broken: 20)
  expect latest.moves.is_empty() and judged(latest).failures == 1 and judged(latest).found_down == 1

  forgetful =
    timeline_of([(40, :running), (65, :running), (180, :broken)], 30m, periods: hours(keep: 1))
  expect forgetful.period_summary(minute(180), now) == latest
}

test "days can be of uneven length" {
  days = Periods.between([0, 1440, 2820].map(minute), keep: 10)
  press = timeline_of([(-30, :running), (2800, :broken), (2850, :running)], periods: days)
  now = minute(5000)
  summaries = press.periods_on_offer(now).map(day => press.period_summary(day.first_moment(), now))
  expect summaries.map(day => judged(day).failures) == [some(0), some(0), some(1), some(0)]
  expect_minutes(summaries[0], running: 30)
  expect_minutes(summaries[1], running: 1440)
  expect_minutes(summaries[2], running: 1360, broken: 20)
  expect_minutes(summaries[3], running: 2150, broken: 30)
  expect summaries[3].of(:broken).mean_visit() == minutes(50)
}

test "a report that's a thousand years of seconds ahead is taken at once" {
  seconds = Periods.repeating(1s, start: minute(0), keep: each(3, Int.max_value()))
  press = timeline_of([(0, :running), (365_000 * 24 * 60, :broken)], periods: seconds)
  now = press.latest_report
  latest = press.period_summary(now, now)
  expect latest.span == 0 and latest.moves.values() == [1] and judged(latest).failures == 1

  earlier = press.period_summary(now - each(1s, 2s), now)
  expect earlier.span.duration() == 1s and earlier.of(:running).time() == earlier.span
}

test "a moment of asking that's out of order is refused as that, whatever the period" {
  press = timeline_of([(0, :running), (70, :broken)], periods: hours())
  expect press.period_summary(minute(each(0, 600)), minute(69)) fails OutOfOrder { .. }
  expect press.periods_on_offer(minute(69)) fails OutOfOrder { .. }
}

test "with no periods chosen, none is on offer" {
  press = timeline_of([(0, :running)])
  expect press.periods_on_offer(minute(5)).is_empty()
  expect press.period_summary(minute(0), minute(5)) fails NotOnOffer { .. }
}

expect "{NotOnOffer { during: minute(9), at: minute(5) }}"
  == "the period that holds 1970-01-01T00:09:00.000Z isn't on offer as of 1970-01-01T00:05:00.000Z"

fn workshop(take roles: (fn(Machine) -> Role)?) -> Tracker<Text, Machine> {
  var tracker = Tracker<Text, Machine>.new(expires_after: none, role_of: roles, periods: hours())
  tracker.report("press", :running, minute(10))
  tracker.report("press", :off, minute(50))
  tracker.report("press", :broken, minute(70))
  tracker.report("lathe", :running, minute(65))
  tracker.report("lathe", :broken, minute(120))
  tracker.report("lathe", :running, minute(120))
  tracker
}

test "an entity adds nothing before its first report" {
  tracker = workshop(if each(true, false) { role_of } else { none })
  lathe = try tracker.period_summary("lathe", minute(0), minute(130))
  expect lathe == Summary.new() and lathe.span == 0 and judged(lathe).failures == 0
  expect tracker.period_total(minute(0), minute(130)).span == minutes(50)
}

test "a period's total pools the entities, apart from those that were removed" {
  var tracker = workshop(role_of)
  second = tracker.period_total(minute(60), minute(130))
  expect_minutes(second, running: 55, off: 10, broken: 50)
  expect judged(second).failures == 1 and judged(second).down_after_excused == 1

  third = tracker.period_total(minute(120), minute(130))
  expect_minutes(third, running: 10, broken: 10)
  expect judged(third).failures == 1 and third.of(:broken).visit_count() == 1
  expect third.of(:broken).mean_visit() == minutes(0)
  expect third.of(:broken).longest_stay() == minutes(60)

  _ = tracker.remove("press")
  remaining = tracker.period_total(minute(60), minute(130))
  expect_minutes(remaining, running: 55)
  expect judged(remaining).failures == 0
}

test "a period's total lists the states in the order of the entities, and not of time" {
  var tracker = Tracker<Text, Machine>.new(expires_after: none, role_of, hours())
  tracker.report("lathe", :service, minute(70))
  tracker.report("press", :running, minute(0))

  now = minute(100)
  total = each(tracker.period_total(minute(60), now), (try tracker.period_totals(now).last()).1)
  expect total.span == minutes(70) and total.states.keys() == [:service, :running]
  expect total.states.values().map(totals => totals.time()) == [30, 40].map(minutes)
  expect total.states.values().map(totals => totals.visit_count()) == [1, 0]
}

test "an entity that's ahead blocks a period's total, but not another entity's figures" {
  tracker = workshop(role_of)
  expect tracker.period_total(minute(60), minute(100)) fails OutOfOrder { .. }
  expect tracker.periods_on_offer(minute(100)) fails OutOfOrder { .. }
  expect_minutes(try tracker.period_summary("press", minute(60), minute(100)), off: 10, broken: 30)
}

test "a period has no count if a state from before it has another role, or if there were no roles" {
  counted = try workshop(role_of).period_summary("press", minute(60), minute(130))
  rejudged =
    Reliability(counted, state => if state == :running { :excused } else { role_of(state) })
  expect rejudged.excused == minutes(10) and rejudged.down == minutes(50)
  expect rejudged.failures is none
  expect judged(try workshop(none).period_summary("press", minute(60), minute(130))) == rejudged
}

test "a period that isn't on offer is refused, even if nothing has reported" {
  tracker = Tracker<Text, Machine>.new(expires_after: none, periods: hours(keep: 2))
  now = minute(130)
  expect tracker.periods_on_offer(now).map(period => period.first_moment()) == [60, 120].map(minute)
  expect tracker.period_total(minute(60), now) == Summary.new()
  expect tracker.period_summary("press", minute(60), now) is none

  during = minute(each(59, 180))
  expect tracker.period_total(during, now) fails NotOnOffer { .. }
  expect tracker.period_summary("press", during, now) fails NotOnOffer { .. }
}

test "a tracker with no periods offers none" {
  tracker = Tracker<Text, Machine>.new(expires_after: none)
  expect tracker.periods_on_offer(minute(5)).is_empty()
  expect tracker.period_totals(minute(5)).count() == 0
  expect tracker.period_total(minute(5), minute(5)) fails NotOnOffer { .. }
}

test "listing the periods is refused by the latest report of the entities that are left" {
  var tracker = Tracker<Text, Machine>.new(expires_after: none, role_of, periods: hours())
  tracker.report("press", :running, minute(0))
  tracker.report("lathe", :running, minute(500))
  now = minute(200)
  expect tracker.periods_on_offer(now) fails OutOfOrder { at: now, latest_report: minute(500) }

  _ = tracker.remove("lathe")
  expect tracker.periods_on_offer(now).map(period => period.first_moment())
    == [0, 60, 120, 180].map(minute)
  expect_minutes(tracker.period_total(minute(180), now), running: 20)

  tracker.report("press", :running, minute(230))
  expect tracker.periods_on_offer(now) fails OutOfOrder { at: now, latest_report: minute(230) }
}

test "the last period of a list never ends, and takes all later time" {
  listed = Periods.between([0, 60, 120].map(minute), keep: 4)
  press = timeline_of([(0, :running), (550, :broken)], periods: listed)
  now = minute(600)
  expect press.periods_on_offer(now).last() == Period { start: minute(120), end: none }

  last = press.period_summary(minute(each(120, 550)), now)
  expect_minutes(last, running: 430, broken: 50)
  expect judged(last).failures == 1
}

test "an empty list of boundaries makes one period, whose total is the overall one" {
  var tracker = Tracker<Text, Machine>.new(expires_after: none, role_of, Periods.between([], 4))
  tracker.report("press", :running, minute(-30))
  tracker.report("press", :broken, minute(500))

  total = tracker.total(minute(600))
  expect tracker.period_totals(minute(600)).list() == [(Period { start: none, end: none }, total)]
  expect_minutes(total, running: 530, broken: 100)
  expect judged(total).failures == 1
}
