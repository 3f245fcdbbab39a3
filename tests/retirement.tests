import timeinstate {
  Lifetime, NotOnOffer, OutOfOrder, Periods, Reliability, Retired, StateTotals, Summary, Timeline,
}
import ./helpers { Machine, minute, minutes, one_visit, role_of }

fn hours() -> Periods { Periods.repeating(1h, start: minute(0), keep: 4) }
fn judged(summary: Summary<Machine>) -> Reliability { Reliability(summary, role_of) }

// Each report is a minute and a state.
fn retired_timeline(
  reports: [(Int, Machine)],
  retired_at: Int,
  expires_after: Lifetime? = none,
) -> Timeline<Machine> {
  var timeline = Timeline.new(reports[0].1, minute(reports[0].0), expires_after, role_of, hours())
  for (at, state) in reports[1..] { timeline.report(state, minute(at)) }
  timeline.retire(minute(retired_at))
  timeline
}

test "retirement stops a timeline's span, and ends its last visit" {
  press = retired_timeline([(0, :running)], retired_at: 100)
  summary = press.summary(minute(each(100, 500)))
  expect summary.span == minutes(100) and summary.moves.is_empty()
  expect summary.of(:running) == StateTotals { partial: one_visit(100) }
  expect press.retired_at == minute(100)
}

test "a visit that retirement cuts short stays out of the average" {
  press = retired_timeline([(0, :running), (70, :broken)], retired_at: 100)
  summary = each(press.summary(minute(200)), press.period_summary(minute(60), minute(200)))
  expect summary.of(:broken) == StateTotals { partial: one_visit(30) }
  expect summary.of(:broken).mean_visit() is none
}

test "until its retirement, an entity is asked about and reports as before" {
  var press = retired_timeline([(0, :running)], retired_at: 100)
  early = press.summary(minute(40))
  expect early.span == minutes(40) and early.of(:running) == StateTotals { ongoing: one_visit(40) }

  press.report(:running, minute(70))
  press.report(:running, minute(100))
  refusal = Retired { at: minute(101), retired_at: minute(100) }
  expect press.report(:broken, minute(101)) fails Retired(refusal)
  expect press.report(:broken, minute(99)) fails OutOfOrder { .. }

  late = press.summary(minute(200))
  expect late.of(:running) == StateTotals { partial: one_visit(100) } and judged(late).failures == 0
}

test "a retirement before the latest report is refused, even if that was a repeat" {
  var press = retired_timeline([(0, :running), (130, each(:running, :broken))], retired_at: 150)
  before = press.summary(minute(200))
  refusal = OutOfOrder { at: minute(each(-1, 100, 129)), latest_report: minute(130) }
  expect press.retire(refusal.at) fails refusal
  expect press.retired_at == minute(150) and press.summary(minute(200)) == before

  press.retire(refusal.latest_report)
  expect press.summary(minute(200)).span == minutes(130)
}

test "a retired entity's periods on offer follow the moment of asking" {
  press = retired_timeline([(0, :running)], retired_at: 100)
  now = minute(250)
  starts = press.periods_on_offer(now).map(period => period.first_moment())
  expect starts == [60, 120, 180, 240].map(minute)
  expect starts.map(start => press.period_summary(start, now).span) == [40, 0, 0, 0].map(minutes)
  expect press.period_summary(minute(0), now) fails NotOnOffer { .. }
}

test "a period after the retirement is empty, with or without roles" {
  var press = each(
    Timeline<Machine>.new(:running, minute(0), 10m, role_of, hours()),
    Timeline<Machine>.new(:running, minute(0), none, periods: hours()),
  )

  press.retire(minute(each(0, 100, 120)))
  expect press.period_summary(minute(each(120, 180)), minute(200)) == Summary<Machine>.new()
}

test "a failure at the very moment of retirement counts, even on a boundary" {
  var press = retired_timeline([(0, :running)], retired_at: 120)
  press.report(:broken, minute(120))
  expect judged(press.summary(minute(200))).failures == 1

  last = press.period_summary(minute(120), minute(200))
  expect last.span == 0 and last.of(:broken) == StateTotals { partial: one_visit(0) }
  expect last.move_count(:running, :broken) == 1 and judged(last).failures == 1
  expect press.period_summary(minute(180), minute(200)) == Summary<Machine>.new()
}
