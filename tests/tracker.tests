import timeinstate { Elapsed, OutOfOrder, StateTotals, Tracker, Visits }
import ./helpers { Machine, minute, minutes, one_visit }

// The lathe's reports arrive after the press's, though they're older.
fn workshop() -> Tracker<Text, Machine> {
  var tracker = Tracker<Text, Machine>.new(expires_after: 20m)
  tracker.report("press", :running, minute(10))
  tracker.report("press", :broken, minute(20))
  tracker.report("press", :running, minute(26))
  tracker.report("lathe", :running, minute(0))
  tracker.report("lathe", :broken, minute(1))
  tracker.report("lathe", :idle, minute(3))
  tracker
}

test "each entity's span begins at its own first report" {
  expect workshop().summary("press", minute(30))?.span == minutes(20)
  expect workshop().summary("lathe", minute(30))?.span == minutes(30)
  expect workshop().summary("drill", minute(30)) is none
}

test "the total pools times, visits and moves" {
  total = workshop().total(minute(30))
  expect total.span == minutes(50) and total.unknown == minutes(7)
  expect total.of(:broken).complete == Visits { count: 2, time: minutes(8), longest: minutes(6) }
  expect total.of(:idle) == StateTotals { partial: one_visit(20) }
  expect total.of(:running).ongoing == one_visit(4)
  expect total.move_count(:running, :broken) == 2
}

test "an empty tracker has an empty total" {
  tracker = Tracker<Int, Bool>.new(expires_after: none)
  expect tracker.total(minute(0)).span == 0 and tracker.latest_report() is none
}

test "a total that's too early names the moment that would do" {
  tracker = workshop()
  total = tracker.total(minute(2)) catch e { tracker.total(e.latest_report) }
  expect total.span == minutes(16 + 26)
}

test "a report from the far future blocks its entity and the total, until that's removed" {
  var tracker = workshop()
  tracker.report("lathe", :idle, minute(50_000_000))
  expect tracker.report("lathe", :running, minute(30)) fails OutOfOrder { .. }
  expect tracker.total(minute(30)) fails OutOfOrder { .. }
  tracker.report("press", :idle, minute(30))

  // The lathe's earlier history can't be read alone, and the earliest total is 95 years too long.
  expect tracker.summary("lathe", minute(30)) fails OutOfOrder { .. }
  expect tracker.total(minute(50_000_000)).span == minutes(2 * 50_000_000 - 10)

  expect tracker.remove("lathe")?.latest_report == minute(50_000_000)
  expect tracker.remove("lathe") is none
  tracker.report("lathe", :running, minute(30))
  expect tracker.total(minute(31)).span == minutes(22)
}

test "a removed entity takes its history with it, and starts afresh if it reports again" {
  var tracker = workshop()
  press = try tracker.remove("press")
  expect press.summary(minute(30)).of(:broken).complete == one_visit(6)

  total = tracker.total(minute(30))
  expect total.span == minutes(30) and total.of(:broken).complete == one_visit(2)
  expect total.move_count(:running, :broken) == 1 and tracker.latest_report() == minute(3)

  // Its old report wouldn't have expired yet, so this would have been a move.
  tracker.report("press", :idle, minute(28))
  fresh = try tracker.summary("press", minute(60))
  expect fresh.moves.is_empty() and fresh.states.keys() == [:idle]
  expect fresh.of(:idle) == StateTotals { partial: one_visit(20) } and fresh.unknown == minutes(12)
}

test "the last entity takes the place of one that's removed, which can reorder a tie" {
  var tracker = Tracker<Text, Machine>.new(expires_after: none)
  for entity in ["press", "lathe", "drill"] { tracker.report(entity, :running, minute(0)) }
  tracker.report("lathe", :idle, minute(1))
  tracker.report("drill", :broken, minute(2))
  expect tracker.total(minute(2)).next_states(:running).map(next => next.state) == [:idle, :broken]

  _ = tracker.remove("press")
  expect tracker.timelines.keys() == ["drill", "lathe"]
  expect tracker.total(minute(2)).next_states(:running).map(next => next.state) == [:broken, :idle]
}

test "a year of a large fleet adds up to more than a Duration holds" {
  year = 365 * 24h
  var tracker = Tracker<Int, Machine>.new(expires_after: none)
  for id in 0..40_000 { tracker.report(id, :running, Moment.epoch()) }
  total = tracker.total(Moment.epoch() + year)
  expect total.span == Elapsed.from(year) * 40_000 and total.of(:running).time() == total.span
}
