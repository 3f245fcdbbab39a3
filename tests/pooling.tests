import timeinstate { StateTotals, Summary, Visits }
import ./helpers { Machine, judged, minute, minutes, timeline_of }

// Each machine has a partial, a complete and an ongoing visit to `running`.
fn press() -> Summary<Machine> {
  timeline_of([(0, :running), (1, :idle), (2, :running), (4, :broken), (5, :running)])
    .summary(minute(50))
}

fn lathe() -> Summary<Machine> {
  timeline_of([(0, :running), (30, :broken), (31, :running), (39, :service), (40, :running)])
    .summary(minute(50))
}

fn pool(summaries: [Summary<Machine>]) -> Summary<Machine> {
  var pooled = Summary<Machine>.new()
  for summary in summaries { pooled.add(summary) }
  pooled
}

test "pooling keeps the kinds of visit apart, in any order or grouping" {
  pooled = each(
    pool([press(), lathe()]),
    pool([lathe(), press()]),
    pool([pool([]), pool([press(), lathe()]), pool([])]),
  )

  expect pooled.of(:running) == StateTotals {
    complete: Visits { count: 2, time: minutes(10), longest: minutes(8) },
    partial: Visits { count: 2, time: minutes(31), longest: minutes(30) },
    ongoing: Visits { count: 2, time: minutes(55), longest: minutes(45) },
  }

  expect pooled.of(:running).mean_visit() == minutes(5)
  expect pooled.move_count(:running, :broken) == 2 and pooled.move_count(:running, :service) == 1
}

test "a pool lists its states, and next states that tie, in the order that it met them" {
  pooled = pool([lathe(), press()])
  expect pooled.states.keys() == [:running, :broken, :service, :idle]
  expect pooled.next_states(:running).map(next => next.state) == [:broken, :service, :idle]
}

test "pools are equal if they have the same figures, whatever order they were added in" {
  expect pool([press(), lathe()]) == pool([lathe(), press()])
  expect pool([press(), lathe()]) != pool([press(), press()])
}

test "timelines with different lifetimes can be pooled" {
  reports: List<(Int, Machine)> = [(0, :running), (30, :broken)]
  expiring = timeline_of(reports, expires_after: 10m).summary(minute(40))
  pooled = pool([expiring, timeline_of(reports).summary(minute(40))])
  expect pooled.span == minutes(80) and pooled.unknown == minutes(20)
  expect pooled.of(:running).time() == minutes(40) and pooled.of(:broken).time() == minutes(20)
  expect pooled.moves.values() == [1]
  expect judged(pooled).failures == 2 and judged(pooled).found_down == 1
}
