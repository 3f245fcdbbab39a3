import timeinstate { NextState }
import ./helpers { Machine, minute, timeline_of }

test "what comes next is listed commonest first, and ties in the order they were seen" {
  exits: List<Machine> = [:service, :idle, :broken, :idle]
  var timeline = timeline_of([(0, :running)])
  for at, state in exits {
    timeline.report(state, minute(at))
    timeline.report(:running, minute(at + 1))
  }

  summary = timeline.summary(minute(9))
  expect summary.next_states(:running) == [
    NextState { state: Machine.idle, count: 2, share: 0.5 },
    NextState { state: Machine.service, count: 1, share: 0.25 },
    NextState { state: Machine.broken, count: 1, share: 0.25 },
  ]

  expect summary.move_count(:idle, :running) == 2 and summary.move_count(:idle, :broken) == 0
}

test "a repeat isn't a move, and nor is a change across a silence" {
  timeline = timeline_of([(0, :running), (1, :running), (30, :broken), (60, :broken)], 10m)
  summary = timeline.summary(minute(60))
  expect summary.moves.is_empty() and summary.next_states(:running).is_empty()
}

test "a change at the very end of a lifetime is a move" {
  timeline = timeline_of([(0, :running), (10, :broken)], expires_after: 10m)
  expect timeline.summary(minute(10)).move_count(:running, :broken) == 1
}
