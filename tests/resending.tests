// What README.md says about sending reports again.

import timeinstate { OutOfOrder, Reliability, Tracker }
import ./helpers { Machine, minute, minutes, role_of }

// Each report is a minute and a state.
const batch: List<(Int, Machine)> = [(0, :running), (60, :running), (60, :broken)]

fn tracker_after(reports: [(Int, Machine)]) -> Tracker<Text, Machine> {
  var tracker = Tracker<Text, Machine>.new(expires_after: none, role_of)
  for (at, state) in reports { tracker.report("press", state, minute(at)) }
  tracker
}

test "reports at the latest time count again if they're sent again" {
  var tracker = tracker_after(batch)
  once = tracker.total(minute(180))
  expect Reliability(once, role_of).failures == 1 and once.of(:broken).mean_visit() is none

  expect tracker.report("press", batch[0].1, minute(batch[0].0)) fails OutOfOrder { .. }
  for (at, state) in batch[1..] { tracker.report("press", state, minute(at)) }

  twice = tracker.total(minute(180))
  expect Reliability(twice, role_of).failures == 2
  expect Reliability(twice, role_of).mean_time_between_failures() == minutes(30)
  expect twice.of(:broken).mean_visit() == minutes(0)
}

test "a batch that stopped between two reports with one time can't be resumed by time" {
  var tracker = tracker_after(batch[..2])
  expect batch.all(((at, _)) => minute(at) <= tracker.timelines["press"].latest_report)
  expect Reliability(tracker.total(minute(180)), role_of).failures == 0

  for (at, state) in batch[2..] { tracker.report("press", state, minute(at)) }
  expect Reliability(tracker.total(minute(180)), role_of).failures == 1
}
