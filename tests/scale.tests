// Work that grows much faster than its input takes these tests past a test's limit.

import timeinstate { Timeline }
import ./helpers { minute }

test "what comes next can be read for each of 100,000 jobs" {
  jobs = 100_000
  var timeline = Timeline.new(0, minute(0), expires_after: none)
  for job in 1..=jobs { timeline.report(job, minute(job)) }

  summary = timeline.summary(minute(jobs))
  for job in 0..jobs {
    expect summary.next_states(job).map(next => next.state) == [job + 1]
  }
}
