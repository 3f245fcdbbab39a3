import timeinstate { Elapsed, Reliability, Role, Timeline }
import ./helpers { Machine, minute, minutes, role_of, timeline_of }

test "excused and unknown time count neither way" {
  timeline = timeline_of(
    [(0, :running), (40, :broken), (55, :service), (70, :idle), (90, :broken), (95, :running)],
    expires_after: 1h,
  )

  reliability = Reliability(timeline.summary(minute(200)), role_of)
  expect reliability == Reliability {
    healthy: minutes(120),
    excused: minutes(15),
    down: minutes(20),
    unknown: minutes(45),
    failures: 2,
  }

  expect reliability.availability() == 6.0 / 7.0
  expect reliability.mean_time_between_failures() == minutes(60)
}

// The times go far beyond what a float holds exactly.
test "availability is from 0 to 1, and only down time takes from it" (
  healthy: u64,
  excused: u64,
  down: u64,
  unknown: u64,
) {
  scale = each(1, 1_000_000_007)
  reliability = Reliability {
    healthy: Elapsed(healthy) * scale + 1,
    excused: Elapsed(excused),
    down: Elapsed(down) * scale + 1,
    unknown: Elapsed(unknown),
  }

  expect reliability.availability() is some(share) and 0.0 < share <= 1.0
  expect Reliability { ..reliability, down: 0 }.availability() == 1.0
  expect Reliability { ..reliability, healthy: 0 }.availability() == 0.0
}

fn strict_role_of(state: Machine) -> Role {
  if state == :running { :healthy } else { :down }
}

test "one summary can be judged with different roles" {
  summary = timeline_of([(0, :running), (10, :idle), (20, :broken)]).summary(minute(40))
  strict = Reliability(summary, strict_role_of)
  expect Reliability(summary, role_of).availability() == 0.5
  expect strict.availability() == 0.25
  expect strict.failures is none and strict.found_down == 0
}

test "a move between two states that are down is part of the same outage" {
  var timeline =
    Timeline<Machine>.new(:running, minute(0), expires_after: none, role_of: strict_role_of)
  timeline.report(:idle, minute(10))
  timeline.report(:broken, minute(20))
  expect Reliability(timeline.summary(minute(40)), strict_role_of).failures == 1
}

test "an outage that's interrupted by excused time or a silence is one failure" {
  timeline = timeline_of(
    [(0, :running), (5, :broken), (6, :service), (7, :broken), (99, :broken)],
    expires_after: 10m,
  )

  reliability = Reliability(timeline.summary(minute(100)), role_of)
  expect reliability.failures == 1
  expect reliability.down_after_excused == 1 and reliability.found_down == 1
  expect reliability.mean_time_between_failures() == minutes(5)
}

test "a failure counts even if it took no time to mend" {
  timeline = timeline_of([(0, :running), (5, :broken), (5, :running)])
  reliability = Reliability(timeline.summary(minute(9)), role_of)
  expect reliability.down == 0 and reliability.mean_time_between_failures() == minutes(9)
}

test "the mean time between failures is rounded down to a microsecond" {
  reliability = Reliability { healthy: Elapsed.from(each(9us, 10us, 11us)), down: 1, failures: 3 }
  expect reliability.mean_time_between_failures() == Elapsed.from(3us)
}

test "a machine that was only seen broken is never available, but has no known failure" {
  reliability = Reliability(timeline_of([(0, :broken)]).summary(minute(5)), role_of)
  expect reliability.availability() == 0.0 and reliability.found_down == 1
  expect reliability.mean_time_between_failures() is none
}

test "with nothing to go on, there are no figures" {
  summary = each(
    timeline_of([(0, :service)]).summary(minute(5)),
    timeline_of([(0, :running)]).summary(minute(0)),
  )

  reliability = Reliability(summary, role_of)
  expect reliability.availability() is none and reliability.mean_time_between_failures() is none
}
