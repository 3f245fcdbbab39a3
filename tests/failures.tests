import timeinstate { OutOfOrder, Reliability, Role, Summary, Timeline, Tracker }
import ./helpers { Machine, minute, minutes, role_of, timeline_of }

fn off_is_healthy(state: Machine) -> Role {
  if state == :off { :healthy } else { role_of(state) }
}

test "a machine that's broken after each of ten nights off has ten failures" {
  var reports = List<(Int, Machine)>()
  for day in 0..10 {
    midnight = day * 24 * 60
    reports.push((midnight + 8 * 60, :running))
    reports.push((midnight + 16 * 60, :off))
    reports.push((midnight + (24 + 7) * 60, :broken))
  }

  reliability = Reliability(timeline_of(reports).summary(minute((10 * 24 + 8) * 60)), role_of)
  expect reliability == Reliability {
    healthy: minutes(80 * 60),
    excused: minutes(150 * 60),
    down: minutes(10 * 60),
    failures: 10,
    down_after_excused: 10,
  }

  expect reliability.mean_time_between_failures() == minutes(8 * 60)
}

test "a machine that goes silent as it breaks has a failure, but makes no move" {
  timeline = timeline_of([(0, :running), (10, :running), (35, :broken)], expires_after: 10m)
  summary = timeline.summary(minute(40))
  reliability = Reliability(summary, role_of)
  expect reliability == Reliability {
    healthy: minutes(20),
    down: minutes(5),
    unknown: minutes(15),
    failures: 1,
    found_down: 1,
  }

  expect reliability.mean_time_between_failures() == minutes(20)
  expect summary.moves.is_empty()
  expect summary.of(:running).mean_visit() is none and summary.of(:broken).mean_visit() is none
}

const long_outage: List<(Int, Machine)> = [
  (0, :running),
  (60, :broken),
  (70, :off),
  (100, :broken),
  (110, :jammed),
  (120, :running),
]

test "an outage is one failure, through a night off and a second state that's down" {
  reliability = Reliability(timeline_of(long_outage).summary(minute(180)), role_of)
  expect reliability.failures == 1 and reliability.mean_time_between_failures() == minutes(120)
  expect reliability.availability() == 0.8
}

test "with other roles there's still an availability, but no count of failures" {
  summary = timeline_of(long_outage).summary(minute(180))
  reliability = Reliability(summary, off_is_healthy)
  expect reliability.availability() == 150.0 / 180.0
  expect reliability.failures is none and reliability.mean_time_between_failures() is none
}

test "any number of excused visits and silences may come before a failure" {
  timeline = timeline_of(
    [(0, :running), (5, :off), (30, :service), (35, :off), (60, :broken), (90, :broken)],
    expires_after: 10m,
  )

  reliability = Reliability(timeline.summary(minute(95)), role_of)
  expect reliability == Reliability {
    healthy: minutes(5),
    excused: minutes(25),
    down: minutes(15),
    unknown: minutes(50),
    failures: 1,
    found_down: 2,
  }

  expect reliability.mean_time_between_failures() == minutes(5)
}

test "a machine that was never healthy before it was down has had no failure" {
  timeline = timeline_of([(0, :off), (10, :broken), (20, :running), (50, :off)])
  reliability = Reliability(timeline.summary(minute(60)), role_of)
  expect reliability.failures == 0 and reliability.mean_time_between_failures() is none
  expect reliability.availability() == 0.75
}

test "a failure goes by the entity's own accepted reports, since it was last removed" {
  var tracker = Tracker<Text, Machine>.new(expires_after: none, role_of)
  tracker.report("press", :running, minute(0))
  tracker.report("press", :off, minute(10))
  tracker.report("lathe", :off, minute(10))
  tracker.report("lathe", :broken, minute(20))
  expect tracker.report("press", :broken, minute(5)) fails OutOfOrder { .. }
  expect Reliability(tracker.total(minute(25)), role_of).failures == 0

  tracker.report("press", :broken, minute(30))
  reliability = Reliability(tracker.total(minute(40)), role_of)
  expect reliability.failures == 1 and reliability.mean_time_between_failures() == minutes(10)

  tracker.report("press", :running, minute(45))
  _ = tracker.remove("press")
  tracker.report("press", :broken, minute(50))
  expect Reliability(tracker.total(minute(60)), role_of).failures == 0
}

// What may come between two reports, without saying whether the machine works.
type Interruption = off | service | silence

// A report that the machine is healthy or down, and what came before it.
data Sighting { interruptions: List<Interruption>, is_down: Bool, is_jam: Bool }

test "each change from healthy to down is one failure, whatever comes between" (
  sightings: List<Sighting>,
) {
  var tracker = Tracker<Int, Machine>.new(expires_after: 10m, role_of)
  var now = minute(0), changes = 0
  for index, sighting in sightings {
    for interruption in sighting.interruptions {
      match interruption {
        :off => tracker.report(0, :off, now)
        :service => tracker.report(0, :service, now)
        :silence => now += 1h
      }

      expect Reliability(tracker.total(now), role_of).failures == changes
    }

    down_state: Machine = if sighting.is_jam { :jammed } else { :broken }
    tracker.report(0, if sighting.is_down { down_state } else { :running }, now)
    if sighting.is_down and index > 0 and not sightings[index - 1].is_down { changes += 1 }
    expect Reliability(tracker.total(now), role_of).failures == changes
    now += 1m
  }
}

// The summary of a machine that runs, is in another state, and then breaks.
fn breakdown(between: Machine, take roles: (fn(Machine) -> Role)?) -> Summary<Machine> {
  var timeline = Timeline<Machine>.new(:running, minute(0), none, roles)
  timeline.report(between, minute(10))
  timeline.report(:broken, minute(20))
  timeline.summary(minute(30))
}

test "without roles there's no count, for the entity or for a pool that it's in" {
  var pool = Summary<Machine>.new()
  expect Reliability(pool, role_of).failures == 0

  uncounted = breakdown(:off, none)
  expect Reliability(uncounted, role_of).failures is none
  expect Reliability(uncounted, role_of).availability() == 0.5

  pool.add(uncounted)
  pool.add(breakdown(:off, role_of))
  expect Reliability(pool, role_of).failures is none
}

test "a pool keeps its count until two entities have different roles for a state they reported" {
  var pool = breakdown(:off, role_of)
  pool.add(breakdown(:service, off_is_healthy))
  expect Reliability(pool, role_of).failures == 2
  expect Reliability(pool, off_is_healthy).failures is none

  pool.add(breakdown(:off, off_is_healthy))
  expect Reliability(pool, role_of).failures is none
  expect Reliability(pool, off_is_healthy).failures is none
}

test "summaries of the same reports are equal unless their reported states had different roles" {
  expect breakdown(:service, role_of) == breakdown(:service, off_is_healthy)
  expect breakdown(:off, role_of) != breakdown(:off, off_is_healthy)
  expect breakdown(:off, role_of) != breakdown(:off, none)
  expect breakdown(:off, none) == breakdown(:off, none)
}
