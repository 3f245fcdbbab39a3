// A tracker follows each entity as a timeline would, from its first report to its removal.

import ../core/elapsed { Elapsed }
import ../core/failures { Role }
import ../core/summary { Summary }
import ../core/tracker { Tracker }
import ./terms { Effect, is_within }

// An entity's state, or none if it has never reported or its latest report has expired.
spec fn state_at(tracker: Tracker<Int, Int>, entity: Int, at: Moment) -> Int? {
  timeline = try tracker.timelines.get(entity)
  is_in_time = is_within(at - timeline.latest_report, timeline.expires_after)
  if is_in_time { timeline.latest_state() } else { none }
}

// An entity's first report starts one visit, which isn't complete, and makes no move.
pub fn first_summary(
  edit tracker: Tracker<Int, Int>,
  entity: Int,
  state: Int,
  at: Moment,
  now: Moment,
) -> Summary<Int> {
  require not tracker.timelines.has(entity)

  claim succeeds == (at <= now)
  claim if succeeds {
    result.span == Elapsed.from(now - at) and result.moves.is_empty()
  }

  claim if succeeds {
    every other: Int {
      result.of(other).visit_count() == Int(other == state) and result.of(other).complete.count == 0
    }
  }

  tracker.report(entity, state, at)
  tracker.summary(entity, now) else panic("the entity has just reported")
}

// From then on, a Tracker counts its visits and moves by the same rules as a Timeline.
pub fn effect_on_entity(
  edit tracker: Tracker<Int, Int>,
  entity: Int,
  state: Int,
  at: Moment,
) -> Effect {
  require tracker.timelines.has(entity)

  spec known = state_at(old tracker, entity, at)

  claim succeeds
    == (old tracker.timelines[entity].latest_report
      <= at
      <= ((old tracker).retired_at(entity) else at))
  claim if succeeds {
    every other: Int {
      is_new = other == state and known != state
      result.after.of(other).visit_count() == result.before.of(other).visit_count() + Int(is_new)
    }
  }

  claim if succeeds {
    every from: Int {
      every to: Int {
        is_counted = known == from and to == state and from != to
        result.after.move_count(from, to) == result.before.move_count(from, to) + Int(is_counted)
      }
    }
  }

  before = tracker.summary(entity, at) else panic("the entity has reported before")
  tracker.report(entity, state, at)
  spec reported = tracker.timelines[entity]
  prove reported.latest_state() == state and reported.latest_report == at

  after = tracker.summary(entity, at) else panic("the entity has just reported")

  prove every move: (Int, Int) {
    is_counted = known == move.0 and move.1 == state and move.0 != state
    (after.moves.get(move) else 0) == (before.moves.get(move) else 0) + Int(is_counted)
  }

  // Taking the reported state separately keeps the search short.
  prove after.of(state).visit_count() == before.of(state).visit_count() + Int(known != state)
  Effect { before, after }
}

// Follows a visit from the report that starts it, past the next one. It enters the average, with
// its exact length, if both were moves. Otherwise no average changes, however long you wait.
pub fn effect_of_visit(
  edit tracker: Tracker<Int, Int>,
  entity: Int,
  start: (Int, Moment),
  next: (Int, Moment),
  now: Moment,
) -> Effect {
  spec known = state_at(old tracker, entity, start.1)
  spec lifetime = old tracker.timelines.get(entity)?.expires_after
  spec length = next.1 - start.1
  spec is_seen_whole = known is not none and next.0 != start.0 and is_within(length, lifetime)
  spec earliest = old tracker.timelines.get(entity)?.latest_report else start.1
  spec latest = min(now, (old tracker).retired_at(entity) else now)

  claim succeeds == (earliest <= start.1 <= next.1 <= latest)
  claim if succeeds and known != start.0 {
    every state: Int {
      was = result.before.of(state).complete
      complete = result.after.of(state).complete
      if is_seen_whole and state == start.0 {
        complete.count == was.count + 1 and i128(complete.time) == i128(was.time) + length.micros()
      } else {
        complete == was
      }
    }
  }

  tracker.report(entity, start.0, start.1)
  spec started = tracker.timelines[entity]
  prove started.latest_state() == start.0 and started.latest_report == start.1
  prove known is none or started.expires_after == lifetime

  before = tracker.summary(entity, start.1) else panic("the entity has just reported")
  tracker.report(entity, next.0, next.1)
  spec ended = tracker.timelines[entity]
  prove ended.latest_state() == next.0 and ended.latest_report == next.1

  after = tracker.summary(entity, now) else panic("the entity has just reported")

  // The search is too long unless it takes these cases one at a time.
  prove if known != start.0 and not is_seen_whole {
    after.of(start.0).complete == before.of(start.0).complete
  }

  prove if known != start.0 and is_seen_whole {
    after.of(start.0).complete.count == before.of(start.0).complete.count + 1
  }

  prove if known != start.0 and is_seen_whole {
    i128(after.of(start.0).complete.time)
      == i128(before.of(start.0).complete.time) + length.micros()
  }

  Effect { before, after }
}

// An entity that's removed and reports again is just as it would be in a new tracker.
pub fn starts_afresh(
  edit tracker: Tracker<Int, Int>,
  entity: Int,
  state: Int,
  at: Moment,
  role_of: (fn(Int) -> Role)?,
) -> ProofOnly<Bool> {
  require tracker.timelines.has(entity)
  proved require identical(role_of, tracker.given_roles())

  claim succeeds and result

  var fresh =
    Tracker<Int, Int>.new(tracker.timelines[entity].expires_after, role_of, tracker.periods)
  fresh.report(entity, state, at)
  _ = tracker.remove(entity)
  tracker.report(entity, state, at)
  proof_only(identical(tracker.timelines.get(entity), fresh.timelines.get(entity)))
}

// A total that's refused can always be had for the moment that the refusal names.
pub fn earliest_total(tracker: Tracker<Int, Int>, at: Moment) -> Summary<Int> {
  claim succeeds

  tracker.total(at) catch refusal { tracker.total(refusal.latest_report) }
}
