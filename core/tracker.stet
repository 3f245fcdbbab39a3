// Follows many entities, with a Timeline for each.

import ./summary { Summary }
import ./timeline { Lifetime, OutOfOrder, Timeline }

pub type Tracker<Entity: Key + Copy + Owned, State: Key + Copy + Owned> {
  expires_after: Lifetime?,

  // Each entity that has reported.
  pub readonly timelines: Map<Entity, Timeline<State>>,
}
  claim every _, timeline in @timelines { timeline.expires_after == @expires_after }

// If `expires_after` is none, each report holds until its entity's next one.
pub fn Tracker.new(expires_after: Lifetime?) -> Tracker<Entity, State> {
  Tracker { expires_after, timelines: Map() }
}

// Records that an entity was in a state at a moment. Each entity's reports have to be in order of
// time, but one entity may be ahead of another.
pub fn Tracker.report(edit self, entity: Entity, state: State, at: Moment) fails OutOfOrder {
  claim fails == (old @timelines.get(entity) is some(before) and at < before.latest_report)
  claim if fails { identical(self, old self) }
  claim if succeeds {
    @timelines.get(entity) is some(after)
      and after.latest_report == at
      and after.latest_state() == state
      and after.first_report == (old @timelines.get(entity)?.first_report else at)
  }

  claim every other: Entity {
    other == entity or identical(@timelines.get(other), (old self).timelines.get(other))
  }

  if edit @timelines.get(entity) is some(timeline) {
    timeline.report(state, at)
  } else {
    @timelines[entity] = Timeline.new(state, at, @expires_after)
  }
}

// Sums up one entity's time until `at`, or returns none if it has never reported.
pub fn Tracker.summary(self, entity: Entity, at: Moment) -> Summary<State>? fails OutOfOrder {
  claim if @timelines.get(entity) is some(timeline) {
    if at < timeline.latest_report {
      fails
    } else {
      succeeds and identical(result, some(timeline.summary(at)))
    }
  } else {
    succeeds and result is none
  }

  (try @timelines.get(entity)).summary(at)
}

// Pools the summaries of all the entities.
pub fn Tracker.total(self, at: Moment) -> Summary<State> fails OutOfOrder {
  // The failure has the latest report of all, so that a caller can ask again for that moment.
  if @latest_report() is some(latest_report) and at < latest_report {
    fail OutOfOrder { at, latest_report }
  }

  var total = Summary<State>.new()
  for _, timeline in @timelines { total.add(timeline.summary(at)) }
  total
}

// The time of the latest report from any entity, which is the earliest that `total` accepts.
pub fn Tracker.latest_report(self) -> Moment? {
  @timelines.map((_, timeline) => timeline.latest_report).max()
}

// Forgets an entity, such as a machine that was retired, and returns its timeline.
pub fn Tracker.remove(edit self, entity: Entity) -> Timeline<State>? {
  @timelines.swap_remove(entity)
}
