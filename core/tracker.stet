// Follows many entities, with a Timeline for each.

import ./failures { Role, Roles, share_roles }
import ./moment_tree { MomentTree }
import ./period_totals { PeriodTotals }
import ./periods { NotOnOffer, Period, Periods }
import ./summary { Summary }
import ./timeline { Lifetime, OutOfOrder, Retired, Timeline }
import ./visits { Crossing, VisitKind }

// The entity to retire has never reported, or hasn't since it was removed.
pub data NeverReported {}

pub NeverReported is Shown {
  fn text(self) -> Text { "an entity that never reported can't be retired" }
}

pub type Tracker<Entity: Key + Copy + Owned, State: Key + Copy + Owned> {
  expires_after: Lifetime?,
  roles: Frozen<Roles<State>>?,
  pub readonly periods: Periods?,

  // Each entity that has reported, retired or not.
  pub readonly timelines: Map<Entity, Timeline<State>>,

  // The time of each one's latest report, at the same position.
  latest_reports: MomentTree,
}
  claim @latest_reports.moments.size == @timelines.size
  claim every position in 0..@timelines.size {
    @latest_reports.moments[position] == @timelines.value_at(position).latest_report
  }
  claim every _, timeline in @timelines { timeline.expires_after == @expires_after }
  claim every _, timeline in @timelines {
    identical(timeline.counter?.roles.role_of, @given_roles())
  }
  claim every _, timeline in @timelines { identical(timeline.chosen_periods(), @periods) }

// If `expires_after` is none, each report holds until its entity's next one. Failures are only
// counted if it's given `role_of`, and there are only figures by period if it's given `periods`.
pub fn Tracker.new(
  expires_after: Lifetime?,
  take role_of: (fn(State) -> Role)? = none,
  periods: Periods? = none,
) -> Tracker<Entity, State> {
  claim result.expires_after == expires_after and result.timelines.is_empty()
  claim identical(result.given_roles(), role_of) and identical(result.periods, periods)

  Tracker {
    expires_after,
    roles: share_roles(role_of),
    periods,
    timelines: Map(),
    latest_reports: MomentTree.new(),
  }
}

// Records that an entity was in a state at a moment. Each entity's reports have to be in order of
// time, but one entity may be ahead of another. Those with the same time count in the order that
// they're given, even if they were given before.
pub fn Tracker.report(edit self, entity: Entity, state: State, at: Moment)
    fails OutOfOrder | Retired {
  claim (fails OutOfOrder)
    == (old @timelines.get(entity) is some(before) and at < before.latest_report)
  claim (fails Retired) == ((old self).retired_at(entity) is some(retired_at) and retired_at < at)
  claim if fails Retired(refusal) {
    refusal.at == at and refusal.retired_at == @retired_at(entity)
  }

  claim if fails { identical(self, old self) }
  claim if fails OutOfOrder(refusal) {
    refusal.at == at and refusal.latest_report == @timelines.get(entity)?.latest_report
  }

  claim if succeeds {
    @timelines.get(entity) is some(after)
      and after.latest_report == at
      and after.latest_state() == state
      and after.first_report == (old @timelines.get(entity)?.first_report else at)
  }

  // The entity gets the visits, moves and failures that a Timeline of its own would.
  claim if succeeds {
    identical(
      @timelines[entity],
      if (old self).timelines.get(entity) is some(before) {
        with_report(before, state, at)
      } else {
        Timeline.new(state, at, @expires_after, @given_roles(), @periods)
      },
    )
  }

  claim @expires_after == old @expires_after and identical(@given_roles(), (old self).given_roles())
  claim identical(@periods, old @periods)
  claim every other: Entity {
    other == entity or identical(@timelines.get(other), (old self).timelines.get(other))
  }

  if @timelines.position(entity) is some(position) {
    @timelines.value_at(position).report(state, at)
    @latest_reports.advance(position, at)
  } else {
    @timelines[entity] = Timeline.with_shared_roles(state, at, @expires_after, @roles, @periods)
    @latest_reports.push(at)
  }
}

// Sums up one entity's time until `at`, or returns none if it has never reported.
pub fn Tracker.summary(self, entity: Entity, at: Moment) -> Summary<State>? fails OutOfOrder {
  claim if @timelines.get(entity) is some(timeline) {
    if at < timeline.latest_report {
      fails
    } else {
      succeeds and identical(result, some(timeline.summary(at)))
    }
  } else {
    succeeds and result is none
  }

  claim if fails OutOfOrder(refusal) {
    refusal.at == at and refusal.latest_report == @timelines.get(entity)?.latest_report
  }

  (try @timelines.get(entity)).summary(at)
}

// Pools the summaries of all the entities.
pub fn Tracker.total(self, at: Moment) -> Summary<State> fails OutOfOrder {
  claim fails == any _, timeline in @timelines { at < timeline.latest_report }
  claim if fails OutOfOrder(refusal) {
    refusal.at == at and refusal.latest_report == @latest_report()
  }

  claim if succeeds { is_total_of(result, @timelines.values(), at) }
  claim if succeeds { @has_pooled_failures(result, @timelines.values(), at) }

  @check_order(at)

  var total = Summary<State>.new()
  for index in 0..@timelines.size {
    invariant is_total_of(total, @timelines.values()[..index], at)
    invariant @has_pooled_failures(total, @timelines.values()[..index], at)

    total.add(@timelines.value_at(index).summary(at))
  }

  total
}

// The period that holds `at`, and those before it that are kept, oldest first.
pub fn Tracker.periods_on_offer(self, at: Moment) -> List<Period> fails OutOfOrder {
  claim fails == any _, timeline in @timelines { at < timeline.latest_report }
  claim if succeeds { result == (@periods?.on_offer(at) else []) }

  @check_order(at)
  @periods?.on_offer(at) else []
}

// Sums up one entity's time in the period that holds `during`, as of `at`, or returns none if it
// has never reported.
pub fn Tracker.period_summary(self, entity: Entity, during: Moment, at: Moment) -> Summary<State>?
    fails OutOfOrder | NotOnOffer {
  spec is_early = @timelines.get(entity) is some(timeline) and at < timeline.latest_report

  claim (fails OutOfOrder) == is_early
  claim succeeds == (not is_early and @periods?.is_on_offer(during, at) == true)
  claim if succeeds {
    if @timelines.get(entity) is some(timeline) {
      identical(result, some(timeline.period_summary(during, at)))
    } else {
      result is none
    }
  }

  if @timelines.get(entity) is some(timeline) { return timeline.period_summary(during, at) }
  @check_offer(during, at)
  none
}

// Pools all the entities' summaries of the period that holds `during`, as of `at`. That takes time
// for each entity, retired or not, so use `period_totals` to read every period.
pub fn Tracker.period_total(self, during: Moment, at: Moment) -> Summary<State>
    fails OutOfOrder | NotOnOffer {
  spec is_early = any _, timeline in @timelines { at < timeline.latest_report }

  claim (fails OutOfOrder) == is_early
  claim succeeds == (not is_early and @periods?.is_on_offer(during, at) == true)

  @check_order(at)
  @check_offer(during, at)

  var total = Summary<State>.new()
  for _, timeline in @timelines { total.add(timeline.period_summary(during, at)) }
  total
}

// An iterator over the periods on offer as of `at`, oldest first, each with its `period_total`. An
// entity takes no time for the periods before its first report or after its retirement.
pub fn Tracker.period_totals(self, at: Moment) -> PeriodTotals<Entity, State> fails OutOfOrder {
  claim fails == any _, timeline in @timelines { at < timeline.latest_report }

  PeriodTotals.new(@timelines, @periods_on_offer(at), at)
}

// The failure has the latest report of all, so that a caller can ask again for that moment.
fn Tracker.check_order(self, at: Moment) fails OutOfOrder {
  if @latest_report() is some(latest_report) and at < latest_report {
    fail OutOfOrder { at, latest_report }
  }
}

fn Tracker.check_offer(self, during: Moment, at: Moment) fails NotOnOffer {
  if @periods?.is_on_offer(during, at) != true { fail NotOnOffer { during, at } }
}

// The time of the latest report from any entity, which is the earliest that `total` accepts.
pub fn Tracker.latest_report(self) -> Moment? {
  claim (result is none) == @timelines.is_empty()
  claim if result is some(latest) {
    every _, timeline in @timelines { timeline.latest_report <= latest }
  }

  claim if result is some(latest) {
    any _, timeline in @timelines { timeline.latest_report == latest }
  }

  // Each question about the whole tracker starts here, so this mustn't search the entities.
  @latest_reports.latest()
}

// Stops an entity's observed span at a moment, and keeps its history. The moment can't be before
// its latest report. Calling this again corrects it.
pub fn Tracker.retire(edit self, entity: Entity, at: Moment) fails NeverReported | OutOfOrder {
  claim (fails NeverReported) == not (old self).timelines.has(entity)
  claim (fails OutOfOrder)
    == (old @timelines.get(entity) is some(before) and at < before.latest_report)
  claim if fails { identical(self, old self) }
  claim if fails OutOfOrder(refusal) {
    refusal.at == at and refusal.latest_report == @timelines.get(entity)?.latest_report
  }

  claim if succeeds {
    @retired_at(entity) == at
      and identical(@timelines[entity], (old self).timelines[entity].with_retirement(at))
  }

  claim @timelines.keys() == old @timelines.keys()
  claim @expires_after == old @expires_after and identical(@given_roles(), (old self).given_roles())
  claim identical(@periods, old @periods)
  claim every other: Entity {
    other == entity or identical(@timelines.get(other), (old self).timelines.get(other))
  }

  edit timeline = @timelines.get(entity) else fail NeverReported {}
  timeline.retire(at)
}

// The moment of an entity's retirement, even if that's still to come, or none if it has none.
pub fn Tracker.retired_at(self, entity: Entity) -> Moment? { @timelines.get(entity)?.retired_at }

// Forgets an entity, with its history and any retirement, and returns its timeline.
pub fn Tracker.remove(edit self, entity: Entity) -> Timeline<State>? {
  claim identical(result, (old self).timelines.get(entity))
  claim not @timelines.has(entity)
  claim @expires_after == old @expires_after and identical(@given_roles(), (old self).given_roles())
  claim identical(@periods, old @periods)
  claim every other: Entity {
    other == entity or identical(@timelines.get(other), (old self).timelines.get(other))
  }

  @latest_reports.swap_remove(try @timelines.position(entity))
  @timelines.swap_remove(entity)
}

// The claims above are written in terms of these definitions.

pub spec fn Tracker.given_roles(self) -> (fn(State) -> Role)? { @roles?.role_of }

// A claim can't make a call that edits its argument, so this reports to a copy.
fn with_report<State: Key + Copy + Owned>(
  timeline: Timeline<State>,
  state: State,
  at: Moment,
) -> Timeline<State> {
  var after = copy timeline
  after.report(state, at)
  after
}

// Whether each figure in `total` pools that figure from all the timelines' own summaries.
spec fn is_total_of<State: Key + Copy + Owned>(
  total: Summary<State>,
  timelines: [Timeline<State>],
  at: Moment,
) -> Bool {
  has_times = i128(total.span) == sum_over(timelines, at, own => i128(own.span))
    and i128(total.unknown) == sum_over(timelines, at, own => i128(own.unknown))

  has_moves = every from: State {
    every to: State {
      total.move_count(from, to) == sum_over(timelines, at, own => own.move_count(from, to))
    }
  }

  has_visits = every state: State {
    every kind: VisitKind {
      visits = total.of(state).of_kind(kind)
      visits.count == sum_over(timelines, at, own => own.of(state).of_kind(kind).count)
        and i128(visits.time)
          == sum_over(timelines, at, own => i128(own.of(state).of_kind(kind).time))
        and i128(visits.longest)
          == max_over(timelines, at, own => i128(own.of(state).of_kind(kind).longest))
    }
  }

  is_uncut = every state: State { total.of(state).crossing == Crossing {} }
  has_times and has_moves and has_visits and is_uncut
}

// Whether `total` has the sum of the timelines' failures, counted with the tracker's roles.
spec fn Tracker.has_pooled_failures(
  self,
  total: Summary<State>,
  timelines: [Timeline<State>],
  at: Moment,
) -> Bool {
  roles = @roles else return timelines.is_empty() == (total.failures is not none)
  total.failures is some(failures)
    and failures.count == sum_over(timelines, at, own => own.counted_failures())
    and every state: State {
      total.counted_role(state)
        == if total.states.has(state) { some(roles.role_of(state)) } else { none }
    }
}

spec fn sum_over<State: Key + Copy + Owned>(
  timelines: [Timeline<State>],
  at: Moment,
  figure: fn(Summary<State>) -> Int,
) -> Int {
  timelines.sum(timeline => if timeline.summary(at) returns own { figure(own) } else { 0 })
}

spec fn max_over<State: Key + Copy + Owned>(
  timelines: [Timeline<State>],
  at: Moment,
  figure: fn(Summary<State>) -> Int,
) -> Int {
  last = timelines.last() else return 0
  others = max_over(timelines[..timelines.size - 1], at, figure)
  if last.summary(at) returns own { max(others, figure(own)) } else { others }
}
