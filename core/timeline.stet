// Follows one entity from report to report. It keeps totals, and not the reports themselves.

import ./elapsed { Elapsed }
import ./failures {
  FailureCounter, Role, Roles, Verdict, failures_in, last_unexcused_role, share_roles,
}
import ./figures { Figures }
import ./ledger { Change, Ledger }
import ./moves { Exits, Moves, add_move, are_in_step }
import ./periods { NotOnOffer, Period, Periods }
import ./segment { Segment }
import ./summary { Summary }
import ./tally { Tally }
import ./visits { Crossing, StateTotals, VisitKind }

// How long a report is believed, if no other follows it.
pub type Lifetime = Duration where it > 0s

// A report, a retirement or a summary was dated before a report that has already been counted.
pub data OutOfOrder { at: Moment, latest_report: Moment }

pub OutOfOrder is Shown {
  fn text(self) -> Text { "{@at} is before the latest report, at {@latest_report}" }
}

// A report was dated after its entity's retirement.
pub data Retired { at: Moment, retired_at: Moment }

pub Retired is Shown {
  fn text(self) -> Text { "{@at} is after the retirement, at {@retired_at}" }
}

// The visit that the latest report belongs to.
type Visit<State: Key + Copy + Owned> { state: State, since: Moment, start_was_seen: Bool }

pub type Timeline<State: Key + Copy + Owned> {
  pub readonly expires_after: Lifetime?,
  pub readonly first_report: Moment,
  pub readonly latest_report: Moment,
  visit: Visit<State>,

  // Where the observed span stops, which may be still to come. It's none until `retire` is called.
  pub readonly retired_at: Moment?,

  // The visits and silences before the latest visit.
  past: Tally<State>,

  // The exits could be worked out for each summary, but copying them is faster.
  moves: Moves<State>,
  exits: Exits<State>,

  // This is none if no roles were given.
  internal readonly counter: FailureCounter<State>?,

  // This is none if no periods were chosen, and the box keeps it from taking up room then.
  ledger: Box<Ledger<State>>?,
}
  claim @first_report <= @visit.since <= @latest_report
  claim not @is_retired_before(@latest_report)
  claim @past.span == Elapsed.from(@visit.since - @first_report)
  claim are_in_step(@moves, @exits)
  claim if @ledger is some(ledger) {
    ledger.first_start == @first_report and ledger.latest_start == @visit.since
  }

// Begins with an entity's first report. Nobody saw that visit start. If `expires_after` is none,
// each report holds until the next, which suits a source that only reports changes. Failures are
// only counted if it's given `role_of`, and there are only figures by period if it's given
// `periods`.
pub fn Timeline.new(
  state: State,
  at: Moment,
  expires_after: Lifetime?,
  take role_of: (fn(State) -> Role)? = none,
  periods: Periods? = none,
) -> Timeline<State> {
  claim result.first_report == at and result.latest_report == at
  claim result.expires_after == expires_after and result.retired_at is none
  claim identical(result.chosen_periods(), periods)
  claim result.visit == Visit { state, since: at, start_was_seen: false }
  claim result.past.states.is_empty() and result.moves.is_empty()

  Timeline.with_shared_roles(state, at, expires_after, share_roles(role_of), periods)
}

// The same as `new`, for a tracker, whose timelines all share its roles.
internal fn Timeline.with_shared_roles(
  state: State,
  at: Moment,
  expires_after: Lifetime?,
  roles: Frozen<Roles<State>>?,
  periods: Periods?,
) -> Timeline<State> {
  var counter = roles.map(shared => FailureCounter { roles: shared })
  if edit counter is some(started) { started.report(state) }

  Timeline {
    expires_after,
    first_report: at,
    latest_report: at,
    visit: Visit { state, since: at, start_was_seen: false },
    retired_at: none,
    past: Tally.new(),
    moves: Map(),
    exits: Map(),
    counter,
    ledger: periods.map(chosen => Box.of(Ledger<State>.new(chosen, at))),
  }
}

// The state in the latest report, even if that has expired.
pub fn Timeline.latest_state(self) -> State { @visit.state }

// Records that the entity was in a state at a moment. Reports with the same time count in the order
// that they're given, even if they were given before.
pub fn Timeline.report(edit self, state: State, at: Moment) fails OutOfOrder | Retired {
  claim (fails OutOfOrder) == (at < old @latest_report)
  claim (fails Retired) == (old self).is_retired_before(at)
  claim if fails OutOfOrder(refusal) { refusal == OutOfOrder { at, latest_report: @latest_report } }
  claim if fails Retired(refusal) { refusal.at == at and refusal.retired_at == @retired_at }
  claim if fails { identical(self, old self) } else { @latest_report == at }
  claim @first_report == old @first_report and @expires_after == old @expires_after
  claim identical(@chosen_periods(), (old self).chosen_periods()) and @retired_at == old @retired_at

  spec silence = (old self).silence_until(at)
  spec is_move = silence == 0s and state != old @visit.state

  claim if succeeds { @past.unknown == old @past.unknown + Elapsed.from(silence) }

  claim if succeeds {
    every move: (State, State) {
      is_counted = is_move and move == (old @visit.state, state)
      (@moves.get(move) else 0) == (old @moves.get(move) else 0) + Int(is_counted)
    }
  }

  // A repeat that's in time continues the visit. Any other report ends it and starts another, and
  // only a move lets that end and that start be seen.
  claim if succeeds {
    if silence == 0s and state == old @visit.state {
      @visit == old @visit and identical(@past, old @past) and identical(@moves, old @moves)
    } else {
      @visit == Visit { state, since: at, start_was_seen: is_move }
        and (old self).has_counted_visit(
          each => @past.of(each),
          if is_move and old @visit.start_was_seen { :complete } else { :partial },
          at,
        )
    }
  }

  // No average changes unless both the visit's start and its end were seen.
  claim if not (is_move and old @visit.start_was_seen) {
    every other: State {
      @past.of(other).complete == (old self).past.of(other).complete
    }
  }

  // A period that ended before the previous report is left as it was.
  claim every during: Moment {
    if succeeds and (old self).is_settled(during, at) {
      @period_failures(during) == (old self).period_failures(during)
        and every move: (State, State) {
          @reported_figures(during, move) == (old self).reported_figures(during, move)
        }
    }
  }

  @check_order(at)
  if @retirement_before(at) is some(retired_at) { fail Retired { at, retired_at } }

  verdict: Verdict? = if edit @counter is some(counter) { counter.report(state) } else { none }
  var segment = @segment_until(at)
  is_in_time = segment.kind == :ongoing
  if not is_in_time or state != @visit.state {
    segment.kind = if is_in_time and @visit.start_was_seen { :complete } else { :partial }
    @past.add_segment(@visit.state, segment)
    if is_in_time { add_move(edit @moves, edit @exits, @visit.state, state) }

    if edit @ledger is some(ledger) {
      ledger.record(@visit.state, state, Change { ended: segment, is_move: is_in_time, verdict })
    }

    @visit = Visit { state, since: at, start_was_seen: is_in_time }
  }

  @latest_report = at
}

// Stops the observed span at a moment, and keeps the history. The moment can't be before the latest
// report. Calling this again corrects it.
pub fn Timeline.retire(edit self, at: Moment) fails OutOfOrder {
  claim fails == (at < old @latest_report)
  claim if fails OutOfOrder(refusal) { refusal == OutOfOrder { at, latest_report: @latest_report } }
  claim identical(self, if fails { old self } else { (old self).with_retirement(at) })

  // What has been reported of each period is left as it was.
  claim every during: Moment {
    @period_failures(during) == (old self).period_failures(during) and every move: (State, State) {
      @reported_figures(during, move) == (old self).reported_figures(during, move)
    }
  }

  @check_order(at)

  // The latest visit is left open, since a report or a correction may still change how it ends.
  @retired_at = at
}

// Sums up the time from the first report to `at`, or to the retirement if that comes first. Later
// reports may still be dated before `at`.
pub fn Timeline.summary(self, at: Moment) -> Summary<State> fails OutOfOrder {
  spec end = @span_end(at)

  claim fails == (at < @latest_report)
  claim if fails OutOfOrder(refusal) { refusal == OutOfOrder { at, latest_report: @latest_report } }
  claim if succeeds {
    result.span == Elapsed.from(end - @first_report)
      and result.unknown == @past.unknown + Elapsed.from(@silence_until(end))
      and identical(result.moves, @moves)
  }

  // The latest visit's end wasn't seen, so it's never taken for a complete one.
  claim if succeeds {
    @has_counted_visit(
      state => result.of(state),
      if @silence_until(end) > 0s or @retired_at == end { :partial } else { :ongoing },
      end,
    )
  }

  // Nothing in a whole history is cut at a boundary.
  claim if succeeds {
    every state: State { result.of(state).crossing == Crossing {} }
  }

  // However long you wait, no average changes without a report.
  claim if succeeds {
    every state: State { result.of(state).complete == @past.of(state).complete }
  }

  claim if succeeds {
    every state: State {
      result.states.has(state) == (state == @visit.state or @past.states.has(state))
    }
  }

  // The count comes with the role of each state that was reported, and of no others.
  claim if succeeds { result.failures?.count == @counter?.count }
  claim if succeeds and @counter is some(counter) {
    every state: State {
      result.counted_role(state)
        == if result.states.has(state) { some(counter.roles.role_of(state)) } else { none }
    }
  }

  @check_order(at)

  segment = @observed_segment(at)
  var summary = Summary.from_tally(@past, @moves, @exits)
  summary.add_visit(@visit.state, segment.kind, segment.visit_length())
  summary.add_unknown(segment.silence())
  if @counter is some(counter) { summary.count_failures(counter.count, counter.roles.value) }
  summary
}

// The period that holds `at`, and those before it that are kept, oldest first.
pub fn Timeline.periods_on_offer(self, at: Moment) -> List<Period> fails OutOfOrder {
  claim fails == (at < @latest_report)
  claim if succeeds { result == (@chosen_periods()?.on_offer(at) else []) }

  @check_order(at)
  @ledger?.periods.on_offer(at) else []
}

// Sums up the period that holds `during`, as of `at`. Like `summary`, it closes nothing.
pub fn Timeline.period_summary(self, during: Moment, at: Moment) -> Summary<State>
    fails OutOfOrder | NotOnOffer {
  claim (fails OutOfOrder) == (at < @latest_report)
  claim succeeds == (at >= @latest_report and @chosen_periods()?.is_on_offer(during, at) == true)

  // Summary's own claims say that the states' times and the unknown time add up to this.
  claim if succeeds and @chosen_periods() is some(periods) {
    result.span == Elapsed.from(periods.holding(during).overlap(@first_report, @span_end(at)))
  }

  // A period that starts after the retirement is empty.
  claim if succeeds
      and @chosen_periods() is some(periods)
      and @is_retired_before(periods.holding(during).first_moment()) {
    identical(result, Summary<State>.new())
  }

  // Once a period is settled, the moment of asking makes no difference to it.
  claim if succeeds and @is_settled(during, at) {
    every move: (State, State) { result.figures(move) == @reported_figures(during, move) }
  }

  claim if succeeds and @counter is some(counter) {
    result.failures?.count == @period_failures(during) and every state: State {
      (result.counted_role(state) else counter.roles.role_of(state)) == counter.roles.role_of(state)
    }
  }

  @check_order(at)
  ledger = @ledger else fail NotOnOffer { during, at }
  if not ledger.periods.is_on_offer(during, at) { fail NotOnOffer { during, at } }

  period = ledger.periods.holding(during)
  if @is_period_before_first_report(period) or @is_period_after_retirement(period) {
    return Summary.new()
  }

  // Retirement may end the span before `at`, and these two steps keep that search short.
  prove period.first_moment() <= @span_end(at)
  prove ledger.periods.is_on_offer(during, @span_end(at))

  ledger.summary(during, @visit.state, @observed_segment(at), @counter?.roles)
}

// The latest visit, as it stands at `at` if there's no other report.
fn Timeline.segment_until(self, at: Moment) -> Segment {
  expiry = @expiry_before(at)
  Segment {
    kind: if expiry is none { :ongoing } else { :partial },
    since: @visit.since,
    seen_until: expiry else at,
    until: at,
  }
}

// The latest visit, as a summary at `at` shows it. Retirement cuts it short, so its end isn't seen.
fn Timeline.observed_segment(self, at: Moment) -> Segment {
  retired_at = @retirement_by(at) else return @segment_until(at)
  Segment { ..@segment_until(retired_at), kind: :partial }
}

// Whether a period is over by the time of the first report.
internal fn Timeline.is_period_before_first_report(self, period: Period) -> Bool {
  period.end is some(end) and end <= @first_report
}

// The next three ask whether retirement has come, and only differ at its very moment.
//
// For a report, it hasn't, since that moment is still part of the observed span.
fn Timeline.retirement_before(self, at: Moment) -> Moment? {
  retired_at = try @retired_at
  if retired_at < at { retired_at } else { none }
}

// For a summary, it has, since the latest visit can't go on from there.
fn Timeline.retirement_by(self, at: Moment) -> Moment? {
  retired_at = try @retired_at
  if retired_at <= at { retired_at } else { none }
}

// For a period that starts then, it has, unless a report at that moment began a visit. The period
// has that visit, though it's of no length.
internal fn Timeline.is_period_after_retirement(self, period: Period) -> Bool {
  @retirement_by(period.first_moment()) is not none and not period.has(@visit.since)
}

// When the latest report expired, if that was before `at`. It still holds at the very end of its
// lifetime, so that reports which come exactly one lifetime apart leave no gap.
fn Timeline.expiry_before(self, at: Moment) -> Moment? {
  lifetime = try @expires_after
  if at - @latest_report > lifetime { @latest_report + lifetime } else { none }
}

// Totals can't be taken apart again, so there's no going back before the latest report.
fn Timeline.check_order(self, at: Moment) fails OutOfOrder {
  if at < @latest_report { fail OutOfOrder { at, latest_report: @latest_report } }
}

// The claims above are written in terms of these definitions.

pub spec fn Timeline.chosen_periods(self) -> Periods? { @ledger?.periods }

pub spec fn Timeline.is_retired_before(self, at: Moment) -> Bool {
  @retired_at is some(retired_at) and retired_at < at
}

// The same timeline, but for the moment of its retirement.
internal spec fn Timeline.with_retirement(self, at: Moment) -> Timeline<State> {
  require at >= @latest_report

  Timeline { ..self, retired_at: at }
}

// Where the observed span stops, as of `at`.
pub spec fn Timeline.span_end(self, at: Moment) -> Moment { min(at, @retired_at else at) }

// Whether a period ended before the latest report, and is still on offer as of `at`.
pub spec fn Timeline.is_settled(self, during: Moment, at: Moment) -> Bool {
  periods = @chosen_periods() else return false
  periods.is_on_offer(during, at)
    and periods.holding(during).end is some(end)
    and end < @latest_report
}

// A period's figures as of the latest report.
pub spec fn Timeline.reported_figures(self, during: Moment, move: (State, State)) -> Figures {
  opaque

  ledger = @ledger else return Figures {}
  period = ledger.periods.holding(during)
  latest = Figures.of_segment(@segment_until(@latest_report), period, move.0 == @visit.state)
  ledger.figures(during, move).plus(latest)
}

spec fn Timeline.period_failures(self, during: Moment) -> Int {
  opaque

  @ledger?.failures(during) else 0
}

pub spec fn Timeline.has_roles(self, role_of: fn(State) -> Role) -> Bool {
  counter = @counter else return false
  every state: State { counter.roles.role_of(state) == role_of(state) }
}

// How much of the time until `at` is beyond the latest report's lifetime.
spec fn Timeline.silence_until(self, at: Moment) -> Duration {
  if @expires_after is some(lifetime) { max(at - @latest_report - lifetime, 0s) } else { 0s }
}

// Whether each state's totals are those of the past, plus what was seen of the latest visit by
// `at`.
spec fn Timeline.has_counted_visit(
  self,
  totals_of: fn(State) -> StateTotals,
  kind: VisitKind,
  at: Moment,
) -> Bool {
  length = Elapsed.from(at - @visit.since - @silence_until(at))
  totals_of(@visit.state).has_one_more(@past.of(@visit.state), kind, length)
    and every other: State { other == @visit.state or totals_of(other) == @past.of(other) }
}

// Whether these are the states that it was given, and it has counted their failures.
pub spec fn Timeline.has_followed(self, states: [State], role_of: fn(State) -> Role) -> Bool {
  counter = @counter else return false
  counter.count == failures_in(states, role_of)
    and counter.was_healthy == (last_unexcused_role(states, role_of) == :healthy)
    and (every state: State { counter.roles.role_of(state) == role_of(state) })
    and every state: State {
      states.has(state) == (state == @visit.state or @past.states.has(state))
    }
}
