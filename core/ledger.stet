// One entity's figures for its latest periods.
//
// There's only a page for a period in which a visit began. Any other period lies within one visit
// and the silence after it, so it's worked out from those when it's asked for. That's why a report
// takes no longer for crossing more boundaries.

import ./elapsed { Elapsed }
import ./failures { Roles, Verdict }
import ./figures { Figures }
import ./moves { Moves, were_all_seen }
import ./periods { Period, Periods }
import ./segment { Segment }
import ./summary { Summary }
import ./tally { Tally }

// What was shown by a report that ended one visit and began another. There's only a verdict if
// roles were given.
internal data Change { ended: Segment, is_move: Bool, verdict: Verdict? }

// What happened from the start of a period's first visit to the start of its last.
type Page<State: Key + Copy + Owned> {
  number: Int,
  start: ProofOnly<Moment>,
  tally: Tally<State> = Tally.new(),

  // These are only ever pooled into a summary, so they need no exits.
  moves: Moves<State> = Map(),
  failures: Int = 0,

  // If this page's first unexcused visit was down, the states before it, back to the last that
  // wasn't excused. They settle whether it was a failure, and no other state from an earlier period
  // can matter. It's left empty when there's no earlier period for it to name a state from.
  lead_up: List<State> = [],
}
  claim were_all_seen(@moves)

// A page, with the last visit that began in its period. Neither will change again.
data ClosedPage<State: Key + Copy + Owned> { page: Page<State>, state: State, segment: Segment }

internal type Ledger<State: Key + Copy + Owned> {
  internal readonly periods: Periods,

  // The latest `periods.keep`, oldest first. With the open page that's one more than is on offer,
  // for the visit that leads into the oldest period. The boxes keep the deque's spare room small.
  closed: Deque<Box<ClosedPage<State>>>,

  // The page of the period where the latest visit began, and that period.
  open: Page<State>,
  open_period: Period,

  // If the latest visit is excused, the states before it, back to the last that wasn't. They may be
  // from pages that have been dropped, and may yet become a page's `lead_up`.
  pending_states: Set<State>,

  // Whether a page has been turned since the last unexcused visit began. If so, the next one that's
  // down is judged by states from before its own period.
  looks_to_earlier_page: Bool,

  // When the entity's first visit began, and its latest.
  internal readonly first_start: ProofOnly<Moment>,
  internal readonly latest_start: ProofOnly<Moment>,
}
  // The pages don't grow in number with the history.
  claim @closed.size <= @periods.keep

  // Each page covers the time between its visits' starts, and its last visit leads to the next
  // page.
  claim @open_period == @periods.holding(@open.start)
  claim @open.reaches(@latest_start, @periods) and @first_start <= @open.start
  claim every index in 0..@closed.size {
    each = @closed[index]
    each.page.reaches(each.segment.since, @periods)
      and @first_start <= each.page.start
      and each.segment.until <= @open.start
      and each.page.number < @periods.number_of(each.segment.until)
      and each.page.number + (@closed.size - index) <= @open.number
  }
  claim every later in 0..@closed.size {
    every earlier in 0..later { @closed[earlier].page.number < @closed[later].page.number }
  }
  claim every index in 1..@closed.size {
    @closed[index - 1].segment.until == @closed[index].page.start
  }
  claim if @closed.last() is some(last) { last.segment.until == @open.start }

  // No page is dropped while there's room for it.
  claim @closed.size == @periods.keep
    or @first_start == if @closed.first() is some(first) { first.page.start } else { @open.start }

internal fn Ledger.new(periods: Periods, first_report: Moment) -> Ledger<State> {
  start: ProofOnly<Moment> = proof_only(first_report)
  Ledger {
    periods,
    closed: Deque(),
    open: Page { number: periods.number_of(first_report), start },
    open_period: periods.holding(first_report),
    pending_states: Set(),
    looks_to_earlier_page: false,
    first_start: start,
    latest_start: start,
  }
}

internal fn Ledger.record(edit self, from: State, to: State, change: Change) {
  proved require change.ended.kind != :ongoing, change.ended.since == @latest_start

  claim @latest_start == change.ended.until and @first_start == old @first_start
  claim identical(@periods, old @periods)

  // Each period that's still on offer gains its part of the segment, and the report's own period
  // gains the move and the failure.
  claim every during: Moment {
    if @periods.is_on_offer(during, change.ended.until) {
      period = @periods.holding(during)
      every move: (State, State) {
        is_counted = change.is_move and move == (from, to) and period.has(change.ended.until)
        added = Figures {
          ..Figures.of_segment(change.ended, period, move.0 == from),
          move_count: Int(is_counted),
        }

        @figures(during, move) == (old self).figures(during, move).plus(added)
      }
    }
  }

  claim every during: Moment {
    if @periods.is_on_offer(during, change.ended.until) {
      is_counted =
        change.verdict?.is_failure == true and @periods.holding(during).has(change.ended.until)
      @failures(during) == (old self).failures(during) + Int(is_counted)
    }
  }

  if @open_period.has(change.ended.until) {
    @extend_page(from, change.ended)
  } else {
    @turn_page(from, change.ended)
  }

  if change.is_move { @open.count_move(from, to) }
  if change.verdict is some(verdict) { @record_verdict(from, verdict) }
}

// Notes the verdict on a visit that began on the open page, after one to `previous`.
fn Ledger.record_verdict(edit self, previous: State, verdict: Verdict) {
  if verdict.is_failure { @open.failures += 1 }
  if verdict.role == :excused {
    @pending_states.add(previous)
    return
  }

  if verdict.role == :down and @looks_to_earlier_page {
    @open.lead_up = @pending_states.keys() + [previous]
  }

  @pending_states.clear()
  @looks_to_earlier_page = false
}

fn Ledger.extend_page(edit self, state: State, segment: Segment) {
  proved require segment.kind != :ongoing,
    segment.since == @latest_start,
    @open_period.has(segment.until)

  claim @latest_start == segment.until and @first_start == old @first_start
  claim identical(@periods, old @periods)
  claim every during: Moment {
    if @periods.is_on_offer(during, segment.until) { @has_gained(old self, during, state, segment) }
  }

  @open.tally.add_segment(state, segment)
  @latest_start = proof_only(segment.until)
}

// Closes the open page with its last visit, and opens one where the next visit begins.
fn Ledger.turn_page(edit self, state: State, segment: Segment) {
  proved require segment.since == @latest_start, not @open_period.has(segment.until)

  claim @latest_start == segment.until and @first_start == old @first_start
  claim identical(@periods, old @periods)
  claim every during: Moment {
    if @periods.is_on_offer(during, segment.until) { @has_gained(old self, during, state, segment) }
  }

  next = Page<State> { number: @periods.number_of(segment.until), start: proof_only(segment.until) }
  var page = replace(edit @open, next)
  page.pack()
  if @closed.size == @periods.keep { @closed.pop_front() }
  @closed.push_back(Box.of(ClosedPage { page, state, segment }))
  @open_period = @periods.holding(segment.until)
  @looks_to_earlier_page = true
  @latest_start = proof_only(segment.until)

  // Stating what's on these two pages keeps the search short.
  prove every move: (State, State) {
    @open.figures(move) == Figures {}
      and @closed[@closed.size - 1].page.figures(move) == (old self).open.figures(move)
  }

  spec dropped = Int(old @closed.size == @periods.keep)
  prove every index in 0..@closed.size - 1 {
    identical(@closed[index], (old self).closed[index + dropped])
  }

  prove every number: Int {
    if @open.number - number < @periods.keep {
      @closed_before(number)
          == (old self).closed_before(number) - dropped + Int(old @open.number < number)
        and (dropped == 0 or @closed_before(number) > 0)
    }
  }
}

// Sums up a period that's on offer. `state` and `segment` are those of the latest visit, and
// `roles` are those that the failures were counted with, if any were given.
internal fn Ledger.summary(
  self,
  during: Moment,
  state: State,
  segment: Segment,
  roles: Frozen<Roles<State>>?,
) -> Summary<State> {
  proved require segment.since == @latest_start, @periods.is_on_offer(during, segment.until)

  claim result.span == Elapsed.from(@periods.holding(during).overlap(@first_start, segment.until))
  claim every move: (State, State) {
    latest = Figures.of_segment(segment, @periods.holding(during), move.0 == state)
    result.figures(move) == @figures(during, move).plus(latest)
  }

  claim result.failures?.count == if roles is none { none } else { some(@failures(during)) }
  claim if roles is some(given) {
    every other: State {
      (result.counted_role(other) else given.role_of(other)) == given.role_of(other)
    }
  }

  number = @periods.number_of(during)
  period = @periods.holding(during)
  index = @closed_before(number)
  var summary = Summary<State>.uncounted()
  if @closed.get(index - 1) is some(earlier) {
    summary.add_part(earlier.state, earlier.segment, period)
  }

  if @closed.get(index) is some(own) and own.page.number == number {
    own.page.add_to(edit summary)
    summary.add_part(own.state, own.segment, period)
  }

  if @open.number == number { @open.add_to(edit summary) }
  summary.add_part(state, segment, period)
  if roles is some(given) {
    summary.count_failures(@failures(during), given.value, @lead_up_to(during))
  }

  summary
}

// The failures that were shown by the reports in a period that's on offer.
internal fn Ledger.failures(self, during: Moment) -> Int { @page_of(during)?.failures else 0 }

// The states whose roles that count depends on, besides the period's own.
fn Ledger.lead_up_to(self, during: Moment) -> List<State> { @page_of(during)?.lead_up else [] }

// A period's page, if a visit began in it.
fn Ledger.page_of(self, during: Moment) -> read Page<State>? {
  number = @periods.number_of(during)
  if @open.number == number { return @open }
  closed = try @closed.get(@closed_before(number))
  if closed.page.number == number { closed.page } else { none }
}

// How many of the closed pages are for periods before this one.
fn Ledger.closed_before(self, number: Int) -> Int {
  claim 0 <= result <= @closed.size
  claim every index in 0..@closed.size { (index < result) == (@closed[index].page.number < number) }

  @closed.size.partition_point(index => @closed[index].page.number < number)
}

fn Page.count_move(edit self, from: State, to: State) {
  claim every move: (State, State) {
    @figures(move) == (old self).figures(move).plus(Figures { move_count: Int(move == (from, to)) })
  }

  @moves.get_or_insert((from, to), 0) += 1
}

// Frees all that it can, for a page that has stopped growing.
fn Page.pack(edit self) {
  claim every move: (State, State) { @figures(move) == (old self).figures(move) }

  @tally.pack()
  @moves.shrink_to_fit()
}

fn Page.add_to(self, edit summary: Summary<State>) {
  summary.add_tally(@tally)
  summary.add_moves(@moves)
}

spec fn Page.figures(self, move: (State, State)) -> Figures {
  Figures { ..@tally.figures(move.0), move_count: @moves.get(move) else 0 }
}

// What the pages hold for a period, which is everything but the latest visit.
internal spec fn Ledger.figures(self, during: Moment, move: (State, State)) -> Figures {
  number = @periods.number_of(during)
  period = @periods.holding(during)
  index = @closed_before(number)
  carried = if @closed.get(index - 1) is some(earlier) {
    Figures.of_segment(earlier.segment, period, move.0 == earlier.state)
  } else {
    Figures {}
  }

  if @open.number == number { return carried.plus(@open.figures(move)) }
  if @closed.get(index) is some(own) and own.page.number == number {
    last = Figures.of_segment(own.segment, period, move.0 == own.state)
    return carried.plus(own.page.figures(move)).plus(last)
  }

  carried
}

// Whether the page covers the time from its start until a moment in the same period.
spec fn Page.reaches(self, end: Moment, periods: Periods) -> Bool {
  @start <= end
    and periods.number_of(@start) == @number
    and periods.number_of(end) == @number
    and @tally.span == Elapsed.from(end - @start)
}

// Whether a period has what it had before, and its part of one more segment.
spec fn Ledger.has_gained(
  self,
  before: Ledger<State>,
  during: Moment,
  state: State,
  segment: Segment,
) -> Bool {
  @failures(during) == before.failures(during) and every move: (State, State) {
    part = Figures.of_segment(segment, @periods.holding(during), move.0 == state)
    @figures(during, move) == before.figures(during, move).plus(part)
  }
}
