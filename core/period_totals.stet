// Goes through a tracker's periods in order, and pools only the entities that were there in each.

import ./periods { Period }
import ./summary { Summary }
import ./timeline { Timeline }

// Each total is made when it's reached, so a year's report needn't fit in memory all at once.
pub type PeriodTotals<Entity: Key + Copy + Owned, State: Key + Copy + Owned> {
  timelines: read Map<Entity, Timeline<State>>,
  periods: List<Period>,
  at: Moment,

  // The index of the next period.
  index: Size,

  // Entities go by their positions in `timelines`. These are the ones that are still to come, by
  // the index of their first period.
  arrivals: Map<Int, List<Int>>,

  // The ones that were there in the previous period. They're kept sorted, since the order of
  // pooling decides the order of states and ties.
  present: List<Int>,
}

// `periods` has to be those on offer as of `at`, which can't be before any entity's latest report.
internal fn PeriodTotals.new(
  timelines: Map<Entity, Timeline<State>>,
  take periods: List<Period>,
  at: Moment,
) -> PeriodTotals<Entity, State> {
  var arrivals = Map<Int, List<Int>>()
  for position in 0..timelines.size {
    timeline = timelines.value_at(position)
    first = periods.partition_point(period => timeline.is_period_before_first_report(period))
    arrivals.get_or_insert(first, []).push(position)
  }

  PeriodTotals { timelines, periods, at, index: 0, arrivals, present: [] }
}

pub PeriodTotals<Entity: Key + Copy + Owned, State: Key + Copy + Owned> is Iterator {
  fn next(edit self) -> (Period, Summary<State>)? {
    period = try @periods.get(@index)
    if @arrivals.swap_remove(@index) is some(arrived) {
      @present.append(arrived)
      @present.sort()
    }

    @present.retain(
      position => not @timelines.value_at(position).is_period_after_retirement(period)
    )
    @index += 1

    var total = Summary<State>.new()
    for position in @present {
      own = @timelines.value_at(position).period_summary(period.first_moment(), @at) catch _ {
        panic("the moment of asking is in order, and the period is on offer")
      }

      total.add(own)
    }

    (period, total)
  }
}
