// How time is divided into shifts, days or months, and which of those are on offer.

const earliest_moment = Moment.epoch() - (1 << 59) * 1us

// It includes its start, and not its end. Either is none if the period has no limit on that side.
pub data Period { start: Moment?, end: Moment? }

// A moment to name the period by, even if it has no start.
pub fn Period.first_moment(self) -> Moment { @start else earliest_moment }

pub fn Period.has(self, moment: Moment) -> Bool {
  @first_moment() <= moment and not (@end is some(end) and end <= moment)
}

// How much of the time from `from` to `to` lies in the period.
internal fn Period.overlap(self, from: Moment, to: Moment) -> Duration {
  claim if from <= to {
    result == max(min(to, @end else to) - max(from, @start else from), 0s)
  }

  max(@cut_off(to) - max(from, @first_moment()), 0s)
}

// The moment itself, or the period's end if that comes first.
internal fn Period.cut_off(self, moment: Moment) -> Moment { min(moment, @end else moment) }

pub type BadPeriods = length_not_above_zero | boundaries_not_rising | keep_below_one

pub BadPeriods is Shown {
  fn text(self) -> Text {
    match self {
      :length_not_above_zero => "a period's length has to be above zero"
      :boundaries_not_rising => "each boundary has to be later than the one before"
      :keep_below_one => "at least one period has to be kept"
    }
  }
}

// The period that holds `during` hasn't begun as of `at`, or isn't kept.
pub data NotOnOffer { during: Moment, at: Moment }

pub NotOnOffer is Shown {
  fn text(self) -> Text { "the period that holds {@during} isn't on offer as of {@at}" }
}

// A list is shared as a Frozen, so that it isn't copied for each entity.
type Boundaries = repeating(Duration, Moment) | listed(Frozen<List<Moment>>)

// The periods are numbered in order of time. Only the differences between numbers mean anything.
pub type Periods { boundaries: Boundaries, pub readonly keep: Int }
  claim @keep >= 1
  claim if @boundaries is :repeating(length, _) { length > 0s }
  claim if @boundaries is :listed(boundaries) { is_rising(boundaries.value) }

// Periods of one length, in both directions from `start`. The latest `keep` are on offer.
pub fn Periods.repeating(length: Duration, start: Moment, keep: Int) -> Periods fails BadPeriods {
  claim succeeds == (length > 0s and keep >= 1)
  claim if succeeds {
    result.keep == keep and result.boundaries == :repeating(length, start)
  }

  if length <= 0s { fail :length_not_above_zero }
  if keep < 1 { fail :keep_below_one }
  Periods { boundaries: :repeating(length, start), keep }
}

// A period between each boundary and the next, one before the first, and one after the last. That
// one never ends, and the list can't be extended, so it should reach well ahead.
pub fn Periods.between(boundaries: [Moment], keep: Int) -> Periods fails BadPeriods {
  claim succeeds == (is_rising(boundaries) and keep >= 1)
  claim if succeeds {
    result.keep == keep and result.boundaries is :listed(listed) and listed.value == boundaries
  }

  if any index in 1..boundaries.size { boundaries[index] <= boundaries[index - 1] } {
    fail :boundaries_not_rising
  }

  if keep < 1 { fail :keep_below_one }
  Periods { boundaries: :listed(Frozen.of(copy boundaries)), keep }
}

// The number of the period that holds a moment.
internal fn Periods.number_of(self, moment: Moment) -> Int {
  match @boundaries {
    :repeating(length, start) => (moment - start).micros().floor_div(length.micros())
    :listed(boundaries) => boundaries.partition_point(boundary => boundary <= moment)
  }
}

internal fn Periods.holding(self, moment: Moment) -> Period {
  claim result.has(moment)

  // It runs from one of the user's boundaries to the next.
  claim if result.start is some(start) { @is_boundary(start) }
  claim if result.end is some(end) { @is_boundary(end) }
  claim every other: Moment {
    if result.has(other) and @is_boundary(other) { result.start == other }
  }

  // It has just the moments with the same number, so periods neither overlap nor leave a gap.
  claim every other: Moment {
    (other < result.first_moment()) == (@number_of(other) < @number_of(moment))
  }

  claim every other: Moment {
    (result.end is some(end) and end <= other) == (@number_of(other) > @number_of(moment))
  }

  @numbered(@number_of(moment))
}

fn Periods.numbered(self, number: Int) -> Period {
  Period { start: @start_of(number), end: @start_of(number + 1) }
}

// This works in microseconds, since arithmetic on Moments is clamped at the ends of their range.
fn Periods.start_of(self, number: Int) -> Moment? {
  match @boundaries {
    :repeating(length, start) =>
      Moment.checked_from_micros(start.micros() + number * length.micros())
    :listed(boundaries) => boundaries.get(number - 1)
  }
}

// The period that holds `at`, and those before it that are kept, oldest first.
internal fn Periods.on_offer(self, at: Moment) -> List<Period> {
  claim 1 <= result.size <= @keep and result[result.size - 1].has(at)
  claim result.size == @keep or result[0].first_moment() == earliest_moment
  claim every index in 1..result.size { result[index - 1].end == result[index].start }
  claim every period in result {
    period == @holding(period.first_moment()) and @is_on_offer(period.first_moment(), at)
  }

  claim every during: Moment {
    if @is_on_offer(during, at) {
      result.get(result.size - 1 - (@number_of(at) - @number_of(during))) == @holding(during)
    } else {
      every period in result { not period.has(during) }
    }
  }

  latest = @number_of(at)
  count = min(@keep, latest - @number_of(earliest_moment) + 1)
  List.filled_by(count, index => @numbered(latest - count + 1 + index))
}

// Whether the period that holds `during` is one of those.
internal fn Periods.is_on_offer(self, during: Moment, at: Moment) -> Bool {
  0 <= @number_of(at) - @number_of(during) < @keep
}

spec fn Periods.is_boundary(self, moment: Moment) -> Bool {
  match @boundaries {
    :repeating(length, start) => (moment - start).micros() % length.micros() == 0
    :listed(boundaries) => boundaries.has(moment)
  }
}

spec fn is_rising(moments: [Moment]) -> Bool {
  every j in 0..moments.size {
    every i in 0..j { moments[i] < moments[j] }
  }
}
