import ../tests/helpers { minute }

fn period(start: Int?, end: Int?) -> Period {
  Period { start: start.map(minute), end: end.map(minute) }
}

test "periods repeat in both directions, and include their start but not their end" {
  hours = Periods.repeating(1h, start: minute(615), keep: 1)
  expect hours.on_offer(minute(each(-45, 14))) == [period(-45, 15)]
  expect hours.on_offer(minute(15)) == [period(15, 75)]
  expect hours.on_offer(minute(700)) == [period(675, 735)]
}

test "there's a period before the first boundary, and one after the last" {
  days = Periods.between([minute(0), minute(1440)], keep: Int.max_value())
  expect days.on_offer(minute(-1)) == [period(none, 0)]
  expect days.on_offer(minute(1440)) == [period(none, 0), period(0, 1440), period(1440, none)]
  expect Periods.between([], keep: 2).on_offer(minute(5)) == [period(none, none)]
}

test "bad choices are refused" {
  expect Periods.repeating(each(0s, -1h), minute(615), keep: 4) fails :length_not_above_zero
  expect Periods.repeating(1h, minute(615), keep: each(0, -1)) fails :keep_below_one
  expect Periods.between([minute(0)], keep: 0) fails :keep_below_one
  expect Periods.between([0, 60, each(60, 59)].map(minute), keep: 4) fails :boundaries_not_rising
}

expect "{BadPeriods.keep_below_one}" == "at least one period has to be kept"

test "the periods on offer are those that are listed, even at the ends of time" {
  moments = [earliest_moment, minute(-1), minute(0), Moment.epoch() + (1 << 59) * 1us]
  start = each(moments)
  periods = each(
    Periods.repeating(1us, start, keep: 3),
    Periods.repeating(7h, start, keep: 3),
    Periods.repeating((1 << 60) * 1us, start, keep: 3),
    Periods.between(moments, keep: 3),
  )

  at = each(moments)
  listed = periods.on_offer(at)
  expect (try listed.last()).has(at)
  expect listed.all(period => period.has(period.first_moment()))
  for during in moments {
    expect listed.count(period => period.has(during)) == Int(periods.is_on_offer(during, at))
  }
}
