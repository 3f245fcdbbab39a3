expect "{Elapsed.from(0s)}" == "0s"
expect "{Elapsed.from(250ms)}" == "250ms"
expect "{Elapsed.from(2h)}" == "2h"
expect "{Elapsed.from(26h + 5m + 1.5s)}" == "26h 5m 1.5s"
expect "{Elapsed.from(1h) - Elapsed.from(150m)}" == "-1h 30m"
expect "{Elapsed(i128.min_value())}" == "-47261439850130342147690917698h 51m 24.105728s"
expect Elapsed.from(90m).float_hours() == 1.5
expect Elapsed.from(1500ms).float_seconds() == 1.5

test "every Duration converts there and back" (duration: Duration) {
  expect Elapsed.from(duration).duration() == duration
}

test "a total that's too long for a Duration stays exact" {
  year = Elapsed.from(365 * 24h)
  expect "{year * 40_000}" == "350400000h"
  expect (year * 40_000).duration() is none
  expect (year * 1_000_000).duration() is none
}
