import system { FakeLog, FakeStdout }

test "the report has a line for each shift" {
  var stdout = FakeStdout.new()
  code = with Console = edit stdout, Log = FakeLog.new() { main() }
  expect code == 0
  expect stdout.out.utf8_lossy().lines() == [
    "2027-01-15T00:00:00.000Z: 1 of 8h",
    "2027-01-15T08:00:00.000Z: 0.5 of 8h",
    "2027-01-15T16:00:00.000Z: 1 of 1h",
  ]
}
