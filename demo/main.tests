import system { FakeLog, FakeStdout }

test "the demo reports on each machine, and then on the workshop" {
  var stdout = FakeStdout.new()
  code = with Console = edit stdout, Log = FakeLog.new() { main() }
  expect code == 0

  output = stdout.out.utf8_lossy()
  expect output.starts_with("press: 4h, of which 0s is unknown\n")
  expect output.contains("lathe: 4h, of which 1h is unknown\n")
  expect output.contains("  running: 2h 15m in 3 visits, none complete\n")
  expect output.contains("workshop: 8h, of which 1h is unknown\n")
  expect output.ends_with("  available 91.0%\n  2h 57m 30s between failures\n")
}
