import system { FakeLog, FakeStdout }

test "the station hears only the net changes" {
  var stdout = FakeStdout.new()
  with Console = edit stdout, Log = FakeLog.new() { main() }
  expect stdout.out.utf8_lossy().lines() == [
    "The logger and the dashboard open.",
    "  start wind: direction and speed every 1s",
    "  start rain: depth every 5s",
    "A tooltip comes and goes, and the station hears nothing.",
    "The dashboard turns to another page, and rain lingers.",
    "  change wind: speed every 60s",
    "  start air: humidity every 10s",
    "After 32s, nobody has come back for rain.",
    "  stop rain",
  ]
}
