import system { FakeLog, FakeStdout }

test "the station hears only the net changes" {
  var stdout = FakeStdout.new()
  with Console = edit stdout, Log = FakeLog.new() { main() }
  expect stdout.out.utf8_lossy().lines() == [
    "The logger and the dashboard open.",
    "  start wind: direction and speed every 1s",
    "  start rain: depth every 5s",
    "A tooltip comes and goes, and the station hears nothing.",
    "The dashboard turns to another page, and rain lingers.",
    "  change wind: speed every 60s",
    "  start air: humidity every 10s",
    "After 30s, nobody has come back.",
    "  stop rain",
  ]
}

test "a key that was withdrawn just before the wait still lingers for its whole time" {
  var watches = Watches.new(satisfy_all, linger: 30s), stdout = FakeStdout.new()
  now = MonotonicTime.distant_past() + 1h
  watches.declare("logger", "wind", watch(["speed"], 60s))
  _ = watches.report(now)
  watches.withdraw("logger", "wind")
  with Console = edit stdout, Log = FakeLog.new() { wait_for_stops(edit watches, now) }
  expect stdout.out.utf8_lossy().lines()
    == ["After 0s, nobody has come back.", "After 30s, nobody has come back.", "  stop wind"]
}
