import system { FakeLog, FakeStdout }

test "the slow backend leaves time for the last one" {
  var stdout = FakeStdout.new()
  code = with Console = edit stdout, Log = FakeLog.new() { main() }
  expect code == 0
  expect stdout.out.utf8_lossy().lines() == [
    "accounts had 200 ms, and answered",
    "recommendations had 280 ms, and timed out",
    "prices had 280 ms, and answered",
    "the request finished in time",
    "log: scope 3 was cancelled",
  ]
}
