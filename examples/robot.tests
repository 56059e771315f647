import system { FakeLog, FakeStdout }

test "the robot parks in the time that's left, and its arm overruns" {
  var stdout = FakeStdout.new()
  code = with Console = edit stdout, Log = FakeLog.new() { main() }
  expect code == 0
  expect stdout.out.utf8_lossy().lines() == [
    "3.0s  docking: cancelled (obstacle), with 6s to clean up",
    "3.0s  arm: cancelled (obstacle), with 5s to clean up",
    "4.0s  mission: cancelled (battery_low), with 2s to clean up",
    "4.0s  docking: hurry, only 2s left",
    "4.0s  arm: hurry, only 2s left",
    "5.5s  docking: stopped safely",
    "5.8s  mission: stopped safely",
    "6.0s  arm: overran, so its power is cut",
  ]
}
