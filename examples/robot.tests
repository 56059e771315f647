import system { FakeLog, FakeStdout }

test "the robot parks in steps in the time that's left, and one of them overruns" {
  var stdout = FakeStdout.new()
  code = with Console = edit stdout, Log = FakeLog.new() { main() }
  expect code == 0
  expect stdout.out.utf8_lossy().lines() == [
    "3.0s  docking: cancelled (obstacle), with 6s to clean up",
    "3.0s  stow the arm: has 2s",
    "3.8s  stow the arm: done",
    "3.8s  back away: has 2.6s",
    "4.0s  mission: cancelled (battery_low), with 2s to clean up",
    "4.0s  docking: hurry, only 2s left",
    "5.0s  back away: done",
    "5.0s  fold the mast: has 500ms",
    "5.5s  fold the mast: cancelled (out of time), with 0s to clean up",
    "5.5s  fold the mast: overran, so its power is cut",
    "5.5s  set the brake: has 500ms",
    "5.8s  set the brake: done",
    "5.8s  parking: done",
    "5.8s  docking: stopped safely",
    "5.8s  mission: stopped safely",
  ]
}
