import system { FakeLog, FakeStdout }

test "the demo ends by listing what could not follow, and the warnings" {
  var stdout = FakeStdout.new()
  code = with Console = edit stdout, Log = FakeLog.new() { main() }
  expect code == 0
  expect stdout.out.utf8_lossy().lines().last_items(3) == [
    "max_torque could not follow, because 9.5 is outside 0 to 9",
    "deadband could not follow, because the new firmware doesn't have it",
    "Warning: friction was resampled onto other points",
  ]
}
