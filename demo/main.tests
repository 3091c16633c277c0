import system { FakeLog, FakeStdout }

// In each of the 15 waves, the fastest raider escapes on its fourth step, and the others die later.
test "two of each wave are slain, except in the last, which is still under way" {
  var stdout = FakeStdout.new()
  code = with Console = edit stdout, Log = FakeLog.new() { main() }
  expect code == 0
  expect stdout.out.utf8_lossy().lines() == [
    "stage 0: send_wave, fortify",
    "stage 1: march, shoot, clear_field",
    "warning: nothing orders march and shoot, which conflict on position",
    "28 slain, 15 escaped",
  ]
}
