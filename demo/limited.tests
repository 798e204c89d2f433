import sim
import system { FakeLog, FakeStdout }

test "an isolated task's memory limit stops a long text, and the fitter still works" {
  sim.allow_panics(1)
  var stdout = FakeStdout.new()
  code = with Console = edit stdout, Log = FakeLog.new() { main() }
  expect code == 0
  expect stdout.out.utf8_lossy().lines() == ["stopped by the limit on memory", "ueabuab"]
}
