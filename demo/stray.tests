import system { FakeLog, FakeStdout }

test "the catch-all is used where nothing cheaper fits" {
  var stdout = FakeStdout.new()
  code = with Console = edit stdout, Log = FakeLog.new() { main() }
  expect code == 0
  expect stdout.out.utf8_lossy().lines() == [
    "Danke ? fuer alles, with a penalty of 101",
    "Mueller, with a penalty of 1",
    "M?ller, with a penalty of 100",
  ]
}
