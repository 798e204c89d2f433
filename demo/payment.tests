import system { FakeLog, FakeStdout }

test "the note shrinks, but not its names or its invoice number" {
  var stdout = FakeStdout.new()
  code = with Console = edit stdout, Log = FakeLog.new() { main() }
  expect code == 0
  expect stdout.out.utf8_lossy().lines() == [
    "Invoice 2027 114 Sandra and Roland",
    "Invoice 2027 114 Sandra + Roland",
    "Inv. 2027 114 Sandra + Roland",
    "Inv.2027 114Sandra+Roland",
    "the text needs a budget of at least 25",
  ]
}
