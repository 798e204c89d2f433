import system { FakeLog, FakeStdout }

test "the message shrinks with its budget" {
  var stdout = FakeStdout.new()
  code = with Console = edit stdout, Log = FakeLog.new() { main() }
  expect code == 0
  expect stdout.out.utf8_lossy().lines() == [
    "50: Cafe on Mill Street... tea and cake 4.5€ (41 units, penalty 2)",
    "39: Cafe on Mill Street... tea & cake 4.5€ (39 units, penalty 3)",
    "37: Cafe on Mill Street. tea & cake 4.5€ (37 units, penalty 5)",
    "33: Cafe on Mill St. tea & cake 4.5€ (33 units, penalty 8)",
    "31: Cafe on Mill St. tea & cake4.5E (31 units, penalty 17)",
    "20: the text needs a budget of at least 25",
    "50: U+2615 at position 4 can't be written in the alphabet",
  ]
}
