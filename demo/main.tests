import system { FakeLog, FakeStdout }

test "the labels come out tidy, and only the long one is kept in the store" {
  var stdout = FakeStdout.new()
  code = with Console = edit stdout, Log = FakeLog.new() { main() }
  expect code == 0
  expect stdout.out.utf8_lossy().lines() == [
    "blood orange, sicilian (in the store)",
    "fig (inline)",
    "kiwi (inline)",
    "pear (inline)",
    "The store went from 82 bytes to 22.",
  ]
}
