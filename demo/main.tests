import system { FakeLog, FakeStdout }

test "only the pen's ink and the swipe are left on the page" {
  var stdout = FakeStdout.new()
  _ = with Console = edit stdout, Log = FakeLog.new() { main() }
  printed = stdout.out.utf8_lossy()
  expect printed.contains("  stroke 0 is taken back\n  stroke 1 is taken back\n")
  expect printed.contains("The writing hand is right.")
  expect printed.ends_with("The page has 30 points of ink and 1 finger stroke.\n")
}
