import system { FakeLog, FakeStdout }

test "the demo answers its questions" {
  var stdout = FakeStdout.new()
  code = with Console = edit stdout, Log = FakeLog.new() { main() }
  expect code == 0

  // The goblin has a weapon 3 times in 20, and one weapon in 41 is the moonblade.
  printed = stdout.out.utf8_lossy()
  expect printed.contains("3/820  goblin in the crypt, at levels 41-60")
  expect printed.contains("frost_axe:\n  It never drops.")
  expect printed.contains("mimic -> hoard -> mimic")
}
