import system { FakeLog, FakeStdout }

test "the demo answers its questions" {
  var stdout = FakeStdout.new()
  code = with Console = edit stdout, Log = FakeLog.new() { main() }
  expect code == 0

  // The goblin has a weapon 3 times in 20, and one weapon in 41 is the moonblade.
  printed = stdout.out.utf8_lossy()
  expect printed.contains("3/820  goblin in the crypt, at levels 41-60")
  expect printed.contains("frost_axe:\n  It never drops.")
  expect printed.contains("mimic -> hoard -> mimic")

  // A chest has the moonblade 1 time in 82, and the dragon has three rolls on it.
  expect printed.contains("3.61%    0.04  moonblade") and printed.contains("175.00  copper")
  expect printed.count("  1 scale, ") == 3

  // One gem in 18 is a diamond, so it misses with the chance (35/36)^3 * 17/18.
  expect printed.contains("diamond:\n  110933/839808 (mean 7/36) from dragon in crypt at 30-60")
}
