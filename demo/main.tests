import system { FakeLog, FakeStdout }

test "the demo finds a phrase that's in neither best transcript" {
  var stdout = FakeStdout.new()
  code = with Console = edit stdout, Log = FakeLog.new() { main() }
  expect code == 0
  expect stdout.out.utf8_lossy() == """
    monday was heard as: wreck a nice beach
    tuesday was heard as: we recognize each

    Where "recognize speech" may have been said:
      0.60  monday, 0-1200 ms
      0.18  tuesday, 180-1350 ms

    Expected occurrences:
      0.60  monday
      0.18  tuesday

    """
}
