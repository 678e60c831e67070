import system { FakeLog, FakeStdout }

test "the choice is shown until it loses a premise" {
  var stdout = FakeStdout.new()
  code = with Console = edit stdout, Log = FakeLog.new() { main() }
  expect code == 0
  expect stdout.out.utf8_lossy() == """
    airworthy
      lasts
        tested
          rig
    refused: a circle
    airworthy
      lasts
        analysis

    """
}
