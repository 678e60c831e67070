import system { FakeLog, FakeStdout }

test "the brackets hold each other up only while one has a report" {
  var stdout = FakeStdout.new()
  code = with Console = edit stdout, Log = FakeLog.new() { main() }
  expect code == 0
  expect stdout.out.utf8_lossy() == """
    The mount is airworthy
      The left bracket lasts
        TR-2 left fatigue rig [evidence]
        The alloy meets its specification
          TR-1 alloy coupons [evidence]
      The right bracket lasts
        TR-3 right fatigue rig [evidence]
        The alloy meets its specification [see above]

    Withdrawn: TR-2 left fatigue rig
    Fell: The left rig is calibrated
    The mount is airworthy
      The left bracket lasts
        The right bracket lasts
          TR-3 right fatigue rig [evidence]
          The alloy meets its specification
            TR-1 alloy coupons [evidence]
        DW-4 mirror-image drawing [evidence]
      The right bracket lasts [see above]

    Withdrawn: TR-3 right fatigue rig
    Fell: The right bracket lasts
    Fell: The left bracket lasts
    Fell: The mount is airworthy
    Nothing supports it any more.

    """
}
