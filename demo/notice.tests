import system { FakeLog, FakeStdout }

test "the notice is explained, and then applied" {
  var stdout = FakeStdout.new()
  code = with Console = edit stdout, Log = FakeLog.new() { main() }
  expect code == 0
  expect stdout.out.utf8_lossy() == """
    tested falls
      loses rig + coupon (needs coupon)
    lasts stands
      loses rig (struck)
      moves from rig to analysis
    entries skipped: 1
    removed: coupon
    removed: tested

    """
}
