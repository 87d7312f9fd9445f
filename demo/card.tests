import system { FakeLog, FakeStdout }

test "the first example prints what README.md says" {
  var stdout = FakeStdout.new()
  code = with Console = edit stdout, Log = FakeLog.new() { main() }
  expect code == 0
  expect stdout.out.utf8_lossy() == """
    900
    [EU or UK, 1 to 2000] costs 450
    [US, 1 to 1000] costs 450
    [US, 1001 to 5000] costs 900
    [EU or UK, 2001 to 5000] has no price

    """
}
