import system { FakeLog, FakeStdout }

test "the example of layers prints what README.md says" {
  var stdout = FakeStdout.new()
  code = with Console = edit stdout, Log = FakeLog.new() { main() }
  expect code == 0
  expect stdout.out.utf8_lossy() == """
    [UK, 4001 to 5000]: no price, now 300
    [US, 1 to 2000]: 450, now 500

    """
}
