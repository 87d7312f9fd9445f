import system { FakeLog, FakeStdout }

test "the demo prints its rates" {
  var stdout = FakeStdout.new()
  code = with Console = edit stdout, Log = FakeLog.new() { main() }
  expect code == 0
  expect stdout.out.utf8_lossy() == """
    All rates
      [EU or UK, 1 to 2000, 2027-01-01 to 2027-11-30]: 4.50
      [EU or UK, 1 to 2000, 2027-12-01 to 2027-12-31]: 5.75
      [EU or UK, 2001 to 5000, 2027-01-01 to 2027-11-30]: 9.00
      [EU or UK, 2001 to 5000, 2027-12-01 to 2027-12-31]: 10.25
      [US, 1 to 2000, 2027-01-01 to 2027-11-30]: 4.50
      [US, 1 to 2000, 2027-12-01 to 2027-12-31]: 5.75
    2500 g to the UK on December 24 costs 10.25
    No rate for [US, 2001 to 5000, 2027-01-01 to 2027-12-31]
    Rates on June 1
      [EU or UK, 1 to 2000]: 4.50
      [EU or UK, 2001 to 5000]: 9.00
      [US, 1 to 2000]: 4.50

    """
}
