import system { FakeLog, FakeStdout }

test "the demo prints each kind of bar" {
  var stdout = FakeStdout.new()
  code = with Console = edit stdout, Log = FakeLog.new() { main() }
  expect code == 0
  expect stdout.out.utf8_lossy() == """
    Each minute
      09:30:00 to 09:31:00  open 1000, high 1012, low 995, close 995, 320 shares at 997.2
      09:31:00 to 09:32:00  open 1003, high 1003, low 1003, close 1003, 20 shares at 1003.0
      09:32:00 to 09:33:00  empty
      09:33:00 to 09:34:00  open 1030, high 1030, low 1024, close 1024, 70 shares at 1029.1
      09:34:00 to 09:35:00  open 1021, high 1021, low 1021, close 1021, 15 shares at 1021.0 (so far)
    Those minutes in pairs
      09:30:00 to 09:32:00  open 1000, high 1012, low 995, close 1003, 340 shares at 997.6
      09:32:00 to 09:34:00  open 1030, high 1030, low 1024, close 1024, 70 shares at 1029.1
    Each 3 trades
      09:30:05 to 09:30:50  open 1000, high 1012, low 995, close 995, 320 shares at 997.2
      09:31:10 to 09:33:20  open 1003, high 1030, low 1003, close 1024, 90 shares at 1023.3
      09:34:10 to 09:34:10  open 1021, high 1021, low 1021, close 1021, 15 shares at 1021.0 (so far)
    Each 100 shares
      09:30:05 to 09:30:50  open 1000, high 1012, low 995, close 995, 100 shares at 1002.1
      09:30:50 to 09:30:50  open 995, high 995, low 995, close 995, 100 shares at 995.0
      09:30:50 to 09:30:50  open 995, high 995, low 995, close 995, 100 shares at 995.0
      09:30:50 to 09:33:10  open 995, high 1030, low 995, close 1030, 100 shares at 1017.6
      09:33:20 to 09:34:10  open 1024, high 1024, low 1021, close 1021, 25 shares at 1022.2 (so far)
    Within 20 cents
      09:30:05 to 09:31:10  open 1000, high 1012, low 995, close 1003, 340 shares at 997.6
      09:33:10 to 09:34:10  open 1030, high 1030, low 1021, close 1021, 85 shares at 1027.7 (so far)

    """
}
