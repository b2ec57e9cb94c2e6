import system { FakeLog, FakeStdout }

test "the cook sees seven burgers on one line, and serves the oldest" {
  var stdout = FakeStdout.new()
  code = with Console = edit stdout, Log = FakeLog.new() { main() }
  expect code == 0
  expect stdout.out.utf8_lossy() == """
    Orders are in:
      7 x Burger, no onion, extra cheese (Ann is next)
      1 x Steak, extra onion, rare (Bo is next)
    Three burgers go to Ann, Cy, Di.
    Two guests change their orders:
      1 x Steak, extra onion, well done (Bo is next)
      3 x Burger, no onion, extra cheese (Ed is next)
      1 x Burger, no onion (Flo is next)

    """
}
