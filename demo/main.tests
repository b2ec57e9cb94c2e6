import system { FakeLog, FakeStdout }

test "the cook sees seven burgers on one line" {
  var stdout = FakeStdout.new()
  code = with Console = edit stdout, Log = FakeLog.new() { main() }
  expect code == 0
  expect stdout.out.utf8_lossy() == """
    Orders are in:
      7 x Burger, no onion, extra cheese
      1 x Steak, extra onion, rare
    Four are served, and two guests change their orders:
      2 x Burger, no onion, extra cheese
      1 x Burger, no onion
      1 x Steak, extra onion, well done

    """
}
