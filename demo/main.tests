import system { FakeLog, FakeStdout }

test "the bakery's morning is planned" {
  var stdout = FakeStdout.new()
  code = with Console = edit stdout, Log = FakeLog.new() { main() }
  expect code == 0
  expect stdout.out.utf8_lossy() == """
    bun: need 50, use 0 from stock, get 60
    tart: need 7, use 0 from stock, get 7
    dough: need 6.75, use 1 from stock, get 6
    filling: need 3.5, use 0 from stock, get 3.5
    flour: need 4.5, use 0 from stock, get 4.5
    butter: need 1.85, use 0.5 from stock, get 1.5
    apples: need 3.15, use 0 from stock, get 3.15

    What the butter is for:
      1.5 for dough
      0.35 for filling

    Where butter is used:
      0.1 per unit of filling
      0.25 per unit of dough
      0.1125 per unit of tart
      1/48 per unit of bun

    Refused: a part contains itself: bun -> dough -> bun

    """
}
