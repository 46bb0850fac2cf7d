import system { FakeLog, FakeStdout }

test "the demo follows badge 41 through three owners" {
  var stdout = FakeStdout.new()
  code = with Console = edit stdout, Log = FakeLog.new() { main() }
  expect code == 0
  expect stdout.out.utf8_lossy() == """
    Ann hands in 41, and Cy can have it on 2026-03-17.
    Di can't borrow it, because the label would still be resting: Ann has 41 from 2026-01-05 until 2026-03-10.
    Cy and Bob have each other's badges from 2026-06-08.
    On 1 April, 41 meant Cy.
    Some time in March, it meant Ann or Cy.
    - Ann has 41 from 2026-01-05 until 2026-03-10
    - Cy has 41 from 2026-03-17 until 2026-06-01
    - Bob has 41 from 2026-06-08 onward

    """
}
