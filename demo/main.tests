import system { FakeLog, FakeStdout }

test "the demo shows each of the three outcomes, and a flaw" {
  var stdout = FakeStdout.new()
  code = with Console = edit stdout, Log = FakeLog.new() { main() }
  printed = stdout.out.utf8_lossy()
  expect code == 0
  expect ["A", "B", "C", "D"].all(letter => printed.cut_text("5 nodes").0.contains(letter))
  expect printed.ends_with("""
    5 nodes, each joined to all the others:
    none was found, though counting doesn't rule one out

    9 nodes, each joined to all the others:
    impossible: too few usable branches: it takes at least 54, and the host has 27

    A triangle placed by hand is refused: chain 2 has node 9, which is unusable

    """)
}
