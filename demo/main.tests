import system { FakeLog, FakeStdout }

test "the demo's entries move only to the server that joins" {
  var stdout = FakeStdout.new()
  code = with Console = edit stdout, Log = FakeLog.new() { main() }
  expect code == 0
  expect stdout.out.utf8_lossy().lines().last_items(4) == [
    "  delta has weight 1, and holds 1988 entries",
    "642 entries move from amber to delta",
    "506 entries move from birch to delta",
    "840 entries move from cedar to delta",
  ]
}
