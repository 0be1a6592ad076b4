import system { FakeLog, FakeStdout }

test "after the demo's join, each server has just the keys that it should" {
  var stdout = FakeStdout.new()
  code = with Console = edit stdout, Log = FakeLog.new() { main() }
  expect code == 0
  printed = stdout.out.utf8_lossy()
  lines = printed.lines()
  expect lines.size == 5 and lines.all(line => line.ends_with("just the right ones"))
  expect lines[4] == "elder has 579 keys, which are just the right ones"
}
