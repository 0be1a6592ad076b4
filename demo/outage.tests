import system { FakeLog, FakeStdout }

test "the demo's keys are all handed back, and none is left on the server that leaves" {
  var stdout = FakeStdout.new()
  code = with Console = edit stdout, Log = FakeLog.new() { main() }
  expect code == 0
  expect stdout.out.utf8_lossy().lines() == [
    "When birch returns, 737 keys are on their replicas, and cedar has 343",
    "After handing back, 1000 keys are on their replicas, and cedar has 274",
    "After cedar leaves, 1000 keys are on their replicas, and cedar has 0",
  ]
}
