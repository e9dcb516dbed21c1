import system { FakeLog, FakeStdout }

test "the demo pushes, gets stuck and settles" {
  var stdout = FakeStdout.new()
  code = with Console = edit stdout, Log = FakeLog.new() { main() }
  lines = stdout.out.utf8_lossy().lines().map(line => "{line.trim()}")
  expect code == 0
  expect lines.has("A push moves: box, clamp, wrench")
  expect lines.has("The wrench is stuck: cell (7, 1) is blocked on layer 0.")
  expect lines.last_items(3) == ["..cc....", ".pcwwww.", "bpcc..w."]
}
