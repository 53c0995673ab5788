import system { FakeLog, FakeStdout }

test "the demo prints both medians and the comparison" {
  var stdout = FakeStdout.new()
  code = with Console = edit stdout, Log = FakeLog.new() { main() }
  expect code == 0

  lines = stdout.out.utf8_lossy().lines().map(line => "{line}")
  expect lines.has("Median: 5 (1 to 9)") and lines.has("Median: not reached (6 to not reached)")
  expect lines.last() == "Log-rank p = 0.038"
}
