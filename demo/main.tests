import system { FakeLog, FakeStdout }

test "all three beds fit a whole season" {
  var stdout = FakeStdout.new()
  code = with Console = edit stdout, Log = FakeLog.new() { main() }
  printed = stdout.out.utf8_lossy()
  expect code == 0 and not printed.contains("filled up")
  for soil in garden.soils { expect printed.contains("{soil.name}: 4290 readings in") }
}
