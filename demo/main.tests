import system { FakeLog, FakeStdout }

test "the honest exam passes its checks, and the gamed one doesn't" {
  var stdout = FakeStdout.new()
  code = with Console = edit stdout, Log = FakeLog.new() { main() }
  expect code == 0

  lines = stdout.out.utf8_lossy()
  expect lines.lines().filter(line => line.starts_with("Checks"))
    == ["Checks: passed", "Checks: suspicious"]
}
