import system { FakeLog, FakeStdout }

test "the demo chooses each kind of plan once" {
  var stdout = FakeStdout.new()
  code = with Console = edit stdout, Log = FakeLog.new() { main() }
  expect code == 0

  output = stdout.out.utf8_lossy()
  chosen = output.lines().filter(line => line.ends_with("<- chosen"))
  expect chosen.filter_map(line => line.words().first()) == ["merge", "mixed(0)", "scan"]
}
