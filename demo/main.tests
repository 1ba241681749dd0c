import system { FakeLog, FakeStdout }

test "the picture has every point that was asked for" {
  var stdout = FakeStdout.new()
  code = with Console = edit stdout, Log = FakeLog.new() { main() }
  expect code == 0 and stdout.out.utf8_lossy().count("<circle") == 18_900
}
