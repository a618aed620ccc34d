import system { FakeLog, FakeStdout }

test "the demo picks a window, and lists a corner's parts" {
  var stdout = FakeStdout.new()
  code = with Console = edit stdout, Log = FakeLog.new() { main() }
  expect code == 0
  expect stdout.out.contains("a window 7.0 m away")
  expect stdout.out.contains("33 are truly in it")
}
