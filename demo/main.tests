import system { FakeLog, FakeStdout }

test "the demo ends with one extent, and never shows a question mark" {
  var stdout = FakeStdout.new()
  code = with Console = edit stdout, Log = FakeLog.new() { main() }
  printed = stdout.out.utf8_lossy()
  expect code == 0 and printed.starts_with("6 writes in flight: ------------\n")
  expect printed.lines().last_items(3) == [
    "read ffff....hello world",
    "after a crash: #############, length 6159",
    "read ffff....hello world.....!",
  ]
}
