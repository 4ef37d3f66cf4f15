import system { FakeLog, FakeStdout }

test "the queue grows, clears, and every car is accounted for" {
  var stdout = FakeStdout.new()
  code = with Console = edit stdout, Log = FakeLog.new() { main() }
  expect code == 0
  text = stdout.out.utf8_lossy()
  lines = text.lines()

  // The queue's tail goes back at 3.75 meters a second, so after 480 seconds it fills 18 cells.
  expect lines[4] == " 480 s |{":".repeat(42)}{"@".repeat(18)}| red"
  expect not lines[16].has('@')

  // Cars arrive at 0.45 a second for 1,920 seconds.
  expect lines[17].starts_with("240 cars + 864 in - 863 out = 241")
}
