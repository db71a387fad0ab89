import system { FakeLog, FakeStdout }

test "the timeline has one miss, and the comparison has every row" {
  var stdout = FakeStdout.new()
  with Console = edit stdout, Log = FakeLog.new() { main() }
  text = stdout.out.utf8_lossy()
  expect text.count("| missed") == 1 and text.count("| frame") == 23
  expect text.contains("20 ms of drawing")
}
