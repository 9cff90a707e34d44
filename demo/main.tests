import system { FakeLog, FakeStdout }

test "the demo gets the same score in less than half the instructions" {
  var stdout = FakeStdout.new()
  code = with Console = edit stdout, Log = FakeLog.new() { main() }
  expect code == 0
  expect stdout.out.ends_with("Row of 640: score 27390 -> 27390, instructions 6403 -> 2888\n")
}
