import system { FakeLog, FakeStdout }

test "the demo visits its lines in source order, and its program gets the right sum" {
  var stdout = FakeStdout.new()
  code = with Console = edit stdout, Log = FakeLog.new() { main() }
  output = stdout.out.utf8_lossy()
  lines = output.lines()

  // The innermost frame is printed just after each command.
  var visited = List<Text>()
  for at, line in lines {
    if not line.starts_with(" ") { visited.push(lines[at + 1].cut(':').1 else "no line") }
  }

  expect visited == ["12", "5", "7", "8", "7", "2 (inlined)", "8", "13", "13"]
  expect code == 0 and output.contains("exited({1000 * 1001 * 2001 / 6 + 1})")
}
