import system { FakeLog, FakeStdout }

test "the post goes from the old draft to the new one to its published name" {
  var stdout = FakeStdout.new()
  code = with Console = edit stdout, Log = FakeLog.new() { main() }
  output = stdout.out.utf8_lossy()
  var states = output.lines().filter_map(line => line.cut_text(": ").1)
  expect code == 0 and states.size == 19
  states.dedup()
  expect states == [
    "/drafts/today says Helo",
    "/drafts/today says Hello, world",
    "/posts/today says Hello, world",
  ]
}
