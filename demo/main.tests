import system { FakeLog, FakeStdout }

test "the winch holds its height, and logs the crate's arrival and its loss" {
  var stdout = FakeStdout.new()
  code = with Console = edit stdout, Log = FakeLog.new() { main() }
  expect code == 0
  output = stdout.out.utf8_lossy()
  lines = output.lines()
  expect lines[19].words().list()[..3] == ["18", "2.000", "2.000"]
  expect lines[20..] == [
    "At sample 3024 (6.05 s), the load went from -197 N to -355 N.",
    "At sample 7043 (14.09 s), the load went from -341 N to -205 N.",
  ]
}
