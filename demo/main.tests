import system { FakeLog, FakeStdout }

test "only the careless copy raises an alarm" {
  var stdout = FakeStdout.new()
  code = with Console = edit stdout, Log = FakeLog.new() { main() }
  expect code == 0
  expect stdout.out.utf8_lossy().lines().last_items(3) == [
    "The copy is equal: true",
    "Every guard is intact: true",
    "After strcpy, the guard changed at 104, 105, probably by an overrun of user in the record at 88",
  ]
}
