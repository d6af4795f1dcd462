import system { FakeLog, FakeStdout }

test "the demo finds the first solution for eight queens" {
  var stdout = FakeStdout.new()
  code = with Console = edit stdout, Log = FakeLog.new() { main() }
  expect code == 0
  expect stdout.out.utf8_lossy().lines() == [
    "Q . . . . . . .",
    ". . . . Q . . .",
    ". . . . . . . Q",
    ". . . . . Q . .",
    ". . Q . . . . .",
    ". . . . . . Q .",
    ". Q . . . . . .",
    ". . . Q . . . .",
  ]
}
