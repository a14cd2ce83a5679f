import system { FakeLog, FakeStdout }

test "the document is as narrow at the end as it was at the start" {
  var stdout = FakeStdout.new()
  with Console = edit stdout, Log = FakeLog.new() { main() }
  expect stdout.out.utf8_lossy().lines() == [
    "Plain text               1100000 characters in 1100000 + 0 + 0 bytes",
    "With an emoji            1100001 characters in 1100000 + 0 + 4 bytes",
    "With some Greek          1100006 characters in 1100000 + 10 + 4 bytes",
    "With both removed again  1100000 characters in 1100000 + 0 + 0 bytes",
    "Equal to the original: true",
    "Has the same hash: true",
  ]
}
