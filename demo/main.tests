import system { FakeStdout }

test "the course outlives a misleading zero and a revival, and is then freed" {
  var stdout = FakeStdout.new()
  with Console = edit stdout { main() }
  expect stdout.out.utf8_lossy().lines() == [
    "10,000 students enroll, with 0 writes to the shared total.",
    "Core 1 takes a reference, and core 0 drops the catalog's. The zero is misleading.",
    "  round 1, core 0 flushes: the total is 0",
    "  round 1, core 1 flushes: the total is 1",
    "Core 0 drops the last reference, and the review begins.",
    "  round 2, core 0 flushes: the total is 0",
    "  round 2, core 1 flushes: the total is 0",
    "A late student's lookup revives the course, so the review starts again.",
    "  round 3, core 0 flushes: the total is 0",
    "  round 3, core 1 flushes: the total is 0",
    "  round 4, core 0 flushes: the total is 0",
    "  round 4, core 1 flushes: Algebra is freed, with 10001 students",
    "The next lookup finds that it's gone.",
  ]
}
