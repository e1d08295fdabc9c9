import system { FakeStdout }

test "the worker joins, parks and wakes, and its last parking frees the course" {
  var stdout = FakeStdout.new()
  with Console = edit stdout { main() }
  expect stdout.out.utf8_lossy().lines() == [
    "core 1 joins: round 1 waits for [0]",
    "it wakes: round 1 waits for [0, 1]",
    "it parks: round 1 waits for [0]",
    "core 0 parks too: round 3 waits for []",
    "the worker wakes: round 3 waits for [1]",
    "freed Algebra",
  ]
}
