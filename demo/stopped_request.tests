import sim
import system { FakeStdout }

test "the request is stopped, and parking frees its course" {
  sim.allow_panics(1)
  var stdout = FakeStdout.new()
  with Console = edit stdout { main() }
  expect stdout.out.utf8_lossy().lines() == [
    "the request holds Algebra",
    "it's stopped: the work used up its CPU time",
    "freed Algebra",
    "0 courses are left",
  ]
}
