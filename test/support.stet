// What the scripts in this folder share.

import tasks
import unix { Process }

// Every check fails this way. A function that holds a Ref can't `fail`, and a panic wouldn't do
// either: a built program leaves the values out of its message, and a request's panic is caught.
pub fn fail_check(what_went_wrong: Str) -> never {
  Log.line("check failed: {what_went_wrong}")
  tasks.quit(1)
}

pub inline fn check_that(is_right: Bool, what_went_wrong: Str) {
  if not is_right { fail_check(what_went_wrong) }
}

// Returns each case's best time in several runs, which leaves out what else the machine was doing.
// The cases take turns, so that a busy spell slows them all.
pub fn best_times(runs: Size, cases: [Size], time_case: fn(Size) -> Duration) -> List<Duration> {
  var best = List.filled(cases.size, 1h)
  for _ in 0..runs {
    for at, case in cases { best[at] = min(best[at], time_case(case)) }
  }

  best
}

// The most memory that the program has used so far, in bytes.
pub fn peak_memory() -> Int {
  :ok(_, _, peak) = Process.resource_usage() else fail_check("memory use can't be read")
  peak
}
