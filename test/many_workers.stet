// Shows that finished workers hold no tables, and that a large table doesn't slow a short shift.

import refcache { Refcache, Ref }
import unix { Process }

fn work_a_shift(edit cache: Refcache<Text>, core: Int, course: Ref<Text>) {
  cache.release(core, cache.acquire(core, course))
  if cache.park(core).size > 0 { panic("the course is held") }
}

fn check_untouched(cache: Refcache<Text>, course: Ref<Text>) {
  if cache.round() != 1 or cache.waiting_for() != [0] { panic("round 1 waits for core 0 alone") }
  if cache.shared_total(course.weak()) != 1 { panic("the course has one reference") }
  if cache.shared_writes != 0 { panic("each shift's changes cancel out") }
}

// Gives each of 100,000 workers a new core, one at a time. Returns the peak memory, in bytes.
fn peak_after_many_workers() -> Int {
  var cache = Refcache<Text>.new(1)
  course = cache.insert("A")
  for _ in 0..100_000 {
    core = cache.add_core()
    work_a_shift(edit cache, core, course)
  }

  if cache.cores() != 100_001 { panic("cores never leave") }
  check_untouched(cache, course)
  course.forget()
  :ok(_, _, peak) = Process.resource_usage() else panic("a process can read its own memory use")
  peak
}

fn time_shifts(table_size: Size) -> Duration {
  var cache = Refcache<Text>.new(1, table_size)
  course = cache.insert("A")
  core = cache.add_core()

  start = Clock.monotonic()
  for _ in 0..1_000_000 { work_a_shift(edit cache, core, course) }
  time = Clock.monotonic() - start

  check_untouched(cache, course)
  course.forget()
  time
}

fn main() -> u8 {
  peak = peak_after_many_workers()
  Console.print("100,000 workers take {peak / 1_000_000} MB at the peak")

  // The best of several runs leaves out what else the machine was doing.
  var usual = 1h, large = 1h
  for _ in 0..10 {
    usual = min(usual, time_shifts(64))
    large = min(large, time_shifts(100_000))
  }

  Console.print("a million shifts take {usual} with tables of 64, and {large} with 100,000")

  // A shift that made or cleared a whole table would take thousands of times as long.
  if peak < 40_000_000 and large <= usual * 3 { 0 } else { 1 }
}
