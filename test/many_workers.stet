// Shows that finished workers hold no tables, and that a large table doesn't slow a short shift.

import refcache { Refcache, Ref }
import ./support { best_times, check_that, peak_memory }

fn work_a_shift(edit cache: Refcache<Text>, core: Int, course: Ref<Text>) {
  cache.release(core, cache.acquire(core, course))
  check_that(cache.park(core).is_empty(), "a held course was freed")
}

fn check_untouched(cache: Refcache<Text>, course: Ref<Text>) {
  check_that(cache.round() == 1 and cache.waiting_for() == [0], "the shifts changed the round")
  check_that(cache.shared_total(course.weak()) == 1, "the course's total isn't 1")
  check_that(cache.shared_writes == 0, "changes that cancel out made a shared write")
}

// Gives each of 100,000 workers a new core, one at a time. Returns the peak memory, in bytes.
fn peak_after_many_workers() -> Int {
  var cache = Refcache<Text>.new(1)
  course = cache.insert("A")
  for _ in 0..100_000 {
    core = cache.add_core()
    work_a_shift(edit cache, core, course)
  }

  check_that(cache.cores() == 100_001, "a core has left")
  check_untouched(cache, course)
  course.forget()
  peak_memory()
}

fn time_shifts(table_size: Size) -> Duration {
  var cache = Refcache<Text>.new(1, table_size)
  course = cache.insert("A")
  core = cache.add_core()

  start = Clock.monotonic()
  for _ in 0..1_000_000 { work_a_shift(edit cache, core, course) }
  time = Clock.monotonic() - start

  check_untouched(cache, course)
  course.forget()
  time
}

fn main() {
  peak = peak_after_many_workers()
  Console.print("100,000 workers take {peak / 1_000_000} MB at the peak")
  check_that(peak < 40_000_000, "finished workers take too much memory")

  times = best_times(10, [64, 100_000], time_shifts)
  (usual, large) = (times[0], times[1])
  Console.print("a million shifts take {usual} with tables of 64, and {large} with 100,000")

  // A shift that made or cleared a whole table would take thousands of times as long.
  check_that(large <= usual * 3, "a large table slows a shift")
}
