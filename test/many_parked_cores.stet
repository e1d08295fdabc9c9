// Shows that ten thousand parked cores don't slow the two that are awake.

import refcache { Refcache }
import ./support { best_times, check_that }

const turns = 1_000_000

// Each turn is one round, in which a reference passes from core 0 to core 1.
fn time_turns(parked_cores: Size) -> Duration {
  var cache = Refcache<Text>.new(2, table_size: 4)
  for _ in 0..parked_cores { _ = cache.add_core() }
  course = cache.insert("A")

  start = Clock.monotonic()
  for _ in 0..turns {
    cache.release(1, cache.acquire(0, course))
    check_that(cache.flush(0).size + cache.flush(1).size == 0, "a held course was freed")
  }

  time = Clock.monotonic() - start
  check_that(cache.round() == turns + 1, "each turn didn't end one round")
  check_that(cache.shared_total(course.weak()) == 1, "the course's total isn't 1")
  course.forget()
  time
}

fn main() {
  times = best_times(10, [0, 10_000], time_turns)
  (alone, crowded) = (times[0], times[1])
  Console.print("a million rounds take {alone} alone, and {crowded} beside 10,000 parked cores")

  // A round that visited the parked cores would take about a hundred times as long.
  check_that(crowded <= alone * 3, "parked cores slow a round")
}
