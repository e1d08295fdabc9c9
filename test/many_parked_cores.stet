// Shows that ten thousand parked cores don't slow the two that are awake.

import refcache { Refcache }

const turns = 1_000_000

// Each turn is one round, in which a reference passes from core 0 to core 1.
fn time_turns(parked_cores: Size) -> Duration {
  var cache = Refcache<Text>.new(2, table_size: 4)
  for _ in 0..parked_cores { _ = cache.add_core() }
  course = cache.insert("A")

  start = Clock.monotonic()
  for _ in 0..turns {
    cache.release(1, cache.acquire(0, course))
    if cache.flush(0).size + cache.flush(1).size > 0 { panic("the course is held") }
  }

  time = Clock.monotonic() - start
  if cache.round() != turns + 1 { panic("each turn ends one round") }
  if cache.shared_total(course.weak()) != 1 { panic("the course has one reference") }
  course.forget()
  time
}

fn main() -> u8 {
  // The best of several runs leaves out what else the machine was doing.
  var alone = time_turns(0), crowded = time_turns(10_000)
  for _ in 0..9 {
    alone = min(alone, time_turns(0))
    crowded = min(crowded, time_turns(10_000))
  }

  Console.print("a million rounds take {alone} alone, and {crowded} beside 10,000 parked cores")

  // A round that visited the parked cores would take about a hundred times as long.
  if crowded <= alone * 3 { 0 } else { 1 }
}
