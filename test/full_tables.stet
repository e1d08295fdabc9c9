// Runs tables that keep filling up, checks how often they write, and times them.

import random
import refcache { Ref, Refcache, Weak }

const requests = 1_000_000
const requests_per_flush = 2000
const busy_courses = 8

// Returns a counter for one core, and its courses, which are never freed.
fn open_courses(table_size: Size, courses: Size) -> (Refcache<Int>, List<Weak<Int>>) {
  var cache = Refcache<Int>.new(1, table_size), catalog = List<Weak<Int>>()
  for id in 0..courses {
    ref = cache.insert(id)
    catalog.push(ref.weak())
    ref.forget()
  }

  (cache, catalog)
}

inline fn find(edit cache: Refcache<Int>, course: Weak<Int>) -> Ref<Int> {
  :found(ref) = cache.lookup(0, course) else panic("no course is freed")
  ref
}

fn flush(edit cache: Refcache<Int>) {
  if cache.flush(0).size > 0 { panic("no course is freed") }
}

// 30% of requests go to rarely used courses. Each drops the reference that was taken eight requests
// before it. Returns the number of shared writes.
fn serve_long_tail(table_size: Size) -> Int {
  var (cache, catalog) = open_courses(table_size, 100_000)
  var rng = random.new(1), held = List<Ref<Int>>()
  for _ in 0..8 { held.push(find(edit cache, catalog[0])) }
  for n in 1..=requests {
    course = rng.below(if rng.below(100) < 30 { catalog.size } else { busy_courses })
    ref = find(edit cache, catalog[course])
    cache.release(0, replace(edit held[n % 8], ref))
    if n % requests_per_flush == 0 { flush(edit cache) }
  }

  for ref in take held { ref.forget() }
  calls_per_write = 2 * requests / cache.shared_writes
  Console.print("a long tail in tables of {table_size}: 1 shared write in {calls_per_write} calls")
  cache.shared_writes
}

// Times visits to one course after another, beside some entries that don't add up to zero.
fn time_visits(table_size: Size, nonzero_entries: Size) -> Duration {
  var (cache, catalog) = open_courses(table_size, 4 * table_size)
  var best = 1h
  for _ in 0..5 {
    for course in catalog[..nonzero_entries] { find(edit cache, course).forget() }
    visited = catalog[nonzero_entries..]
    start = Clock.monotonic()
    for n in 0..requests {
      ref = find(edit cache, visited[n % visited.size])
      cache.release(0, ref)
    }

    best = min(best, Clock.monotonic() - start)
    flush(edit cache)
  }

  best
}

// With half of the table staying pending, making room clears the least and keeps the most. If it
// cleared less, or each zero cost a pass, a large table would take thousands of times as long.
fn makes_room_in_time(table_size: Size) -> Bool {
  all_zeros = time_visits(table_size, 0)
  half_zeros = time_visits(table_size, table_size / 2)
  one_zero = time_visits(table_size, table_size - 1)
  Console.print(
    "a million visits in tables of {table_size}: {all_zeros} from empty, {half_zeros} half full, {one_zero} nearly full"
  )

  max(half_zeros, one_zero) <= all_zeros * 10
}

fn main() -> u8 {
  _ = serve_long_tail(16)
  _ = serve_long_tail(24)

  // At most 16 entries aren't zero: 8 for references that are held, and 8 for releases of those
  // that were held at the last flush. So a table of 32 is never emptied early.
  max_writes = 16 * requests / requests_per_flush
  writes_rarely = [32, 64].all(table_size => serve_long_tail(table_size) <= max_writes)
  if writes_rarely and [64, 4096, 100_000].all(size => makes_room_in_time(size)) { 0 } else { 1 }
}
