// Runs tables that keep filling up, checks how often they write, and times them.

import random
import refcache { Ref, Refcache, Weak }
import ./support { best_times, check_that, fail_check }

const requests = 1_000_000
const requests_per_flush = 2000
const busy_courses = 8

// Returns a counter for one core, and its courses, which are never freed.
fn open_courses(table_size: Size, courses: Size) -> (Refcache<Int>, List<Weak<Int>>) {
  var cache = Refcache<Int>.new(1, table_size), catalog = List<Weak<Int>>()
  for id in 0..courses {
    ref = cache.insert(id)
    catalog.push(ref.weak())
    ref.forget()
  }

  (cache, catalog)
}

inline fn find(edit cache: Refcache<Int>, course: Weak<Int>) -> Ref<Int> {
  :found(ref) = cache.lookup(0, course) else fail_check("a held course is gone")
  ref
}

fn flush(edit cache: Refcache<Int>) {
  check_that(cache.flush(0).is_empty(), "a held course was freed")
}

// 30% of requests go to rarely used courses. Each drops the reference that was taken eight requests
// before it. Returns the number of shared writes.
fn serve_long_tail(table_size: Size) -> Int {
  var (cache, catalog) = open_courses(table_size, 100_000)
  var rng = random.new(1), held = List<Ref<Int>>()
  for _ in 0..8 { held.push(find(edit cache, catalog[0])) }
  for n in 1..=requests {
    course = rng.below(if rng.below(100) < 30 { catalog.size } else { busy_courses })
    ref = find(edit cache, catalog[course])
    cache.release(0, replace(edit held[n % 8], ref))
    if n % requests_per_flush == 0 { flush(edit cache) }
  }

  for ref in take held { ref.forget() }
  calls_per_write = 2 * requests / cache.shared_writes
  Console.print("a long tail in tables of {table_size}: 1 shared write in {calls_per_write} calls")
  cache.shared_writes
}

// Times visits to one course after another, beside some entries that don't add up to zero.
fn time_visits(edit cache: Refcache<Int>, catalog: [Weak<Int>], nonzero_entries: Size) -> Duration {
  for course in catalog[..nonzero_entries] { find(edit cache, course).forget() }
  visited = catalog[nonzero_entries..]
  start = Clock.monotonic()
  for n in 0..requests {
    ref = find(edit cache, visited[n % visited.size])
    cache.release(0, ref)
  }

  time = Clock.monotonic() - start
  flush(edit cache)
  time
}

// With half of the table staying pending, making room clears the least and keeps the most. If it
// cleared less, or each zero cost a pass, a large table would take thousands of times as long.
fn check_making_room(table_size: Size) {
  var (cache, catalog) = open_courses(table_size, 4 * table_size)
  times = best_times(5, [0, table_size / 2, table_size - 1], nonzero_entries => {
    time_visits(edit cache, catalog, nonzero_entries)
  })

  (all_zeros, half_zeros, one_zero) = (times[0], times[1], times[2])
  Console.print(
    "a million visits in tables of {table_size}: {all_zeros} from empty, {half_zeros} half full, {one_zero} nearly full"
  )

  check_that(max(half_zeros, one_zero) <= all_zeros * 10, "making room in {table_size} is too slow")
}

fn main() {
  _ = serve_long_tail(16)
  _ = serve_long_tail(24)

  // At most 16 entries aren't zero: 8 for references that are held, and 8 for releases of those
  // that were held at the last flush. So a table of 32 is never emptied early.
  max_writes = 16 * requests / requests_per_flush
  for table_size in [32, 64] {
    check_that(
      serve_long_tail(table_size) <= max_writes,
      "a table of {table_size} writes too often",
    )
  }

  for table_size in [64, 4096, 100_000] { check_making_room(table_size) }
}
