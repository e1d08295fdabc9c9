// Runs the counter at full size, checks what it frees and how often it writes, and times it.

import random
import refcache { Ref, Refcache, Weak }
import ./support { check_that, fail_check }

const cores = 64
const requests_per_flush = 2000
const rounds = 100

data Load { name: Text, courses: Size, max_writes_per_round: Int }

const loads: List<Load> = [
  // Each core writes to each course at most once in a round.
  Load { name: "8 courses", courses: 8, max_writes_per_round: cores * 8 },
  Load { name: "64 courses", courses: 64, max_writes_per_round: cores * 64 },
  // Tables overflow all the time. That's still no worse than a write for every change.
  Load {
    name: "100,000 courses",
    courses: 100_000,
    max_writes_per_round: cores * requests_per_flush * 2,
  },
]

// Each request looks a course up, and drops the reference that an earlier request took.
fn serve(edit cache: Refcache<Int>, edit held: [Ref<Int>], wanted: [Weak<Int>]) {
  for _ in 0..rounds {
    for core in 0..cores {
      for n, course in wanted[core * requests_per_flush..][..requests_per_flush] {
        :found(ref) = cache.lookup(core, course) else fail_check("a held course is gone")
        cache.release(core, replace(edit held[n % 256], ref))
      }

      check_that(cache.flush(core).is_empty(), "a held course was freed")
    }
  }
}

fn count_freed_in_three_rounds(edit cache: Refcache<Int>) -> Int {
  cache.flush_all().size + cache.flush_all().size + cache.flush_all().size
}

fn run(load: Load) {
  var cache = Refcache<Int>.new(cores), catalog = List<Ref<Int>>(), held = List<Ref<Int>>()
  for id in 0..load.courses { catalog.push(cache.insert(id)) }
  for _ in 0..256 { held.push(cache.acquire(0, catalog[0])) }

  var rng = random.new(1), wanted = List<Weak<Int>>()
  for _ in 0..cores * requests_per_flush { wanted.push(catalog[rng.below(load.courses)].weak()) }

  start = Clock.monotonic()
  serve(edit cache, edit held, wanted)
  changes = 2 * rounds * wanted.size
  writes = cache.shared_writes
  report(load.name, changes, writes, Clock.monotonic() - start)

  for ref in take held { cache.release(1, ref) }
  for ref in take catalog { cache.release(2, ref) }
  check_that(writes <= rounds * load.max_writes_per_round, "too many shared writes")
  check_that(count_freed_in_three_rounds(edit cache) == load.courses, "a course wasn't freed")
}

// A million objects are all under review at once.
fn end_of_term() {
  objects = 1_000_000
  var cache = Refcache<Int>.new(cores)
  start = Clock.monotonic()
  for id in 0..objects { cache.release(id % cores, cache.insert(id)) }
  check_that(count_freed_in_three_rounds(edit cache) == objects, "an object wasn't freed")
  report("insert, release and free", objects, cache.shared_writes, Clock.monotonic() - start)
}

fn report(name: Str, changes: Int, writes: Int, time: Duration) {
  nanoseconds = (time.float_seconds() * 1e9 / F64(changes)).to_fixed(1)
  Console.print(
    "{name}: {changes.with_commas()} changes at {nanoseconds} ns, {writes.with_commas()} shared writes"
  )
}

fn main() {
  for load in loads { run(load) }
  end_of_term()
}
