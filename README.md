# refcache
This package counts references to objects that many cores keep taking and dropping, such as a
server's most popular courses. Each core notes its changes in a small private table, so it rarely
writes to a counter that the others share. Once nobody holds an object, it's handed back to you.

The cores are simulated: a counter is one value, and starts no threads. Real threads can share one
behind a lock, as in tests/threads.tests, but then they take turns.

## Counting, flushing and parking
Add the package with `stet add PATH/TO/THIS/FOLDER campus/refcache`. Each new counter draws one
random number, so write `may use Random.bytes` below the package's entry in package.stet.

```stet
import campus/refcache { Refcache }

fn main() {
  var courses = Refcache<Text>.new(cores: 2)

  // Count: every Ref is released once, on any core. A Weak finds an object without holding it.
  first = courses.insert("Algebra")
  algebra = first.weak()
  second = courses.acquire(1, first)
  courses.release(0, first)
  Console.print("core 1 holds {courses.get(second)}")
  courses.release(1, second)

  // Park: a core that goes idle says so, or nothing would be freed until it came back.
  for name in courses.park(1) { Console.print("freed {name}") }

  // Flush: a core that's awake does this regularly, and is handed the objects that it freed.
  for _ in 0..2 {
    Console.print("round {courses.round()} waits for {courses.waiting_for()}")
    for name in courses.flush(0) { Console.print("freed {name}") }
  }

  match courses.lookup(0, algebra) {
    :found(ref) => courses.release(0, ref)
    :gone => Console.print("a lookup finds that it's gone")
  }
}
```
It prints:
```text
core 1 holds Algebra
round 1 waits for [0]
round 2 waits for [0]
freed Algebra
a lookup finds that it's gone
```

### When an object is freed
A core's table has an *entry* for each object that it has touched, which adds up the references that
it took and dropped. To *flush* is to empty the table, adding each entry to its object's *total*,
the count that all cores share. A total leaves out what's still in the tables, so it can be zero
while the object is in use.

A *round* ends when every awake core has flushed in it, in any order. **While an awake core doesn't
flush, nothing is freed.** `waiting_for()` says which core that is.

An object whose total comes to zero is a *candidate* for freeing. It's *disturbed* when it's looked
up, or when an entry for it leaves any core's table, even an entry that adds up to zero. It's freed
at the end of the first whole round in which its total stayed at zero, undisturbed. After the last
release, that takes at most three calls of `flush_all`. Until then, a lookup revives it.

### Parking and waking
A new counter's cores are all awake. Parking a core counts as its flush in this round, and no round
waits for it while it stays parked. The references that it took stay good. Parking or flushing a
parked core does nothing. The last core to park ends two rounds, and is handed every object that
nobody holds.

A core wakes by itself when it acquires, releases or makes a lookup that finds its object, and at no
other time. The round then waits for it, unless it has already flushed or parked in this round. **So
a worker that wakes only to drop a reference has to park again.** Waking frees nothing.

To watch a candidate flush by flush, run `stet run demo/main.stet`. demo/extra_worker.stet follows a
core that joins, wakes and parks.

## The calls
| Call | What it does |
|-|-|
| `Refcache<T>.new(cores, table_size = 64)` | Makes a counter for cores 0 to `cores - 1`. Both numbers must be at least 1. |
| `insert(value)` | Stores an object, and returns its first `Ref`. |
| `get(ref)` | Returns the object, which you can edit in place. |
| `acquire(core, ref)`, `release(core, ref)` | Takes another reference, or drops one. |
| `ref.weak()` | Returns a `Weak`, which can be copied and doesn't keep the object alive. |
| `lookup(core, weak)` | Returns `:found(ref)` or `:gone`. |
| `flush(core)`, `park(core)` | Flushes or parks a core, and returns the objects that this freed. |
| `flush_all()` | Flushes each awake core in order, and returns what was freed. It ends exactly one round, even if every core is parked. |
| `add_core()` | Adds a parked core with the same table size as the others, and returns its number. |
| `is_parked(core)`, `waiting_for()` | Say whether a core is parked, and which cores this round still waits for, in ascending order. |
| `ref.forget()` | Gives a reference up, so that its object is never freed. |
| `close()` | Ends the counter, and returns the objects that are left. |
| `has(weak)`, `shared_total(weak)`, `size()`, `candidates()`, `round()`, `cores()` | Let you watch, and disturb nothing. |
| `shared_writes` | Counts the writes to totals, whether to change or to disturb one. Waking isn't counted. |

## Limits
- **A `Ref` can't be copied or dropped.** A program that releases one twice, uses it afterward or
  loses it doesn't compile. A counter can't be copied either.
- **A task that's stopped does lose its `Ref`s,** whether by a panic, a limit on time or memory, or
  anything else. Their objects stay until `close`. The next section shows how to avoid that.
- **Objects may hold `Ref`s, but a cycle is never freed,** so make one of its links a `Weak`.
  Release an object's `Ref`s as it's handed back, and end such a counter with `close`. `acquire`
  can't be given a `Ref` that's inside one of the objects, so use `lookup` on its `weak()`.
- **A `Ref` or a `Weak` belongs to the counter that made it.** In any other, a `Ref` panics and a
  `Weak` is gone. Counters are told apart by their random numbers, so such a call has one chance in
  2^61 of slipping through. If you provide `Random` yourself, don't start two counters from the same
  seed, or each can take the other's `Ref`s for its own.
- **Naming a core that isn't there is a panic.**

## Requests that may be stopped
Give a request that may be stopped a `Hold` in place of a `Ref`. To do that, copy this recipe, which
is demo/courses.stet, into your program as courses.stet, with your own type in place of `Text`.
```stet
import campus/refcache { Ref, Refcache, Weak }
import tasks { Notify }

pub port Courses {
  insert(name: Str) -> Ref<Text>
  release(core: Int, take ref: Ref<Text>)
  flush(core: Int) -> List<Text>
  park(core: Int) -> List<Text>

  // A request uses the first two, and its Holds call the third.
  find(core: Int, course: Weak<Text>) -> Hold?
  name(hold: Hold) -> Text
  give_back(key: Notify)
}

// A request's reference. The Ref itself stays in the Registry, where a stop can't lose it. The
// cleanup runs when the Hold is dropped, or when a panic or a limit stops its request.
pub unique type Hold { key: Notify } cleanup Courses.give_back(key)

type Taken { core: Int, ref: Ref<Text> }

pub locked type Registry { cache: Refcache<Text>, taken: Map<Notify, Taken> }

pub fn Registry.new(cores: Size) -> Registry {
  Registry { cache: Refcache.new(cores), taken: Map() }
}

// Returns the courses that are left. It's a panic if a Hold hasn't been given back.
pub fn Registry.close(take self) -> List<Text> {
  Registry { cache, taken } = take self
  taken.drop_empty()
  cache.close()
}

pub Registry is Courses {
  fn insert(edit self, name: Str) -> Ref<Text> { @cache.insert(name) }

  fn release(edit self, core: Int, take ref: Ref<Text>) { @cache.release(core, ref) }

  fn flush(edit self, core: Int) -> List<Text> { @cache.flush(core) }

  fn park(edit self, core: Int) -> List<Text> { @cache.park(core) }

  // A limit can't stop this method, so no Ref is taken without its Hold.
  fn find(edit self, core: Int, course: Weak<Text>) -> Hold? {
    :found(ref) = @cache.lookup(core, course) else return none
    key = Notify.new()
    if @taken.put(key, Taken { core, ref }) is not none { panic("no two Notifys are the same") }
    Hold { key }
  }

  fn name(self, hold: Hold) -> Text { @cache.get(@taken[hold.key].ref) }

  // A cleanup that a stop interrupts runs again. No key is used twice, so it then finds nothing.
  fn give_back(edit self, key: Notify) {
    Taken { core, ref } = @taken.swap_remove(key) else return
    @cache.release(core, ref)
  }
}
```
A request then calls `find` for each course that it needs, as in demo/stopped_request.stet:
```stet
import tasks
import ./courses { Courses, Registry }

fn main() {
  var registry = Registry.new(cores: 1)
  with Courses = edit registry {
    catalog_ref = Courses.insert("Algebra")
    algebra = catalog_ref.weak()

    tasks.isolated(limits: tasks.Limits { cpu: :total(100ms) }, () => {
      hold = Courses.find(0, algebra) else return
      Console.print("the request holds {Courses.name(hold)}")
      loop {}  // It computes until its limit stops it.
    }) catch tasks.StopReport(report) {
      Console.print("it's stopped: {report.reason}")
    }

    Courses.release(0, catalog_ref)
    for name in Courses.park(0) { Console.print("freed {name}") }
  }

  Console.print("{registry.close().size} courses are left")
}
```
It logs the stop, and prints:
```text
the request holds Algebra
it's stopped: the work used up its CPU time
freed Algebra
0 courses are left
```

- **Each `Hold` is given back exactly once,** at the end of its block or as its request is stopped,
  and so before `tasks.isolated` returns. To give one back early, write `_ = take hold`.
- **Giving one back is an ordinary release** on the core that took it, which wakes that core. So
  park a core after its requests have ended.
- **Put the `with` around all of your requests,** so that the registry outlasts them. It keeps
  nothing for a request that has ended, so its memory follows the most `Hold`s ever out at once.
- **Add an operation like `name` for each way that you read or edit an object,** and keep it short.
  A limit can't stop one that says `edit self`, and a panic in one ends the whole program, as naming
  a core that isn't there would. So do long or risky work in the request, between those calls.

## Table size, memory and speed
While a core touches at most `table_size` objects between flushes, it writes to each one's total at
most once, as it flushes. A lookup of an object whose total is zero can add one write in a round,
for all cores together.

For one object more, the core *makes room*. If at least half of its entries add up to zero, it drops
those and keeps the others. That changes the number in no total, though disturbing a zero can make
that same one write. Otherwise it empties its table early. Neither counts as a flush, so making room
frees nothing and ends no round.

**Make the table twice as large as the number of entries that aren't zero at one time,** and it's
never emptied early, however many objects the core visits. Count the objects that its requests hold
at once, those that they held at its last flush, and any whose references are kept or pass between
cores. In test/full_tables.stet that comes to 16, and 30% of requests go to 100,000 rarely used
courses. A table of 16 then makes a shared write once in 5 calls, one of 24 once in 60, and one of
32 or 64 once in 410, all at flushes.

**Memory for tables follows the most cores that have been awake at once.** A new table takes about
64 to 128 bytes for each object that it has room for, and one that has been full keeps about 8 to 16
more. A core that parks leaves its empty table for the next to wake, and no table is freed before
the counter is. So waking and parking take no longer with a large table, unless none is spare.

**Give the next worker a parked core's number,** once its last worker's requests have ended, rather
than adding a core for each. Cores never leave, and a parked one takes about 150 bytes at any table
size, so 100,000 take about 16 MB. They don't slow an awake core's calls or its flush, but each
makes `flush_all` and `waiting_for` a little slower.

On one thread of a shared machine, with 64 cores that each flush after 4,000 calls,
test/enrollment_week.stet measured these:

| Courses in use | Time for a call, with flushes | Shared writes |
|-|-|-|
| 8 | about 4 ns | 1 in 530 calls |
| 64 | about 4 ns | 1 in 72 calls |
| 100,000, held so long that tables are always emptied | about 17 ns | nearly every call |

Making room takes a few steps for each call at any table size. If every request is a short visit to
another course, a call takes about 5 ns with a table of 64 or 4,096, and about 25 ns with one of
100,000, which needs far more memory.

## What's proved, and what's only tested
These are **proved** for one counter, with any number of cores, any table size and any order of
calls. They have the numbers of the rules in NOTES.md. The claims are in refcache.stet and
proved.stet.
1. An object is never freed while you hold a `Ref` to it, unless you end the counter itself.
2. Rounds end as described above, and each frees just the objects whose totals stayed at zero,
   undisturbed, all through it.
3. A lookup gives the very object that you asked for, unless it has been freed, and what's gone
   stays gone. An edit through `get` changes that object alone.
4. An object that nobody holds or looks up is handed back exactly once, by the time three rounds
   have ended or every core has parked. `close` returns just the objects that are left.
5. After it flushes, a core can touch `table_size` different objects and change only its own table,
   apart from waking and a lookup's one write to disturb a zero.
6. A parked core has no entries, wakes only as described above, and doesn't hold up the round.
   `waiting_for()` lists just the cores that do, and is empty only when every core is parked.
7. Making room keeps just the entries described above, and dropping zeros changes no total's number.
8. Whenever every table is empty, each object's total is the number of `Ref`s to it.
9. The counter keeps no more full-sized tables than the most cores that have been awake at once.

The proofs cover calls that return, on a counter of `Int`s. The code is the same for any type, and
never looks inside an object. They count a `Ref` that's forgotten, or lost in a stop, as held for
good. They assume that each `Ref` and `Weak` goes to the counter that made it, and that no `Ref` is
copied, made up or used after its release, which test/misuse.sh shows the compiler to refuse.

These are **only tested:**
- A correct call doesn't panic. Core numbers, indexes, overflow and that a `Ref` belongs to this
  counter are checked at run time.
- A counter refuses another's `Ref`s and `Weak`s.
- `candidates()`, the `shared_writes` of a flush or a full table, and the order in which `flush_all`
  takes the cores all agree with a slow, plain version, over generated histories.
- Objects can hold `Ref`s, and threads can share a counter behind a lock.
- The recipe keeps a request's object until it gives the reference back, once (rules 1 and 10). A
  million requests run on real threads and under real limits in test/stopped_requests.stet.
- Parked cores don't slow the others, and take little memory. Making room, waking and parking stay
  quick with a large table.
