# refcache
A reference counter for objects that many simulated cores keep taking and dropping. Each core notes
its changes in a small private table, and adds them to the shared totals when it flushes. A total of
zero may be misleading, so the object waits in a review queue, and is freed only once that zero has
gone undisturbed for a full round. A weak lookup revives such an object, or says that it's gone.

Add it to a program with `stet add PATH/TO/THIS/FOLDER campus/refcache`, and write
`may use Random.bytes` below its entry in package.stet. Each new counter draws one random number.

```stet
import campus/refcache { Refcache }

fn main() {
  var courses = Refcache<Text>.new(cores: 4)
  first = courses.insert("Algebra")
  algebra = first.weak()
  courses.release(0, first)

  match courses.lookup(2, algebra) {  // Core 2 finds it, since it hasn't been freed yet.
    :found(ref) => {
      Console.print("found {courses.get(ref)}")
      courses.release(3, ref)  // Any core may release it.
    }
    :gone => Console.print("it's gone")
  }

  for _ in 0..3 {
    for name in courses.flush_all() { Console.print("freed {name}") }
  }
}
```
That prints `found Algebra` and `freed Algebra`. demo/main.stet shows a review flush by flush. Build
and run it with `stet build demo/main.stet -o tmp/demo && tmp/demo`.

| Call | What it does |
|-|-|
| `Refcache<T>.new(cores, table_size = 64)` | Makes a counter for cores 0 to `cores - 1`. |
| `insert(value)` | Stores an object, and returns its first `Ref`. |
| `get(ref)` | Returns the object, which you can edit in place. |
| `acquire(core, ref)`, `release(core, ref)` | Takes another reference, or drops one. |
| `ref.weak()` | Returns a `Weak`, which can be copied and doesn't keep the object alive. |
| `lookup(core, weak)` | Returns `:found(ref)` or `:gone`. |
| `flush(core)`, `flush_all()` | Flushes one core, or each awake one in order, and returns the objects that this freed. |
| `park(core)` | Flushes a core and stops rounds from waiting for it. Returns the objects that this freed. |
| `add_core()` | Adds a core, which starts parked, and returns its number. |
| `is_parked(core)`, `waiting_for()` | Say whether a core is parked, and which cores this round still waits for, in ascending order. |
| `ref.forget()` | Gives a reference up, so that its object is never freed. |
| `close()` | Ends the counter, and returns the objects that are left. |
| `has(weak)`, `shared_total(weak)`, `size()`, `candidates()`, `round()`, `cores()`, `shared_writes` | Let you watch, and disturb nothing. |

## How it behaves
- **A round ends when every awake core has flushed in it,** in any order. Park a core that goes
  idle: while an awake one doesn't flush, nothing is freed. `waiting_for()` says which it is.
- **An object is freed at the end of the first whole round** in which its total stayed at zero,
  undisturbed. A lookup disturbs it. So does a core that flushes its entry for the object, or clears
  that entry to make room, even if its changes cancel out. After the last release, freeing takes at
  most three calls of `flush_all`.
- **Shared writes are rare while a core touches at most `table_size` objects between flushes.** It
  then writes to each one's total at most once, as it flushes. A lookup of an object whose total is
  zero can add one write in a round, for all cores together.
- **For one object more, the core makes room.** If at least half of its entries add up to zero, it
  drops those, keeps the others pending, and changes the number in no shared total. Otherwise it
  empties its table early. Neither is a flush. Dropping an entry for an object whose total is zero
  restarts its review, and can make that same one write in a round.
- **Make the table twice as large as the number of entries that aren't zero at one time,** and it's
  never emptied early, however many objects the core visits. An entry is zero when the core has
  released as many references to that object as it has taken, since it last flushed. So count the
  objects that its requests hold at once, those that they held at its last flush, and any whose
  references are kept or pass between cores.
- **Memory for tables follows the most cores that have been awake at once.** A new table takes about
  64 to 128 bytes for each object that it has room for, and one that has been full keeps about 8 to
  16 more. A core that parks leaves its table for the next to wake, and no table is freed before
  the counter is. A parked core, or one that has never woken, takes about 150 bytes at any table
  size. So 100,000 workers, one at a time and each on a new core, take about 16 MB.
- **A `Ref` can't be copied or dropped.** A program that releases one twice, uses it afterward or
  loses it doesn't compile.
- **Every kind of stop does lose the `Ref`s that its task holds,** be it a panic, a limit on time or
  memory, or any other. Their objects stay until `close`. So give a request that may be stopped a
  `Hold` in place of a `Ref`, as in [Requests that may be stopped](#requests-that-may-be-stopped).
- **Objects may hold `Ref`s.** Release those as `flush` hands the objects back, and end the counter
  with `close`. A cycle is never freed, so make one of its links a `Weak`. `acquire` can't be
  given a `Ref` that's inside one of the counter's objects, so use `lookup` on its `weak()`.
- **A `Ref` or a `Weak` belongs to the counter that made it.** In any other, a `Ref` panics and a
  `Weak` is gone. Counters are told apart by their random numbers, so such a call has one chance in
  2^61 of slipping through. If you provide `Random` yourself, don't start two counters from the same
  seed, or each can take the other's `Ref`s for its own. A counter can't be copied. Naming a core
  that isn't there panics too.
- **The cores are simulated.** A counter is one value, and starts no threads. Real threads can
  share one behind a lock, as in tests/threads.tests, but then they take turns.

## Parking, waking and joining
```stet
import campus/refcache { Refcache }

fn show(courses: Refcache<Text>, event: Str) {
  Console.print("{event}: round {courses.round()} waits for {courses.waiting_for()}")
}

fn main() {
  var courses = Refcache<Text>.new(cores: 1)
  catalog_ref = courses.insert("Algebra")
  worker = courses.add_core()  // It starts parked.
  show(courses, "core {worker} joins")

  worker_ref = courses.acquire(worker, catalog_ref)
  show(courses, "it wakes")

  // Parking is a flush, so it may hand objects back. The worker's reference stays good.
  for name in courses.park(worker) { Console.print("freed {name}") }
  show(courses, "it parks")

  courses.release(0, catalog_ref)
  for name in courses.park(0) { Console.print("freed {name}") }
  show(courses, "core 0 parks too")

  courses.release(worker, worker_ref)
  show(courses, "the worker wakes")
  for name in courses.park(worker) { Console.print("freed {name}") }
}
```
That's demo/extra_worker.stet, which `stet run demo/extra_worker.stet` runs. It prints:
```text
core 1 joins: round 1 waits for [0]
it wakes: round 1 waits for [0, 1]
it parks: round 1 waits for [0]
core 0 parks too: round 3 waits for []
the worker wakes: round 3 waits for [1]
freed Algebra
```

- **Parking counts as the core's flush in this round,** and no round waits for it while it stays
  parked. Any core may release the references that it took. Parking or flushing it again does
  nothing. A new counter's cores are all awake.
- **A core wakes by itself** when it acquires, releases or makes a lookup that finds its object. The
  round then waits for it, unless it has already flushed or parked in this round. Waking frees
  nothing, and isn't counted in `shared_writes`. So a worker that only wakes to drop a reference has
  to park again.
- **The last core to park ends two rounds,** and is handed every object that nobody holds.
- **`flush_all` wakes no core,** and ends exactly one round, even when every core is parked.
- **A core that joins** has the same table size as the others, and `cores()` counts it from then on.
- **Give the next worker a parked core's number,** rather than adding a core for each. A parked core
  has nothing pending, so it's ready for anyone once its last worker's requests have ended. Cores
  never leave, so each one that you add takes its 150 bytes for good, and makes every `flush_all`
  and `waiting_for` a little slower.

## Requests that may be stopped
To let a request take its own references, copy this recipe into your program as courses.stet, with
your own type of object in place of `Text`. It's demo/courses.stet.
```stet
import campus/refcache { Ref, Refcache, Weak }
import tasks { Notify }

pub port Courses {
  insert(name: Str) -> Ref<Text>
  release(core: Int, take ref: Ref<Text>)
  flush(core: Int) -> List<Text>
  park(core: Int) -> List<Text>

  // A request uses the first two, and its Holds call the third.
  find(core: Int, course: Weak<Text>) -> Hold?
  name(hold: Hold) -> Text
  give_back(key: Notify)
}

// A request's reference. The Ref itself stays in the Registry, where a stop can't lose it. The
// cleanup runs when the Hold is dropped, or when a panic or a limit stops its request.
pub unique type Hold { key: Notify } cleanup Courses.give_back(key)

type Taken { core: Int, ref: Ref<Text> }

pub locked type Registry { cache: Refcache<Text>, taken: Map<Notify, Taken> }

pub fn Registry.new(cores: Size) -> Registry {
  Registry { cache: Refcache.new(cores), taken: Map() }
}

// Returns the courses that are left. It's a panic if a Hold hasn't been given back.
pub fn Registry.close(take self) -> List<Text> {
  Registry { cache, taken } = take self
  taken.drop_empty()
  cache.close()
}

pub Registry is Courses {
  fn insert(edit self, name: Str) -> Ref<Text> { @cache.insert(name) }

  fn release(edit self, core: Int, take ref: Ref<Text>) { @cache.release(core, ref) }

  fn flush(edit self, core: Int) -> List<Text> { @cache.flush(core) }

  fn park(edit self, core: Int) -> List<Text> { @cache.park(core) }

  // A limit can't stop this method, so no Ref is taken without its Hold.
  fn find(edit self, core: Int, course: Weak<Text>) -> Hold? {
    :found(ref) = @cache.lookup(core, course) else return none
    key = Notify.new()
    if @taken.put(key, Taken { core, ref }) is not none { panic("no two Notifys are the same") }
    Hold { key }
  }

  fn name(self, hold: Hold) -> Text { @cache.get(@taken[hold.key].ref) }

  // A cleanup that a stop interrupts runs again. No key is used twice, so it then finds nothing.
  fn give_back(edit self, key: Notify) {
    Taken { core, ref } = @taken.swap_remove(key) else return
    @cache.release(core, ref)
  }
}
```
A request then calls `find` for each course that it turns out to need:
```stet
import tasks
import ./courses { Courses, Registry }

fn main() {
  var registry = Registry.new(cores: 1)
  with Courses = edit registry {
    catalog_ref = Courses.insert("Algebra")
    algebra = catalog_ref.weak()

    tasks.isolated(limits: tasks.Limits { cpu: :total(100ms) }, () => {
      hold = Courses.find(0, algebra) else return
      Console.print("the request holds {Courses.name(hold)}")
      loop {}  // It computes until its limit stops it.
    }) catch tasks.StopReport(report) {
      Console.print("it's stopped: {report.reason}")
    }

    Courses.release(0, catalog_ref)
    for name in Courses.park(0) { Console.print("freed {name}") }
  }

  Console.print("{registry.close().size} courses are left")
}
```
That's demo/stopped_request.stet, which `stet run demo/stopped_request.stet` runs. It logs the stop,
and prints:
```text
the request holds Algebra
it's stopped: the work used up its CPU time
freed Algebra
0 courses are left
```

- **Each `Hold` is given back exactly once,** at the end of its block, or when a panic or a limit
  stops its request. That has happened by the time `tasks.isolated` returns, and until it does, the
  object isn't freed. To give one back early, write `_ = take hold`.
- **Giving one back is an ordinary release,** on the core that took it. It wakes that core if it's
  parked, so park a core after its requests have ended.
- **Nothing is kept for a request that has ended.** The registry has one entry for each `Hold`
  that's out, and its memory follows the most that have been out at once.
- **Put the `with` around all of your requests,** so that the registry outlasts them.
- **Add an operation like `name` for each way that you read or edit an object,** and keep it short.
  A limit can't stop one that says `edit self`, and a panic in one ends the whole program, as naming
  a core that isn't there would. So do long or risky work in the request, between those calls.

## Speed
test/enrollment_week.stet makes 25.6 million lookups and releases on 64 cores, each of which flushes
after 4,000. These times are from one thread of a shared machine, and include the flushes.

| Courses in use | Time for a call | Shared writes |
|-|-|-|
| 8 | about 4 ns | 1 in 530 calls |
| 64 | about 4 ns | 1 in 72 calls |
| 100,000, evenly, and each held for 256 requests, so that tables are always emptied | about 17 ns | nearly every call |

test/full_tables.stet sends 30% of a core's requests to 100,000 rarely used courses, and the rest to
8 busy ones. It holds 8 references at a time, and flushes after 4,000 calls, so up to 16 entries
aren't zero.

| Table size | Shared writes |
|-|-|
| 16 | 1 in 5 calls |
| 24 | 1 in 60 calls |
| 32 or 64 | 1 in 410 calls, all at flushes |

Making room clears at least half of a table, so it takes a few steps for each call at any size. When
every request is a short visit to another course, a call takes about 5 ns with a table of 64 or
4,096, and about 25 ns with one of 100,000, which needs far more memory.

Parked cores don't slow an awake core's calls or its flush: test/many_parked_cores.stet runs a
million rounds in the same time with 10,000 of them as with none. `flush_all` and `waiting_for` do
look at every core, parked or not.

Waking and parking take as long with a table of 100,000 as with one of 64, which
test/many_workers.stet checks. Only a core that wakes when no table is spare has to make one.

## What's proved, and what's tested
**Proved** for one counter, with any number of cores, any table size and any order of calls, however
cores park, wake and join. The numbers are those of the rules in NOTES.md.
1. An object is never freed while you hold a `Ref` to it, unless you end the counter itself.
2. The end of a round frees just the objects whose totals stayed at zero, undisturbed, all through
   it. A lookup disturbs an object, and so does flushing an entry for it or clearing one to make
   room. So an object whose total isn't zero lasts until this round and the next have both ended.

   A round ends exactly when the last core that it waits for flushes or parks. With every core
   parked, there's none to wait for: the last to park ends one more round, and so does each
   `flush_all`.
3. A lookup gives the very object that you asked for, and says `:gone` only if it has been freed.
   What's gone stays gone, even when its memory is used again. An edit through `get` changes that
   object alone.
4. An object that nobody holds or looks up is freed by the time three rounds have ended. A flush or
   a parking hands it back, exactly once. Each `flush_all` empties every table and ends one round.
   `close` returns just the objects that are left. While every core is parked, each object that's
   left is held or was forgotten.
5. After it flushes, a core can acquire, release and look up `table_size` different objects and
   change only its own table, whatever the other cores do. There are two exceptions. A parked core
   tells the round that it's awake, and takes a table. And a lookup makes one shared write if the
   object's total has been zero, undisturbed, since the round began.
6. A parked core has nothing pending, and no round waits for it. Only its own acquire, release or
   successful lookup wakes it, and a core that joins starts parked. `waiting_for()` lists just the
   awake cores that haven't flushed in this round, and is empty only when every core is parked.
7. When a full table is at least half zeros, making room leaves every shared total at the number
   that it had, and keeps just the entries that aren't zero. Any other full table is emptied.
   Neither frees an object or ends a round, but either can restart a review, as rule 2 says.
8. No change is lost or counted twice. Whenever every core's table is empty, as its flush leaves it,
   each object's shared total is the number of `Ref`s to it that are held or were forgotten.
9. However many cores have joined, the counter keeps no more full-sized tables than the most cores
   that have been awake at once, counting those that it began with. Each awake core has one.

refcache.stet says what each call does, in the terms of state.stet, and proved.stet follows those
claims through a program's calls. The proofs go down through the hash tables, the review queue and
the reuse of memory.

**Where the proofs stop:**
- They're about calls that return. A search of a table, a flush and a parking are proved to end, but
  it's only tested that a correct call doesn't panic.
- They assume that a `Ref` is never copied, made up or used after its release. The compiler refuses
  those, and test/misuse.sh checks that it does. One that's forgotten, or lost in a stop, counts
  as held for good.
- They assume that each `Ref` and `Weak` goes to the counter that made it.
- The rules are proved for a counter of `Int`s. The code is the same for any type, and never looks
  inside an object.

**Only tested:**
- That a counter refuses another's `Ref`s and `Weak`s, which rests on their random numbers.
- `candidates()`, and how many `shared_writes` a flush or a full table makes. Generated histories
  compare those with a plain version, along with each total and all that's freed.
- That `flush_all` takes the cores in order, that parked cores don't slow the others, how long
  making room, waking and parking take, and how many bytes many workers use.
- Objects that hold `Ref`s, and threads that share a counter behind a lock.
- The recipe for requests. Generated requests, with every ending, are compared with the plain
  version, and test/stopped_requests.stet runs a million on real threads and under real limits.

**Checked at run time:** that a `Ref` belongs to this counter, core numbers, indexes and overflow.
