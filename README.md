# refcache
A reference counter for objects that many simulated cores keep taking and dropping. Each core notes
its changes in a small private table, and adds them to the shared totals when it flushes. A total of
zero may be misleading, so the object waits in a review queue, and is freed only once that zero has
gone undisturbed for a full round. A weak lookup revives such an object, or says that it's gone.

Add it to a program with `stet add PATH/TO/THIS/FOLDER campus/refcache`, and write
`may use Random.bytes` below its entry in package.stet. Each new counter draws one random number.

```stet
import campus/refcache { Refcache }

fn main() {
  var courses = Refcache<Text>.new(cores: 4)
  first = courses.insert("Algebra")
  algebra = first.weak()
  courses.release(0, first)

  match courses.lookup(2, algebra) {  // Core 2 finds it, since it hasn't been freed yet.
    :found(ref) => {
      Console.print("found {courses.get(ref)}")
      courses.release(3, ref)  // Any core may release it.
    }
    :gone => Console.print("it's gone")
  }

  for _ in 0..3 {
    for name in courses.flush_all() { Console.print("freed {name}") }
  }
}
```
That prints `found Algebra` and `freed Algebra`. demo/main.stet shows a review flush by flush. Build
and run it with `stet build demo/main.stet -o tmp/demo && tmp/demo`.

| Call | What it does |
|-|-|
| `Refcache<T>.new(cores, table_size = 64)` | Makes a counter for cores 0 to `cores - 1`. |
| `insert(value)` | Stores an object, and returns its first `Ref`. |
| `get(ref)` | Returns the object, which you can edit in place. |
| `acquire(core, ref)`, `release(core, ref)` | Takes another reference, or drops one. |
| `ref.weak()` | Returns a `Weak`, which can be copied and doesn't keep the object alive. |
| `lookup(core, weak)` | Returns `:found(ref)` or `:gone`. |
| `flush(core)`, `flush_all()` | Flushes one core or all of them, and returns the objects that this freed. |
| `ref.forget()` | Gives a reference up, so that its object is never freed. |
| `close()` | Ends the counter, and returns the objects that are left. |
| `has(weak)`, `shared_total(weak)`, `size()`, `candidates()`, `round()`, `cores()`, `shared_writes` | Let you watch, and disturb nothing. |

## How it behaves
- **A round ends when every core has flushed in it,** in any order. Flush idle cores too: while one
  core doesn't flush, nothing is freed.
- **An object is freed at the end of the first whole round** in which its total stayed at zero, with
  no lookup and no flushed change, even changes that cancel out. After its last release, that takes
  at most three calls of `flush_all`.
- **Shared writes are rare while a core touches at most `table_size` objects between flushes.** It
  then writes to each one's total at most once, as it flushes. A lookup of an object whose total is
  zero can add one write in a round, for all cores together. One object too many makes the core
  empty its table early, so size the table for the busy objects.
- **A `Ref` can't be copied or dropped.** A program that releases one twice, uses it afterward or
  loses it doesn't compile.
- **Objects may hold `Ref`s.** Release those as `flush` hands the objects back, and end the counter
  with `close`. A cycle is never freed, so make one of its links a `Weak`.
- **A `Ref` or a `Weak` belongs to the counter that made it.** In any other, a `Ref` panics and a
  `Weak` is gone. Counters are told apart by their random numbers, so such a call has one chance in
  2^61 of slipping through. A counter can't be copied. Naming a core that isn't there panics too.
- **The cores are simulated.** A counter is one value, and starts no threads. Real threads can
  share one behind a lock, as in tests/threads.tests, but then they take turns.

## Speed
test/enrollment_week.stet makes 25.6 million lookups and releases on 64 cores, each of which flushes
after 4,000. These times are from one thread of a shared machine, and include the flushes.

| Courses in use | Time for a call | Shared writes |
|-|-|-|
| 8 | about 4 ns | 1 in 530 calls |
| 64 | about 4 ns | 1 in 72 calls |
| 100,000, evenly, so that tables always overflow | about 16 ns | nearly every call |

## What's proved, and what's tested
**Proved** (rounds.stet, total.stet and proved.stet), for any number of cores and any order of calls:
- A round ends exactly when the last core flushes in it.
- The review frees an object exactly when its total is zero, and wasn't disturbed in the round that
  just ended. Each change that leaves the total at zero restarts that wait, as does a lookup.
- Under those rules, nobody holds an object when it's freed, and no core has a change pending for it.

The last proof follows one object through the package's own code for rounds and totals, with plain
lists in place of the cores' tables and its own short copy of the calls that connect them.

**Only tested:** the hash tables, the review queue, the reuse of memory, and the public calls in
refcache.stet. So it's tests that show that those follow the proved rules, that a lookup never finds
the wrong object, that an unused object is freed exactly once, and that shared writes are rare.
Generated histories are compared with a plain version, and with a record of who holds what.

**Checked at run time:** core numbers, indexes and overflow.
