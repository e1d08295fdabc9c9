# refcache
A reference counter for objects that many simulated cores keep taking and dropping. Each core notes
its changes in a small private table, and adds them to the shared totals when it flushes. A total of
zero may be misleading, so the object waits in a review queue, and is freed only once that zero has
gone undisturbed for a full round. A weak lookup revives such an object, or says that it's gone.

Add it to a program with `stet add PATH/TO/THIS/FOLDER campus/refcache`, and write
`may use Random.bytes` below its entry in package.stet. Each new counter draws one random number.

```stet
import campus/refcache { Refcache }

fn main() {
  var courses = Refcache<Text>.new(cores: 4)
  first = courses.insert("Algebra")
  algebra = first.weak()
  courses.release(0, first)

  match courses.lookup(2, algebra) {  // Core 2 finds it, since it hasn't been freed yet.
    :found(ref) => {
      Console.print("found {courses.get(ref)}")
      courses.release(3, ref)  // Any core may release it.
    }
    :gone => Console.print("it's gone")
  }

  for _ in 0..3 {
    for name in courses.flush_all() { Console.print("freed {name}") }
  }
}
```
That prints `found Algebra` and `freed Algebra`. demo/main.stet shows a review flush by flush. Build
and run it with `stet build demo/main.stet -o tmp/demo && tmp/demo`.

| Call | What it does |
|-|-|
| `Refcache<T>.new(cores, table_size = 64)` | Makes a counter for cores 0 to `cores - 1`. |
| `insert(value)` | Stores an object, and returns its first `Ref`. |
| `get(ref)` | Returns the object, which you can edit in place. |
| `acquire(core, ref)`, `release(core, ref)` | Takes another reference, or drops one. |
| `ref.weak()` | Returns a `Weak`, which can be copied and doesn't keep the object alive. |
| `lookup(core, weak)` | Returns `:found(ref)` or `:gone`. |
| `flush(core)`, `flush_all()` | Flushes one core or all of them, and returns the objects that this freed. |
| `ref.forget()` | Gives a reference up, so that its object is never freed. |
| `close()` | Ends the counter, and returns the objects that are left. |
| `has(weak)`, `shared_total(weak)`, `size()`, `candidates()`, `round()`, `cores()`, `shared_writes` | Let you watch, and disturb nothing. |

## How it behaves
- **A round ends when every core has flushed in it,** in any order. Flush idle cores too: while one
  core doesn't flush, nothing is freed.
- **An object is freed at the end of the first whole round** in which its total stayed at zero, with
  no lookup and no flushed change, even changes that cancel out. After its last release, that takes
  at most three calls of `flush_all`.
- **Shared writes are rare while a core touches at most `table_size` objects between flushes.** It
  then writes to each one's total at most once, as it flushes. A lookup of an object whose total is
  zero can add one write in a round, for all cores together. One object too many makes the core
  empty its table early, so size the table for the busy objects. Each core's table takes 64 to 128
  bytes for each object that it has room for, from the start.
- **A `Ref` can't be copied or dropped.** A program that releases one twice, uses it afterward or
  loses it doesn't compile.
- **A panic does lose the `Ref`s that its task holds,** and their objects stay until `close`. If
  your program carries on after a panic, take and release them outside the `tasks.isolated` call.
- **Objects may hold `Ref`s.** Release those as `flush` hands the objects back, and end the counter
  with `close`. A cycle is never freed, so make one of its links a `Weak`. `acquire` can't be
  given a `Ref` that's inside one of the counter's objects, so use `lookup` on its `weak()`.
- **A `Ref` or a `Weak` belongs to the counter that made it.** In any other, a `Ref` panics and a
  `Weak` is gone. Counters are told apart by their random numbers, so such a call has one chance in
  2^61 of slipping through. If you provide `Random` yourself, don't start two counters from the same
  seed, or each can take the other's `Ref`s for its own. A counter can't be copied. Naming a core
  that isn't there panics too.
- **The cores are simulated.** A counter is one value, and starts no threads. Real threads can
  share one behind a lock, as in tests/threads.tests, but then they take turns.

## Speed
test/enrollment_week.stet makes 25.6 million lookups and releases on 64 cores, each of which flushes
after 4,000. These times are from one thread of a shared machine, and include the flushes.

| Courses in use | Time for a call | Shared writes |
|-|-|-|
| 8 | about 4 ns | 1 in 530 calls |
| 64 | about 4 ns | 1 in 72 calls |
| 100,000, evenly, so that tables always overflow | about 16 ns | nearly every call |

## What's proved, and what's tested
**Proved** of the calls that you make, on one counter, for any number of cores, any table size and
any order of calls. The numbers are those of the rules in NOTES.md.
1. An object is never freed while you hold a `Ref` to it.
2. A round ends exactly when the last core flushes in it. That flush frees just the objects whose
   totals were zero all through the round, with no lookup and no flushed change. From any moment at
   which its total isn't zero, an object lasts for the rest of that round and all of the next.
3. A lookup gives the very object that you asked for, and says `:gone` only if it has been freed.
   What's gone stays gone, even when its memory is used again. An edit through `get` changes that
   object alone.
4. An object that nobody holds or looks up is freed by the time three rounds have ended. A flush
   hands it back, exactly once. Each `flush_all` empties every table and ends one round. `close`
   returns just the objects that are left.
5. After it flushes, a core can acquire and release `table_size` different objects and change only
   its own table, whatever the other cores do. A lookup counts the same way, but also makes one
   shared write if it's the first thing to disturb that object's zero in the round.

refcache.stet says what each call does, in the terms of state.stet, and proved.stet follows those
claims through a program's calls. The proofs go down through the hash tables, the review queue and
the reuse of memory.

**Where the proofs stop:**
- They're about calls that return. A search of a table and a flush are proved to end, but it's only
  tested that a correct call doesn't panic.
- They take it that a `Ref` is never copied, made up or used after its release. The compiler refuses
  those, and test/misuse.sh checks that it does. One that's forgotten, or lost in a panic, counts
  as held for good.
- They take it that each `Ref` and `Weak` goes to the counter that made it.
- The rules are proved for a counter of `Int`s. The code is the same for any type, and never looks
  inside an object.

**Only tested:**
- That a counter refuses another's `Ref`s and `Weak`s, which rests on their random numbers.
- `candidates()`, and how many `shared_writes` a flush or a full table makes. Generated histories
  compare those with a plain version, along with each total and all that's freed.
- Objects that hold `Ref`s, and threads that share a counter behind a lock.

**Checked at run time:** that a `Ref` belongs to this counter, core numbers, indexes and overflow.
