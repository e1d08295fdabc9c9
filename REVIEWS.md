# Reviews

## 2027-01-09, at 2760d70
**No bug found.**

### What was tried
- A separate program added the package as README.md says, and ran its first example. Both demos and
  the three timing programs ran too, and their counts of shared writes agree with README.md.
- 3,000 random histories of 4,000 steps, in a built program with `Text` objects, 1 to 8 cores that
  park, wake and join, and tables of 1 to 100. They dropped zeros 474,800 times, and emptied a full
  table 691,476 times. A second model, in Python, agreed on all that was freed, every lookup, the
  rounds, candidates and shared writes, and one total at each step. No held object was freed.
- About 25 ways to copy, lose or make up a `Ref` or a counter, or to keep a borrow across a free,
  through lists, maps, `Frozen`, failures, tasks and `get`. The compiler refused each.
- Objects that are `none` or an empty record, and appending an object to itself through two `Ref`s.
- A chain of a million objects that each hold the next, a million candidates at once, and 100,000
  cores that park in turn. The chain and the cores each took under 0.1 s.
- Objects chosen to collide in a table, from among ten million. The worst, every 10,946th object in
  a table of 4,096, made a lookup and its release take 200 ns in place of 5.

### For the owner to decide
README.md names each of these gaps, and each behaves as it says. They could still hurt a user.
1. **Two counters made from the same seed take each other's `Ref`s.** With a seeded `Random` for
   each, put Algebra in one and Botany in the other. Given Botany's `Ref`, the first one's `get`
   returns Algebra. Releasing it there frees Algebra while it's held, with no panic. It takes both
   a provider of your own and a `Ref` given to the wrong counter.
2. **One awake core that doesn't flush stops all freeing.** Park core 1, and release one reference
   on it, which wakes it. A million inserts, releases and flushes on core 0 then leave 1,000,001
   objects, and only `waiting_for()` says why. Parking both cores frees them all.
3. **A panic keeps an object for good.** A request looks a course up in a shared counter, and panics
   inside `tasks.isolated`. With every other reference released, the course is still there 100
   rounds later. No call can undo that, short of `close`.
4. **A cycle is never freed.** Two objects that hold each other outlast two million rounds.

## 2027-01-09, a second review, at 425ad2b
**No bug found.** The four gaps above are still open.

### What was tried
- One timing program, built with the code from before making room (f345453) and with today's. Tables
  of 64 to a million that overflow all the time took 2% to 16% longer, and no more so when large.
- README.md's advice on table sizes, in 2,000 histories that stay at its limit, with tables of 2 to
  400. None wrote to a total between flushes, while tables three entries smaller often did.
- Its figure for memory. A new table of 64 to 100,000 took 66 to 129 bytes for each object, and 7 to
  17 more once full. No cores, a table of 0 and a table too large for memory each stop with a message.
- A user's `stet release`, and `stet prove deps`. In a user's generated and simulated tests, two
  counters still told their `Weak`s apart.
- Objects that are counters, another counter's `Ref`s, NaN and -0.0, and a tree of 100,001 with weak
  parents. Objects with a `cleanup` ran it once each, when freed, replaced or left at the end.
- Four real threads in a built program, sharing a counter behind a lock, and joining, parking and
  waking. Two million requests each got their own course, and all 1,032,134 objects were freed.
- 150 histories of 20,000 steps gave the same results natively, in JavaScript, in Wasm and from Python.
- Eleven ways around the package's types, such as saving a `Weak` as JSON, giving `Ref` a method or a
  format, and editing through a read-only counter. The compiler refused each.

### For the owner to decide
1. **A request that's stopped by a limit keeps its object for good, too.** This widens gap 3 above,
   and needs no bug in the caller. A request takes a `Ref` from a shared counter inside
   `tasks.isolated`, and runs out of its 100 ms of CPU time. With every core parked, the object is
   still there. README.md warns only of panics, though its advice for those covers this case.
2. **Some programs whose tables never overflow are a little slower than before making room,** where
   the ticket asked for "as fast". A loop of lookups and releases on 8 courses, holding 8 at a time,
   runs 16% more instructions, and takes 2.4 ns a call in place of 2.0. A loop of acquires and
   releases runs 2.5% more. test/enrollment_week.stet shows no difference with 8 or 64 courses.
3. **A core can join, but never leave.** A program that calls `add_core` for each new worker, and
   parks it when the worker ends, holds 431 MB after 100,000 workers, and each `flush_all` takes
   0.14 ms. Giving a parked core's number to the next worker avoids that, but README.md doesn't say so.
