# Reviews

## 2027-01-09, at 2760d70
**No bug found.**

### What was tried
- A separate program added the package as README.md says, and ran its first example. Both demos and
  the three timing programs ran too, and their counts of shared writes agree with README.md.
- 3,000 random histories of 4,000 steps, in a built program with `Text` objects, 1 to 8 cores that
  park, wake and join, and tables of 1 to 100. They dropped zeros 474,800 times, and emptied a full
  table 691,476 times. A second model, in Python, agreed on all that was freed, every lookup, the
  rounds, candidates and shared writes, and one total at each step. No held object was freed.
- About 25 ways to copy, lose or make up a `Ref` or a counter, or to keep a borrow across a free,
  through lists, maps, `Frozen`, failures, tasks and `get`. The compiler refused each.
- Objects that are `none` or an empty record, and appending an object to itself through two `Ref`s.
- A chain of a million objects that each hold the next, a million candidates at once, and 100,000
  cores that park in turn. The chain and the cores each took under 0.1 s.
- Objects chosen to collide in a table, from among ten million. The worst, every 10,946th object in
  a table of 4,096, made a lookup and its release take 200 ns in place of 5.

### For the owner to decide
README.md names each of these gaps, and each behaves as it says. They could still hurt a user.
1. **Two counters made from the same seed take each other's `Ref`s.** With a seeded `Random` for
   each, put Algebra in one and Botany in the other. Given Botany's `Ref`, the first one's `get`
   returns Algebra. Releasing it there frees Algebra while it's held, with no panic. It takes both
   a provider of your own and a `Ref` given to the wrong counter.
2. **One awake core that doesn't flush stops all freeing.** Park core 1, and release one reference
   on it, which wakes it. A million inserts, releases and flushes on core 0 then leave 1,000,001
   objects, and only `waiting_for()` says why. Parking both cores frees them all.
3. **A panic keeps an object for good.** A request looks a course up in a shared counter, and panics
   inside `tasks.isolated`. With every other reference released, the course is still there 100
   rounds later. No call can undo that, short of `close`.
4. **A cycle is never freed.** Two objects that hold each other outlast two million rounds.
