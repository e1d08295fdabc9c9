# Notes

## Open questions about the spec
None.

## Rules that must always hold
These hold however cores park, wake and join.
1. My object is never freed while I hold a reference to it, whichever cores took and dropped it.
2. An object is freed only after every awake core has flushed, and its total has stayed at zero,
   undisturbed, for a full round. A total that rises and falls back starts that wait again.
3. A weak lookup gives me the very object that I asked for, which stays until I release it, or
   tells me that it's gone. It never gives me another object, and what's gone stays gone.
4. An object that nobody holds or looks up is freed, exactly once, by the time three rounds have
   ended.
5. Taking and dropping references to a few objects writes to no shared counter until I flush. The
   one exception is that a parked core tells the round that it's awake, and takes a table.
6. A parked core has nothing pending, and never holds up freeing.
7. While every core is parked, the counter keeps only objects that someone holds or has given up
   for good.
8. When a full table is at least half zeros, making room leaves every shared total at the number
   that it had.
9. No change is lost or counted twice. Once every core has flushed its changes, each object's shared
   total is the number of references to it.
10. However many cores have joined, the counter keeps no more full-sized tables than the most cores
    that have been awake at once.
11. A reference that a request takes as in demo/courses.stet is given back exactly once, however the
    request ends, and its object is never freed while the request still holds it.

## Other rules
- When a call needs a new entry in a full table, and at least half of the entries add up to zero,
  the core drops all of those and keeps the others pending. The new entry doesn't count. Otherwise
  it empties the table. Making room frees nothing and ends no round.
- Dropping an entry disturbs its object if the shared total is zero, as flushing that entry would.
  Rule 1 needs this, since another core may still hold the object. The total keeps its number, but
  the review starts again, which counts as one shared write in a round for all cores together.
- Parking flushes a core, and counts as its flush in this round. Parking or flushing a core that's
  already parked changes nothing. A new counter's cores are all awake.
- A parked core wakes when it acquires, releases or finds an object, and at no other time. The round
  then waits for it, unless it has already flushed or parked in this round.
- A parking that ends a round belongs to that round. If the core wakes in the next, that one waits
  for it.
- The last core to park ends two rounds, and is handed every object that nobody holds.
- A core that joins gets the next unused number and the others' table size, and starts parked.
- Flushing all cores flushes the awake ones in order of number, and ends exactly one round, even if
  none is awake.
- The round waits for no core only when every core is parked.
- A core that wakes has an empty table of the full size, and a parked one costs a small fixed amount
  of memory. Waking and parking over and over take no longer with a large table than a small one.
- Parked cores don't slow an awake core's calls or its flush.
