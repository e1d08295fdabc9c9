# Notes

## Open questions about the spec
None.

## Rules that must always hold
These hold however cores park, wake and join. README.md and proved.stet cite them by number.
1. My object is never freed while I hold a reference to it, whichever cores took and dropped it. A
   request's `Hold` is such a reference.
2. An object is freed only after every awake core has flushed, and its total has stayed at zero,
   undisturbed, for a full round. A total that rises and falls back starts that wait again.
3. A weak lookup gives me the very object that I asked for, or tells me that it's gone. It never
   gives me another object, and what's gone stays gone.
4. An object that nobody holds or looks up is freed, exactly once, by the time three rounds have
   ended. While every core is parked, the counter keeps only objects that someone holds or has given
   up for good.
5. Taking and dropping references to a few objects writes to no shared counter until I flush. The
   one exception is that a parked core tells the round that it's awake, and takes a table.
6. A parked core has nothing pending, and never holds up freeing.
7. When a full table is at least half zeros, making room leaves every shared total at the number
   that it had.
8. No change is lost or counted twice. Once every core has flushed its changes, each object's shared
   total is the number of references to it.
9. However many cores have joined, the counter keeps no more full-sized tables than the most cores
   that have been awake at once.
10. A reference that a request takes as in demo/courses.stet is given back exactly once, however the
    request ends.

## Other rules
- The entry that a call is about to add doesn't count toward whether a full table is half zeros.
- A parking that ends a round belongs to that round. If the core wakes in the next, that one waits
  for it.
- A core that joins gets the next unused number.
