# Notes

## Open questions about the spec
- **May a request that panics keep an object alive for good?** Today it does, with no warning: its
  `Ref` is lost, so rule 4 never frees the object. Stet's cleanups run after a panic, but can't hold
  a `Ref`. The alternative is to record which worker holds each one, so that a dead worker's can all
  be released. That changes the interface, and adds work to each call.
- **How long is "a full review period"?** It's taken to be one whole round that begins after the
  total was last disturbed. A round ends when every core has flushed at least once in it. That's
  the shortest wait that has every core flush after the disturbance, whatever their order.
- **What disturbs a total of zero?** The spec names a total that rises and falls back. Two more
  things are counted, since an object could otherwise be freed while it's in use: a weak lookup,
  and a flush of changes that cancel each other out. So a lookup that revives an object can write
  to its total before any flush, at most once in a round. Rule 5 is about `acquire` and `release`.
- **Are the cores threads?** The spec says "simulated", so a core is a number that the caller passes,
  and the caller says when each one flushes. The package starts no threads and has no timer.
- **Is a random number an acceptable way to tell counters apart?** Rules 1 and 3 have to hold in a
  program with several counters, and Stet has no globals to number them with. So each draws one.
  An importer has to grant that, and a mix-up has one chance in 2^61 of going unnoticed. But
  two counters that a simulator makes from the same seed draw the same number. Releasing a `Ref` in
  the wrong one can then free an object that's held, with no panic.

## Rules that must always hold
1. My object is never freed while I hold a reference to it, whichever cores took and dropped it.
2. An object is freed only after every core has flushed, and its total has stayed at zero,
   undisturbed, for a full round. A total that rises and falls back starts that wait again.
3. A weak lookup gives me the very object that I asked for, which stays until I release it, or
   tells me that it's gone. It never gives me another object, and what's gone stays gone.
4. An object that nobody holds or looks up is freed, exactly once, if the cores keep flushing.
5. Taking and dropping references to a few objects writes to no shared counter until I flush.
