// Workers that run at the same time, in whatever order the simulation picks.

import cores
import refcache { Weak }
import ./helpers { insert_unheld }
import ./shared_counter { LockedCounter, SharedCounter }

fn work(core: Int, algebra: Weak<Text>) {
  for _ in 0..3 {
    SharedCounter.flush(core)
    SharedCounter.flush(core)
    if take SharedCounter.lookup(core, algebra) is some(ref) {
      SharedCounter.flush(core)
      expect SharedCounter.get(ref) == "Algebra" and SharedCounter.freed_so_far() == []
      SharedCounter.release(core, ref)
    } else {
      expect SharedCounter.freed_so_far() == ["Algebra"]
    }
  }
}

test "a lookup that races with a review gets the object or hears that it's gone" {
  simulate(only: [], () => {
    var counter = LockedCounter.new(2)
    algebra = insert_unheld(edit counter.cache, "Algebra")
    with SharedCounter = take counter {
      _ = cores.map([0, 1], core => work(core, algebra))

      for core in [0, 1, 0, 1, 0, 1] { SharedCounter.flush(core) }
      expect SharedCounter.freed_so_far() == ["Algebra"]
    }
  })
}

fn work_in_shifts(core: Int, algebra: Weak<Text>) {
  for _ in 0..3 {
    if take SharedCounter.lookup(core, algebra) is some(ref) {
      SharedCounter.park(core)
      expect SharedCounter.get(ref) == "Algebra" and SharedCounter.freed_so_far() == []
      SharedCounter.release(core, ref)
    } else {
      expect SharedCounter.freed_so_far() == ["Algebra"]
    }

    SharedCounter.park(core)
  }
}

test "workers that park and wake at the same time keep what they hold, and leave nothing behind" {
  simulate(only: [], () => {
    var counter = LockedCounter.new(3)
    algebra = insert_unheld(edit counter.cache, "Algebra")
    with SharedCounter = take counter {
      _ = cores.map([0, 1, 2], core => work_in_shifts(core, algebra))

      expect SharedCounter.freed_so_far() == ["Algebra"]
    }
  })
}
