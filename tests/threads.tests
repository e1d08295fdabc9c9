// Workers that run at the same time, in whatever order the simulation picks.

import cores
import refcache { Ref, Refcache, Weak }

locked type Registry { cache: Refcache<Text>, freed: List<Text> = [] }

locked port Courses = Registry { open, find, name, release, flush, park, freed_names }

fn Registry.open(edit self, name: Str) -> Ref<Text> { @cache.insert(name) }

fn Registry.find(edit self, core: Int, weak: Weak<Text>) -> Ref<Text>? {
  :found(ref) = @cache.lookup(core, weak) else return none
  ref
}

fn Registry.name(self, ref: Ref<Text>) -> Text { @cache.get(ref) }

fn Registry.release(edit self, core: Int, take ref: Ref<Text>) { @cache.release(core, ref) }

fn Registry.flush(edit self, core: Int) { @freed.append(@cache.flush(core)) }

fn Registry.park(edit self, core: Int) { @freed.append(@cache.park(core)) }

fn Registry.freed_names(self) -> List<Text> { @freed }

fn work(core: Int, algebra: Weak<Text>) {
  for _ in 0..3 {
    Courses.flush(core)
    Courses.flush(core)
    if take Courses.find(core, algebra) is some(ref) {
      Courses.flush(core)
      expect Courses.name(ref) == "Algebra" and Courses.freed_names() == []
      Courses.release(core, ref)
    } else {
      expect Courses.freed_names() == ["Algebra"]
    }
  }
}

test "a lookup that races with a review gets the object or hears that it's gone" {
  simulate(only: [], () => {
    with Courses = Registry { cache: Refcache.new(2) } {
      first = Courses.open("Algebra")
      algebra = first.weak()
      Courses.release(0, first)
      _ = cores.map([0, 1], core => work(core, algebra))

      for core in [0, 1, 0, 1, 0, 1] { Courses.flush(core) }
      expect Courses.freed_names() == ["Algebra"]
    }
  })
}

fn work_in_shifts(core: Int, algebra: Weak<Text>) {
  for _ in 0..3 {
    if take Courses.find(core, algebra) is some(ref) {
      Courses.park(core)
      expect Courses.name(ref) == "Algebra" and Courses.freed_names() == []
      Courses.release(core, ref)
    } else {
      expect Courses.freed_names() == ["Algebra"]
    }

    Courses.park(core)
  }
}

test "workers that park and wake at the same time keep what they hold, and leave nothing behind" {
  simulate(only: [], () => {
    with Courses = Registry { cache: Refcache.new(3) } {
      first = Courses.open("Algebra")
      algebra = first.weak()
      Courses.release(0, first)
      _ = cores.map([0, 1, 2], core => work_in_shifts(core, algebra))

      expect Courses.freed_names() == ["Algebra"]
    }
  })
}
