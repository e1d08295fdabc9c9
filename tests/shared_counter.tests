// A counter behind a lock. Unlike the recipe in demo/courses.stet, it gives its callers plain Refs.
// It also records what's freed while it has the lock, so that a test can tell what came first.

import refcache { Ref, Refcache, Weak }

pub locked type LockedCounter { pub cache: Refcache<Text>, freed: List<Text> }

pub locked port SharedCounter = LockedCounter {
  insert,
  lookup,
  get,
  has,
  release,
  flush,
  park,
  freed_so_far,
}

pub fn LockedCounter.new(cores: Size) -> LockedCounter {
  LockedCounter { cache: Refcache.new(cores), freed: [] }
}

pub fn LockedCounter.insert(edit self, name: Str) -> Ref<Text> { @cache.insert(name) }

pub fn LockedCounter.lookup(edit self, core: Int, weak: Weak<Text>) -> Ref<Text>? {
  :found(ref) = @cache.lookup(core, weak) else return none
  ref
}

pub fn LockedCounter.get(self, ref: Ref<Text>) -> Text { @cache.get(ref) }

pub fn LockedCounter.has(self, weak: Weak<Text>) -> Bool { @cache.has(weak) }

pub fn LockedCounter.release(edit self, core: Int, take ref: Ref<Text>) {
  @cache.release(core, ref)
}

pub fn LockedCounter.flush(edit self, core: Int) { @freed.append(@cache.flush(core)) }

pub fn LockedCounter.park(edit self, core: Int) { @freed.append(@cache.park(core)) }

pub fn LockedCounter.freed_so_far(self) -> List<Text> { @freed }
