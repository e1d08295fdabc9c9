// A counter that a server's requests share.

import refcache { Ref, Refcache, Weak }

pub port Courses {
  insert(name: Str) -> Ref<Text>
  release(core: Int, take ref: Ref<Text>)
  flush(core: Int) -> List<Text>
  park(core: Int) -> List<Text>

  // A request uses these.
  find(core: Int, course: Weak<Text>) -> Ref<Text>?
  name(ref: Ref<Text>) -> Text
}

pub locked type Registry { cache: Refcache<Text> }

pub fn Registry.new(cores: Size) -> Registry { Registry { cache: Refcache.new(cores) } }

// Returns the courses that are left.
pub fn Registry.close(take self) -> List<Text> {
  Registry { cache } = take self
  cache.close()
}

pub Registry is Courses {
  fn insert(edit self, name: Str) -> Ref<Text> { @cache.insert(name) }

  fn release(edit self, core: Int, take ref: Ref<Text>) { @cache.release(core, ref) }

  fn flush(edit self, core: Int) -> List<Text> { @cache.flush(core) }

  fn park(edit self, core: Int) -> List<Text> { @cache.park(core) }

  fn find(edit self, core: Int, course: Weak<Text>) -> Ref<Text>? {
    :found(ref) = @cache.lookup(core, course) else return none
    ref
  }

  fn name(self, ref: Ref<Text>) -> Text { @cache.get(ref) }
}
