// A counter that a server's requests share, and that gets their references back however they end.

import refcache { Ref, Refcache, Weak }
import tasks { Notify }

pub port Courses {
  insert(name: Str) -> Ref<Text>
  release(core: Int, take ref: Ref<Text>)
  flush(core: Int) -> List<Text>
  park(core: Int) -> List<Text>

  // A request uses the first two, and its Holds call the third.
  find(core: Int, course: Weak<Text>) -> Hold?
  name(hold: Hold) -> Text
  give_back(key: Notify)
}

// A request's reference. The Ref itself stays in the Registry, where a stop can't lose it. The
// cleanup runs when the Hold is dropped, or when a panic or a limit stops its request.
pub unique type Hold { key: Notify } cleanup Courses.give_back(key)

type Taken { core: Int, ref: Ref<Text> }

pub locked type Registry { cache: Refcache<Text>, taken: Map<Notify, Taken> }

pub fn Registry.new(cores: Size) -> Registry {
  Registry { cache: Refcache.new(cores), taken: Map() }
}

// Returns the courses that are left. It's a panic if a Hold hasn't been given back.
pub fn Registry.close(take self) -> List<Text> {
  Registry { cache, taken } = take self
  taken.drop_empty()
  cache.close()
}

pub Registry is Courses {
  fn insert(edit self, name: Str) -> Ref<Text> { @cache.insert(name) }

  fn release(edit self, core: Int, take ref: Ref<Text>) { @cache.release(core, ref) }

  fn flush(edit self, core: Int) -> List<Text> { @cache.flush(core) }

  fn park(edit self, core: Int) -> List<Text> { @cache.park(core) }

  // A limit can't stop this method, so no Ref is taken without its Hold.
  fn find(edit self, core: Int, course: Weak<Text>) -> Hold? {
    :found(ref) = @cache.lookup(core, course) else return none
    key = Notify.new()
    if @taken.put(key, Taken { core, ref }) is not none { panic("no two Notifys are the same") }
    Hold { key }
  }

  fn name(self, hold: Hold) -> Text { @cache.get(@taken[hold.key].ref) }

  // A cleanup that a stop interrupts runs again. No key is used twice, so it then finds nothing.
  fn give_back(edit self, key: Notify) {
    Taken { core, ref } = @taken.swap_remove(key) else return
    @cache.release(core, ref)
  }
}
