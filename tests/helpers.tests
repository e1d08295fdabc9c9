// The steps that many tests take, written with the package's public calls.

import refcache { Ref, Refcache, Weak }

// Inserts an object, and drops its only reference on core 0.
pub fn insert_unheld(edit cache: Refcache<Text>, name: Str) -> Weak<Text> {
  ref = cache.insert(name)
  weak = ref.weak()
  cache.release(0, ref)
  weak
}

// Inserts an object, and keeps its first reference for good.
pub fn insert_kept(edit cache: Refcache<Text>, name: Str) -> Weak<Text> {
  ref = cache.insert(name)
  weak = ref.weak()
  ref.forget()
  weak
}

// Looks up an object that has to be there.
pub fn find<T: Owned + Any>(edit cache: Refcache<T>, core: Int, weak: Weak<T>) -> Ref<T> {
  :found(ref) = cache.lookup(core, weak) else panic("it hasn't been freed")
  ref
}

// Takes a reference and drops it again, which leaves an entry that adds up to zero.
pub fn visit(edit cache: Refcache<Text>, core: Int, ref: Ref<Text>) {
  cache.release(core, cache.acquire(core, ref))
}

pub fn expect_freed_in_three_rounds(edit cache: Refcache<Text>, names: [Text]) {
  freed = cache.flush_all() + cache.flush_all() + cache.flush_all()
  expect freed.sorted() == names
}

// A counter whose objects are named by one letter each, and the first reference to each. Its
// methods take a string of those letters, and act on each in turn.
pub type Catalog {
  pub cache: Refcache<Text>,
  weaks: List<Weak<Text>>,
  firsts: Map<Char, Ref<Text>>,
}

pub fn Catalog.new(cores: Size, table_size: Size, names: Str) -> Catalog {
  var catalog = Catalog { cache: Refcache.new(cores, table_size), weaks: [], firsts: Map() }
  for name in names.chars {
    first = catalog.cache.insert("{name}")
    catalog.weaks.push(first.weak())
    if catalog.firsts.put(name, first) is not none { panic("each object has its own letter") }
  }

  catalog
}

// Takes references, and keeps them for good.
pub fn Catalog.acquire(edit self, core: Int, names: Str) {
  for name in names.chars { @cache.acquire(core, @firsts[name]).forget() }
}

pub fn Catalog.visit(edit self, core: Int, names: Str) {
  for name in names.chars { visit(edit @cache, core, @firsts[name]) }
}

// Drops the first references.
pub fn Catalog.release(edit self, core: Int, names: Str) {
  for name in names.chars {
    @cache.release(core, @firsts.swap_remove(name) else panic("it's released only once"))
  }
}

pub fn Catalog.totals(self) -> List<Int> {
  @weaks.map(weak => @cache.shared_total(weak) else panic("it hasn't been freed"))
}

pub fn Catalog.finish(take self) {
  for _, ref in take @firsts { ref.forget() }
}
