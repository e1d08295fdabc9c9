// Proves the rules in NOTES.md of the package's real calls, made in any order on any number of
// cores. Nothing runs this file, and the package's users can't import it.

import ./refcache { Ref, Refcache, Weak }

// Any program that uses a counter. Its objects are the numbers 0, 1, 2 and so on. Every Ref that it
// has been given and hasn't released is in `held`, where one that's forgotten stays for good.
pub type Program {
  cache: Refcache<Int>,
  held: List<Ref<Int>>,
  weaks: List<Weak<Int>>,  // One for each object.
  freed: List<Int>,        // All that the flushes have handed back.
}
  claim @cache.is_valid()
  claim every weak: Weak<Int> {
    @cache.references(weak) == @held.count(ref => ref.weak() == weak)
  }

  // Rule 1. An object that's held hasn't been freed.
  claim every ref in @held {
    @cache.object(ref.weak()) is some(number) and not @freed.has(number)
  }

  // Rule 3. A Weak names its own object until that's freed, and nothing afterward.
  claim every number, weak in @weaks {
    if @freed.has(number) { @cache.has_expired(weak) } else { @cache.object(weak) == number }
  }

  // Half of rule 4. Each object is either in the counter, or has been handed back once.
  claim every number: Int {
    @freed.count_of(number) + @cache.count_of(number) == Int(0 <= number < @weaks.size)
  }

  claim every method {
    @cache.keeps_objects(old @cache) and @cache.keeps_deadlines(old @cache)
  }

pub fn Program.new(cores: Size, table_size: Size) -> Program uses Random.bytes {
  Program { cache: Refcache.new(cores, table_size), held: [], weaks: [], freed: [] }
}

pub fn Program.insert(edit self) {
  ref = @cache.insert(@weaks.size)
  @weaks.push(ref.weak())
  @held.push(ref)
}

pub fn Program.acquire(edit self, core: Int, at: Int) {
  @held.push(@cache.acquire(core, @held[at]))
}

pub fn Program.release(edit self, core: Int, at: Int) { @cache.release(core, @held.remove(at)) }

// Returns the object that the lookup gave, if any.
pub fn Program.lookup(edit self, core: Int, number: Int) -> Int? {
  // Rule 3. It's the very one that was asked for, and it's only gone if it was freed.
  claim result == if @freed.has(number) { none } else { some(number) }

  :found(ref) = @cache.lookup(core, @weaks[number]) else return none
  found = @cache.get(ref)
  @held.push(ref)
  found
}

pub fn Program.flush(edit self, core: Int) { @freed.append(@cache.flush(core)) }

pub fn Program.flush_all(edit self) { @freed.append(@cache.flush_all()) }

// An edit through a Ref changes that object, and no other object or count.
pub fn overwrite(edit cache: Refcache<Int>, ref: Ref<Int>, value: Int) {
  claim if (old cache).is_valid() { cache.is_valid() }
  claim every weak: Weak<Int> {
    cache.references(weak) == (old cache).references(weak)
      and cache.object(weak)
        == if weak == ref.weak() { some(value) } else { (old cache).object(weak) }
  }

  cache.get(ref) = value
}
