// Proves the rules in NOTES.md of the package's real calls, made in any order on any number of
// cores. Nothing runs this file, and the package's users can't import it.

import ./refcache { Ref, Refcache, Weak }

// Any program that uses a counter. Its objects are the numbers 0, 1, 2 and so on. Every Ref that it
// has been given and hasn't released is in `held`, where one that's forgotten stays for good.
pub type Program {
  cache: Refcache<Int>,
  held: List<Ref<Int>>,
  weaks: List<Weak<Int>>,      // One for each object.
  freed: List<Int>,            // All that the flushes have handed back.
  most_awake: ProofOnly<Int>,  // The most cores that have been awake at once.
}
  claim @cache.is_valid()
  claim every weak: Weak<Int> {
    @cache.references(weak) == @held.count(ref => ref.weak() == weak)
  }

  // Rule 1. An object that's held hasn't been freed.
  claim every ref in @held {
    @cache.object(ref.weak()) is some(number) and not @freed.has(number)
  }

  // Rule 3. A Weak names its own object until that's freed, and nothing afterward.
  claim every number, weak in @weaks {
    if @freed.has(number) { @cache.has_expired(weak) } else { @cache.object(weak) == number }
  }

  // Rule 4. Each object is either in the counter, or has been handed back once.
  claim every number: Int {
    @freed.count_of(number) + @cache.count_of(number) == Int(0 <= number < @weaks.size)
  }

  // Rule 4. While every core is parked, each object that's left is held.
  claim if @cache.is_idle() {
    every weak: Weak<Int> {
      if @cache.has(weak) {
        any ref in @held { ref.weak() == weak }
      }
    }
  }

  // Rule 8. Once every core has flushed its changes, each total is the number of references.
  claim if every core in 0..@cache.cores() { @cache.has_nothing_pending(core) } {
    every weak: Weak<Int> {
      if @cache.shared_total(weak) is some(total) {
        total == @held.count(ref => ref.weak() == weak)
      }
    }
  }

  // Rule 9. It keeps no more full-sized tables than the most cores that have been awake at once.
  claim @cache.full_sized_tables() <= @most_awake and @cache.awake_cores() <= @most_awake
  claim every method { @most_awake == max(old @most_awake, @cache.awake_cores()) }

  claim every method {
    @cache.keeps_objects(old @cache) and @cache.keeps_deadlines(old @cache)
  }

pub fn Program.new(cores: Size, table_size: Size) -> Program uses Random.bytes {
  claim result.most_awake == result.cache.awake_cores()

  cache = Refcache<Int>.new(cores, table_size)
  Program { cache, held: [], weaks: [], freed: [], most_awake: proof_only(cores) }
}

pub fn Program.insert(edit self) {
  ref = @cache.insert(@weaks.size)
  @weaks.push(ref.weak())
  @held.push(ref)
}

pub fn Program.acquire(edit self, core: Int, at: Int) {
  proof has_references(@cache, @held, at)
  @held.push(@cache.acquire(core, @held[at]))
  @most_awake = proof_only(max(@most_awake, @cache.awake_cores()))
}

pub fn Program.release(edit self, core: Int, at: Int) {
  proof has_references(@cache, @held, at)
  @cache.release(core, @held.remove(at))
  @most_awake = proof_only(max(@most_awake, @cache.awake_cores()))
}

// Returns the object that the lookup gave, if any.
pub fn Program.lookup(edit self, core: Int, number: Int) -> Int? {
  // Rule 3. It's the very one that was asked for, and it's only gone if it was freed.
  claim result == if @freed.has(number) { none } else { some(number) }

  :found(ref) = @cache.lookup(core, @weaks[number]) else return none
  found = @cache.get(ref)
  @held.push(ref)
  @most_awake = proof_only(max(@most_awake, @cache.awake_cores()))
  found
}

pub fn Program.flush(edit self, core: Int) {
  @freed.append(@cache.flush(core))
  proof has_held_objects(@cache, @held)
}

pub fn Program.flush_all(edit self) {
  @freed.append(@cache.flush_all())
  proof has_held_objects(@cache, @held)
}

pub fn Program.park(edit self, core: Int) {
  @freed.append(@cache.park(core))

  // An object that's still there is counted, so it can't have just been handed back.
  prove every number, weak in @weaks {
    if @cache.object(weak) == number { @cache.count_of(number) >= 1 and not @freed.has(number) }
  }

  proof has_held_objects(@cache, @held)
}

// An object whose references are counted is still in the counter, so it can't be among the freed.
proof fn has_held_objects(cache: Refcache<Int>, held: [Ref<Int>]) {
  require every weak: Weak<Int> {
    cache.references(weak) == held.count(ref => ref.weak() == weak)
  }

  claim every ref in held {
    cache.object(ref.weak()) is some(number) and cache.count_of(number) >= 1
  }
}

// A Ref that's held is one of its object's references.
proof fn has_references(cache: Refcache<Int>, held: [Ref<Int>], at: Int) {
  require every weak: Weak<Int> {
    cache.references(weak) == held.count(ref => ref.weak() == weak)
  }

  claim if 0 <= at < held.size { cache.references(held[at].weak()) >= 1 }
}

pub fn Program.add_core(edit self) { _ = @cache.add_core() }

// An edit through a Ref changes that object, and no other object, count or review.
pub fn overwrite(edit cache: Refcache<Int>, ref: Ref<Int>, value: Int) {
  claim if (old cache).is_valid() { cache.is_valid() }
  claim cache.is_between_flushes(old cache) and cache.keeps_deadlines(old cache)
  claim cache.cores() == old cache.cores() and cache.has_same_parked_cores(old cache)
  claim every weak: Weak<Int> {
    cache.references(weak) == (old cache).references(weak)
      and cache.object(weak)
        == if weak == ref.weak() { some(value) } else { (old cache).object(weak) }
  }

  cache.get(ref) = value
}

pub type Call =
  | insert
  | acquire(Int, Int)
  | release(Int, Int)
  | lookup(Int, Int)
  | flush(Int)
  | flush_all
  | park(Int)
  | add_core

pub fn Program.make(edit self, call: Call) {
  spec parks_last_core = call is :park(parking) and (old @cache).is_only_awake(parking)
  claim if parks_last_core {
    @cache.round() == old @cache.round() + 2
  } else {
    old @cache.round() <= @cache.round() <= old @cache.round() + 1
  }

  claim if call is :flush_all { @cache.round() == old @cache.round() + 1 }
  claim (old @weaks).is_prefix_of(@weaks)

  // Only a quiet object is freed, and one only becomes quiet as a round ends. The last core to park
  // ends two rounds, so that one call can do both.
  claim every weak in old @weaks {
    if (old @cache).has(weak) and not (old @cache).is_quiet(weak) and not parks_last_core {
      @cache.has(weak) and (@cache.round() > old @cache.round() or not @cache.is_quiet(weak))
    }
  }

  // Rule 7. On a core whose table is at least half zeros, no call that may have to make room
  // changes the number in any shared total.
  claim if call.noting_core() is some(core) and (old @cache).is_half_zeros(core) {
    every weak: Weak<Int> { @cache.shared_total(weak) == (old @cache).shared_total(weak) }
  }

  // Only a lookup gives a reference to an object that has none.
  claim every number, weak in old @weaks {
    if (old @cache).references(weak) == 0 and not call.looks_up(number) {
      @cache.references(weak) == 0
    }
  }

  match call {
    :insert => @insert()
    :acquire(core, at) => @acquire(core, at)
    :release(core, at) => @release(core, at)
    :lookup(core, number) => _ = @lookup(core, number)
    :flush(core) => @flush(core)
    :flush_all => @flush_all()
    :park(core) => @park(core)
    :add_core => @add_core()
  }
}

spec fn Call.looks_up(self, number: Int) -> Bool { self is :lookup(_, wanted) and wanted == number }

// The core in whose table a call may note a change.
spec fn Call.noting_core(self) -> Int? {
  match self {
    :acquire(core, _) | :release(core, _) | :lookup(core, _) => core
    else => none
  }
}

// Rule 2. From any moment at which an object's total isn't zero, or its zero has been disturbed, it
// lasts for the rest of that round and all of the next.
pub fn outlasts_a_full_round(edit program: Program, number: Size, calls: [Call]) {
  require number < program.weaks.size
  spec weak = (old program).weaks[number]
  spec start = old program.cache.round()
  spec is_disturbed = (old program).cache.shared_total(weak) is some(total)
    and (total != 0 or not (old program).cache.is_quiet(weak))
  claim if is_disturbed and program.freed.has(number) { program.cache.round() >= start + 2 }

  for call in calls {
    invariant program.weaks.get(number) == weak and program.cache.round() >= start
    invariant if is_disturbed and program.cache.round() < start + 2 {
      program.cache.has(weak)
        and (program.cache.round() > start or not program.cache.is_quiet(weak))
    }

    program.make(call)
  }
}

// Rule 4. An object that nobody holds or looks up is freed, once, by the time three rounds have
// ended.
pub fn is_freed_in_three_rounds(edit program: Program, number: Size, calls: [Call]) {
  require number < program.weaks.size
  spec weak = (old program).weaks[number]
  spec start = old program.cache.round()
  spec is_abandoned = (every ref in (old program).held { ref.weak() != weak })
    and every call in calls { not call.looks_up(number) }
  claim if is_abandoned and program.cache.round() >= start + 3 {
    program.freed.count_of(number) == 1
  }

  for call in calls {
    invariant program.weaks.get(number) == weak
    invariant if is_abandoned {
      program.cache.references(weak) == 0
        and (program.cache.has_expired(weak) or program.cache.deadline(weak) <= start + 2)
    }

    program.make(call)
  }
}

// Rule 5. Cores that start with empty tables, and take and drop references to no more objects than
// a table has room for, change nothing that they share, except that a parked one wakes.
pub fn writes_nothing_shared(
  edit cache: Refcache<Int>,
  edit held: List<Ref<Int>>,
  few: [Weak<Int>],
  calls: [Call],
) {
  spec is_few = few.size <= (old cache).table_size()
    and (every ref in old held { few.has(ref.weak()) })
    and every core in 0..old cache.cores() { (old cache).room(core) == (old cache).table_size() }
  claim if is_few {
    cache.has_only_changed_cores(old cache) and cache.has_same_round_apart_from_waking(old cache)
  }

  for call in calls {
    invariant if is_few {
      cache.has_only_changed_cores(old cache) and cache.has_same_round_apart_from_waking(old cache)
    }

    invariant if is_few {
      (every ref in held { few.has(ref.weak()) }) and every core in 0..cache.cores() {
        cache.room(core) >= few.count(weak => not cache.is_pending(core, weak))
      }
    }

    spec before = cache

    // Each of the few has an entry, or else has room kept for it, so this call won't make room.
    prove if is_few {
      every core in 0..cache.cores() {
        every weak in few { cache.has_room_for(core, weak) }
      }
    }

    match call {
      :acquire(core, at) => held.push(cache.acquire(core, held[at]))
      :release(core, at) => cache.release(core, held.remove(at))
      else => {}
    }

    // Any room that the call used went to one of the few, so there's still enough for the rest.
    prove every core in 0..cache.cores() {
      if is_few {
        cache.room(core) >= few.count(weak => not cache.is_pending(core, weak))
      }
    } by {
      leaves_fewer_to_note(before, cache, core, few)
    }
  }
}

// A core that gains an entry for one of a few objects has one fewer of them to find room for.
proof fn leaves_fewer_to_note(
  before: Refcache<Int>,
  after: Refcache<Int>,
  core: Int,
  few: [Weak<Int>],
) {
  spec gains_one = any weak in few {
    after.is_pending(core, weak) and not before.is_pending(core, weak)
  }

  claim if every weak in few {
    after.is_pending(core, weak) or not before.is_pending(core, weak)
  } {
    few.count(weak => not after.is_pending(core, weak)) + Int(gains_one)
      <= few.count(weak => not before.is_pending(core, weak))
  }
}
