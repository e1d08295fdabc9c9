// The terms that the claims in refcache.stet are written in. None of this is compiled.

part of refcache

// The object that a Weak names, or none if it's gone.
pub spec fn Refcache.object(self, weak: Weak<T>) -> T? {
  if @has(weak) { @slots[weak.index].value } else { none }
}

// Whether an object has been freed, so that no later one can have its Weak.
pub spec fn Refcache.has_expired(self, weak: Weak<T>) -> Bool {
  weak.index < @slots.size and weak.generation < @slots[weak.index].generation
}

// How many of the objects that haven't been freed have this value.
pub spec fn Refcache.count_of(self, value: T) -> Int {
  @slots.count(slot => identical(slot.value, some(value)))
}

// Whether each object of `before` is either unchanged or freed, and those that were freed still
// are.
pub spec fn Refcache.keeps_objects(self, before: Refcache<T>) -> Bool {
  every weak: Weak<T> {
    if before.has(weak) or before.has_expired(weak) {
      @has_expired(weak) or (before.has(weak) and identical(@object(weak), before.object(weak)))
    }
  }
}

// Whether the objects that have left since `before` are just those in `freed`, once each.
pub spec fn Refcache.has_handed_back(self, freed: [T], before: Refcache<T>) -> Bool {
  every value: T {
    freed.count_of(value) + @count_of(value) == before.count_of(value)
  }
}

// Whether each object of `before` is still here, or is in `freed`.
pub spec fn Refcache.accounts_for(self, freed: [T], before: Refcache<T>) -> Bool {
  every weak: Weak<T> {
    if before.object(weak) is some(value) { @has(weak) or freed.count_of(value) >= 1 }
  }
}

// An object's true count: its shared total, and all that's pending on the cores.
pub spec fn Refcache.references(self, weak: Weak<T>) -> Int {
  if @has(weak) { @true_count(weak.index) } else { 0 }
}

pub spec fn Refcache.has_same_references(self, before: Refcache<T>) -> Bool {
  every weak: Weak<T> { @references(weak) == before.references(weak) }
}

// Whether a core's table has an entry for an object, even one whose changes cancel out.
pub spec fn Refcache.is_pending(self, core: Int, weak: Weak<T>) -> Bool {
  0 <= core < @tables.size and @has(weak) and @tables[core].has(weak.index)
}

// Whether a core has flushed in this round.
pub spec fn Refcache.has_flushed(self, core: Int) -> Bool {
  @rounds.last_flushed_in.get(core) == @rounds.current
}

// Whether an object's shared total has been zero, undisturbed, since this round began.
pub spec fn Refcache.is_quiet(self, weak: Weak<T>) -> Bool {
  @has(weak)
    and @slots[weak.index].total.count == 0
    and @slots[weak.index].total.disturbed_in < @rounds.current
}

// Whether, since `before`, no core has flushed and no object has been freed or become quiet. One
// that's still quiet has had none of its entries moved out of a table.
pub spec fn Refcache.is_between_flushes(self, before: Refcache<T>) -> Bool {
  identical(@rounds, before.rounds) and every weak: Weak<T> {
    (@has(weak) or not before.has(weak))
      and if @is_quiet(weak) {
        before.is_quiet(weak) and every core in 0..@cores() {
          @is_pending(core, weak) or not before.is_pending(core, weak)
        }
      }
  }
}

pub spec fn Refcache.has_only_freed_quiet(self, before: Refcache<T>) -> Bool {
  every weak: Weak<T> {
    if before.has(weak) { @has(weak) or before.is_quiet(weak) }
  }
}

// The round by whose end an object that nobody holds will have been freed, unless it's looked up.
pub spec fn Refcache.deadline(self, weak: Weak<T>) -> Int {
  if any core in 0..@cores() { @is_pending(core, weak) and @has_flushed(core) } {
    @round() + 2
  } else if not @is_quiet(weak) or any core in 0..@cores() { @is_pending(core, weak) } {
    @round() + 1
  } else {
    @round()
  }
}

// Whether no object that nobody holds has had its deadline put off since `before`.
pub spec fn Refcache.keeps_deadlines(self, before: Refcache<T>) -> Bool {
  every weak: Weak<T> {
    if @has(weak) and @references(weak) == 0 and before.has(weak) and before.references(weak) == 0 {
      @deadline(weak) <= before.deadline(weak)
    }
  }
}

// How many objects each core's table has room for when it's empty.
pub spec fn Refcache.table_size(self) -> Int { @tables.first()?.capacity else 0 }

// How many more objects a core's table has room for.
pub spec fn Refcache.room(self, core: Int) -> Int {
  if @tables.get(core) is some(table) { table.capacity - table.size() } else { 0 }
}

pub spec fn Refcache.has_room_for(self, core: Int, weak: Weak<T>) -> Bool {
  @is_pending(core, weak) or @room(core) > 0
}

// Whether everything but the cores' private tables is as it was.
pub spec fn Refcache.has_same_shared_state(self, before: Refcache<T>) -> Bool {
  identical(@slots, before.slots)
    and identical(@rounds, before.rounds)
    and @vacant == before.vacant
    and @review_queue == before.review_queue
    and @shared_writes == before.shared_writes
}

// Whether all that has changed in the tables since `before` is one core's entry for one slot.
spec fn Refcache.has_only_noted(self, core: Int, index: Size, before: Refcache<T>) -> Bool {
  0 <= core < @tables.size == before.tables.size
    and (every other, table in @tables { other == core or identical(table, before.tables[other]) })
    and @tables[core].is_same_apart_from(index, before.tables[core])
    and @tables[core].has(index)
    and @room(core) == before.room(core) - Int(not before.tables[core].has(index))
}

spec fn Refcache.true_count(self, index: Int) -> Int {
  require 0 <= index < @slots.size

  @slots[index].total.count + pending_sum(@tables, index)
}

spec fn pending_sum(tables: [Pending], index: Int) -> Int {
  tables.sum(table => table.change_to(index))
}

// True of a new Refcache, and kept true by every call whose Ref is really held. It can't be a claim
// on the type, since only the compiler knows that no Ref is made up or released twice.
pub spec fn Refcache.is_valid(self) -> Bool {
  lists_vacant_slots(@vacant, @slots)
    and lists_candidates(@review_queue, @slots)
    and @counts_are_sound()
}

spec fn lists_vacant_slots<T: Owned + Any>(vacant: [Size], slots: [Slot<T>]) -> Bool {
  vacant.size == slots.count(slot => slot.value is none) and every index: Size {
    vacant.count_of(index) == Int(index < slots.size and slots[index].value is none)
  }
}

spec fn lists_candidates<T: Owned + Any>(queue: [Size], slots: [Slot<T>]) -> Bool {
  every index: Size { queue.count_of(index) == Int(is_candidate(slots, index)) }
}

spec fn is_candidate<T: Owned + Any>(slots: [Slot<T>], index: Size) -> Bool {
  is_occupied(slots, index) and slots[index].total.is_queued
}

spec fn is_occupied<T: Owned + Any>(slots: [Slot<T>], index: Size) -> Bool {
  index < slots.size and slots[index].value is not none
}

spec fn Refcache.counts_are_sound(self) -> Bool {
  every index: Size {
    if is_occupied(@slots, index) {
      @true_count(index) >= 0
        and @slots[index].total.disturbed_in <= @rounds.current
        and zero_is_watched(@slots[index].total, index, @tables, @rounds)
    } else {
      is_untouched(@tables, index)
    }
  }
}

spec fn is_untouched(tables: [Pending], index: Int) -> Bool {
  every table in tables { not table.has(index) }
}

// While a zero may be misleading, some core that would disturb it hasn't flushed in any later
// round. So the next round can't end without exposing it.
spec fn zero_is_watched(total: Total, index: Int, tables: [Pending], rounds: Rounds) -> Bool {
  require tables.size == rounds.last_flushed_in.size

  total.count != 0 or is_untouched(tables, index) or any core, table in tables {
    table.has(index) and rounds.last_flushed_in[core] <= total.disturbed_in
  }
}

proof fn untouched_has_nothing_pending(tables: [Pending], index: Int) {
  about pending_sum(tables, index)
  claim if is_untouched(tables, index) { pending_sum(tables, index) == 0 }
}

spec fn Refcache.has_same_objects(self, before: Refcache<T>) -> Bool {
  @slots.size == before.slots.size and every index, slot in @slots {
    slot.generation == before.slots[index].generation
      and identical(slot.value, before.slots[index].value)
  }
}

spec fn lists_emptied<T: Owned + Any>(freed: [T], before: [Slot<T>], slots: [Slot<T>]) -> Bool {
  slots.size == before.size and every index, slot in before {
    (slots[index].generation == slot.generation and identical(slots[index].value, slot.value))
      or (slots[index].value is none and slot.value is some(value) and freed.count_of(value) >= 1)
  }
}

// A change needs a reference, or else a zero that has just been disturbed.
spec fn Refcache.may_record(self, index: Size, change: Int) -> Bool {
  is_occupied(@slots, index)
    and @true_count(index) + change >= 0
    and (@true_count(index) >= 1
      or @slots[index].total.count != 0
      or @slots[index].total.disturbed_in == @rounds.current)
}

// Whether all that has happened since `before` is that some of a core's entries were added to their
// totals.
spec fn Refcache.has_published(self, core: Int, before: Refcache<T>) -> Bool {
  0 <= core < @tables.size == before.tables.size
    and @slots.size == before.slots.size
    and identical(@rounds, before.rounds)
    and @vacant == before.vacant
    and @tables[core].capacity == before.tables[core].capacity
    and (every other, table in @tables { other == core or identical(table, before.tables[other]) })
    and (every index: Size {
      if @tables[core].has(index) { before.tables[core].has(index) }
    })
    and (every index, slot in @slots {
      slot.generation == before.slots[index].generation
        and identical(slot.value, before.slots[index].value)
        and @true_count(index) == before.true_count(index)
        and if before.tables[core].has(index) and not @tables[core].has(index) {
          slot.total.disturbed_in == @rounds.current
            or (slot.total.count != 0
              and slot.total.disturbed_in == before.slots[index].total.disturbed_in)
        } else {
          identical(slot.total, before.slots[index].total)
        }
    })
    and if before.is_valid() { lists_candidates(@review_queue, @slots) }
}

// Whether this is what the review makes of a slot.
spec fn Slot.is_reviewed(self, before: Slot<T>, ended_round: Int) -> Bool {
  is_freed =
    before.value is not none and before.total.count == 0 and before.total.disturbed_in < ended_round
  @total.count == before.total.count
    and @total.disturbed_in == before.total.disturbed_in
    and @generation == before.generation + Int(is_freed)
    and (is_freed or identical(@value, before.value))
}
