// The terms that the public calls' claims are written in. None of this is compiled.

part of refcache

// The object that a Weak names, or none if it's gone.
pub spec fn Refcache.object(self, weak: Weak<T>) -> T? {
  if @has(weak) { @slots[weak.index].value } else { none }
}

// Whether an object has been freed, so that no later one can have its Weak.
pub spec fn Refcache.has_expired(self, weak: Weak<T>) -> Bool {
  weak.index < @slots.size and weak.generation < @slots[weak.index].generation
}

// How many of the objects that haven't been freed have this value.
pub spec fn Refcache.count_of(self, value: T) -> Int {
  @slots.count(slot => identical(slot.value, some(value)))
}

// An object's true count: its shared total, and all that's pending on the cores.
pub spec fn Refcache.references(self, weak: Weak<T>) -> Int {
  if @has(weak) { @true_count(weak.index) } else { 0 }
}

spec fn Refcache.true_count(self, index: Int) -> Int {
  require 0 <= index < @slots.size

  @slots[index].total.count + pending_sum(@tables, index)
}

spec fn pending_sum(tables: [Pending], index: Int) -> Int {
  tables.sum(table => table.change_to(index))
}

// Whether a core's table has an entry for an object, even one whose changes cancel out.
pub spec fn Refcache.is_pending(self, core: Int, weak: Weak<T>) -> Bool {
  0 <= core < @tables.size and @has(weak) and @tables[core].has(weak.index)
}

// Whether a core has flushed in this round, as it does when it parks.
pub spec fn Refcache.has_flushed(self, core: Int) -> Bool {
  @rounds.cores.get(core)?.last_flushed_in == @rounds.current
}

// Whether a core is awake, and hasn't flushed in this round.
pub spec fn Refcache.waits_for(self, core: Int) -> Bool {
  0 <= core < @cores() and not @is_parked(core) and not @has_flushed(core)
}

// Whether the round waits for this core and no other.
pub spec fn Refcache.waits_only_for(self, core: Int) -> Bool {
  @waits_for(core) and every other in 0..@cores() { other == core or not @waits_for(other) }
}

// Whether this core is awake, and every other is parked.
pub spec fn Refcache.is_only_awake(self, core: Int) -> Bool {
  0 <= core < @cores() and every other in 0..@cores() { @is_parked(other) == (other != core) }
}

// Whether every core is parked.
pub spec fn Refcache.is_idle(self) -> Bool {
  every core in 0..@cores() { @is_parked(core) }
}

// Whether some core is awake, or else every object that's left has a reference.
pub spec fn Refcache.keeps_only_held_if_idle(self) -> Bool {
  not @is_idle() or every weak: Weak<T> { @references(weak) >= 1 or not @has(weak) }
}

// Whether an object's shared total has been zero, undisturbed, since this round began.
pub spec fn Refcache.is_quiet(self, weak: Weak<T>) -> Bool {
  @has(weak)
    and @slots[weak.index].total.count == 0
    and @slots[weak.index].total.disturbed_in < @rounds.current
}

// The round by whose end an object that nobody holds will have been freed, unless it's looked up.
pub spec fn Refcache.deadline(self, weak: Weak<T>) -> Int {
  if any core in 0..@cores() { @is_pending(core, weak) and @has_flushed(core) } {
    @round() + 2
  } else if not @is_quiet(weak) or any core in 0..@cores() { @is_pending(core, weak) } {
    @round() + 1
  } else {
    @round()
  }
}

// How many entries fit in a full-sized table.
pub spec fn Refcache.table_size(self) -> Int { @table_capacity }

// How many tables it keeps, in use or spare. Parked cores' placeholders don't count.
pub spec fn Refcache.full_sized_tables(self) -> Int {
  @tables.count(table => table.capacity > 0) + @spare_tables.size
}

pub spec fn Refcache.awake_cores(self) -> Int { @rounds.cores.count(core => not core.is_parked) }

// How many more objects a core can touch before it has to make room. A parked core has room for a
// whole table's worth, since it wakes with an empty one.
pub spec fn Refcache.room(self, core: Int) -> Int {
  if @tables.get(core) is some(table) { @table_size() - table.size() } else { 0 }
}

pub spec fn Refcache.has_room_for(self, core: Int, weak: Weak<T>) -> Bool {
  @is_pending(core, weak) or @room(core) > 0
}

// Whether at least half of the entries in a core's table add up to zero.
pub spec fn Refcache.is_half_zeros(self, core: Int) -> Bool {
  @tables.get(core) is some(table) and 2 * table.zeros() >= table.size()
}

// Whether a core's table is empty.
pub spec fn Refcache.has_nothing_pending(self, core: Int) -> Bool {
  @room(core) == @table_size() and every weak: Weak<T> { not @is_pending(core, weak) }
}

// These compare a Refcache with what it was before a call.

// Whether each object of `before` is either unchanged or freed, and those that were freed still
// are.
pub spec fn Refcache.keeps_objects(self, before: Refcache<T>) -> Bool {
  every weak: Weak<T> {
    if before.has(weak) or before.has_expired(weak) {
      @has_expired(weak) or (before.has(weak) and identical(@object(weak), before.object(weak)))
    }
  }
}

// Whether the objects that have left since `before` are just those in `freed`, once each.
pub spec fn Refcache.has_handed_back(self, freed: [T], before: Refcache<T>) -> Bool {
  every value: T {
    freed.count_of(value) + @count_of(value) == before.count_of(value)
  }
}

// Whether each object of `before` is still here, or is in `freed`.
pub spec fn Refcache.accounts_for(self, freed: [T], before: Refcache<T>) -> Bool {
  every weak: Weak<T> {
    if before.object(weak) is some(value) { @has(weak) or freed.count_of(value) >= 1 }
  }
}

pub spec fn Refcache.has_same_references(self, before: Refcache<T>) -> Bool {
  every weak: Weak<T> { @references(weak) == before.references(weak) }
}

// Whether every shared total has the number that it had, though a zero may have been disturbed.
spec fn Refcache.has_same_shared_totals(self, before: Refcache<T>) -> Bool {
  @slots.size == before.slots.size
    and every index, slot in @slots { slot.total.count == before.slots[index].total.count }
}

// Whether, since `before`, no core has flushed and no object has been freed or become quiet.
pub spec fn Refcache.is_between_flushes(self, before: Refcache<T>) -> Bool {
  @has_same_flushes(before) and every weak: Weak<T> {
    (@has(weak) or not before.has(weak)) and @is_no_quieter(weak, before)
  }
}

// Whether it's still the same round, and the same cores have flushed in it.
pub spec fn Refcache.has_same_flushes(self, before: Refcache<T>) -> Bool {
  @round() == before.round()
    and every core in 0..@cores() { @has_flushed(core) == before.has_flushed(core) }
}

// Whether none of the cores of `before` has parked or woken.
pub spec fn Refcache.has_same_parked_cores(self, before: Refcache<T>) -> Bool {
  @cores() >= before.cores()
    and every core in 0..before.cores() { @is_parked(core) == before.is_parked(core) }
}

// Whether the round and the spare tables are as they were, except that some cores may have woken.
pub spec fn Refcache.has_same_round_apart_from_waking(self, before: Refcache<T>) -> Bool {
  @cores() == before.cores()
    and @has_same_flushes(before)
    and (every core in 0..@cores() { before.is_parked(core) or not @is_parked(core) })
    and if @has_same_parked_cores(before) {
      identical(@rounds, before.rounds) and identical(@spare_tables, before.spare_tables)
    }
}

// Whether this core is awake, as it may already have been, and no other has parked or woken.
pub spec fn Refcache.has_woken_only(self, core: Int, before: Refcache<T>) -> Bool {
  0 <= core < @cores()
    and @has_same_round_apart_from_waking(before)
    and every other in 0..@cores() {
      @is_parked(other) == (other != core and before.is_parked(other))
    }
}

// Whether this core's flush has been counted in the round of `before`, which may have ended it.
pub spec fn Refcache.has_counted_flush(self, core: Int, before: Refcache<T>) -> Bool {
  every other in 0..@cores() {
    @has_flushed(other)
      == (not before.waits_only_for(core) and (other == core or before.has_flushed(other)))
  }
}

// Whether the reviews are as one flush of this core leaves them. A flush that ends a round frees
// just the objects that were quiet all through it, and starts the wait of other zeros.
pub spec fn Refcache.has_reviewed_once(self, core: Int, before: Refcache<T>) -> Bool {
  ends_round = before.waits_only_for(core)
  every weak: Weak<T> {
    is_still_quiet = before.is_quiet(weak) and not before.is_pending(core, weak)
    @has(weak) == (before.has(weak) and not (ends_round and is_still_quiet))
      and @is_quiet(weak) == if ends_round { @shared_total(weak) == 0 } else { is_still_quiet }
  }
}

// Whether an object that's quiet already was, and has had none of its entries moved out of a table.
spec fn Refcache.is_no_quieter(self, weak: Weak<T>, before: Refcache<T>) -> Bool {
  if @is_quiet(weak) {
    before.is_quiet(weak)
      and every core in 0..@cores() { @is_pending(core, weak) or not before.is_pending(core, weak) }
  }
}

// Whether each object that has been freed since `before` was quiet, and in no core's table.
pub spec fn Refcache.has_only_freed_quiet(self, before: Refcache<T>) -> Bool {
  every weak: Weak<T> {
    if before.has(weak) and not @has(weak) {
      before.is_quiet(weak)
        and every core in 0..before.cores() { not before.is_pending(core, weak) }
    }
  }
}

// Whether no object that nobody holds has had its deadline put off since `before`.
pub spec fn Refcache.keeps_deadlines(self, before: Refcache<T>) -> Bool {
  every weak: Weak<T> {
    if @has(weak) and @references(weak) == 0 and before.has(weak) and before.references(weak) == 0 {
      @deadline(weak) <= before.deadline(weak)
    }
  }
}

// Whether nothing has changed but the cores' tables and their part in the rounds. So the objects,
// their totals, the review queue and the count of shared writes are all as they were.
pub spec fn Refcache.has_only_changed_cores(self, before: Refcache<T>) -> Bool {
  identical(@slots, before.slots)
    and @vacant == before.vacant
    and @review_queue == before.review_queue
    and @shared_writes == before.shared_writes
}

// Whether every core's table but this one's is as it was.
pub spec fn Refcache.leaves_other_tables(self, core: Int, before: Refcache<T>) -> Bool {
  @tables.size == before.tables.size
    and every other, table in @tables { other == core or identical(table, before.tables[other]) }
}

// The rest say what calls have in common, so that each call's own claims show how it differs.

// What `acquire` and `release` both do. The change is noted, with no write unless the core has to
// make room, and the object has that many more references if the Ref was really held.
pub spec fn Refcache.has_counted_change(
  self,
  core: Int,
  weak: Weak<T>,
  change: Int,
  before: Refcache<T>,
) -> Bool {
  @has_noted(core, weak, before)
    and (if before.has_room_for(core, weak) { @has_only_changed_cores(before) })
    and if before.is_valid() and before.references(weak) >= 1 {
      @has_added_references(weak, change, before)
    }
}

// Whether it's still valid, and one object's references, but no other's, have changed by this much.
pub spec fn Refcache.has_added_references(
  self,
  weak: Weak<T>,
  change: Int,
  before: Refcache<T>,
) -> Bool {
  @is_valid() and every other: Weak<T> {
    @references(other) == before.references(other) + if other == weak { change } else { 0 }
  }
}

// What taking or dropping a reference does to the cores. This one is awake, and has an entry for
// the object, for which it made room only if it had none.
pub spec fn Refcache.has_noted(self, core: Int, weak: Weak<T>, before: Refcache<T>) -> Bool {
  @is_pending(core, weak)
    and @has_same_objects(before)
    and @leaves_other_tables(core, before)
    and @has_woken_only(core, before)
    and if before.has_room_for(core, weak) {
      @has_changed_one_entry(core, weak.index, before)
    } else {
      @has_made_room(core, weak.index, before)
    }
}

// Whether all that has changed in a core's table is its entry for one slot.
spec fn Refcache.has_changed_one_entry(self, core: Int, index: Size, before: Refcache<T>) -> Bool {
  0 <= core < @tables.size == before.tables.size
    and @tables[core].is_same_apart_from(index, before.tables[core])
    and @room(core) == before.room(core) - Int(not before.tables[core].has(index))
}

// Whether a core has made room for an entry for one slot. A table that was half zeros keeps just
// its other entries, and no total's number changes. Any other keeps nothing.
spec fn Refcache.has_made_room(self, core: Int, index: Size, before: Refcache<T>) -> Bool {
  0 <= core < @tables.size == before.tables.size
    and if before.is_half_zeros(core) {
      @has_same_shared_totals(before) and every other: Size {
        @tables[core].has(other) == (other == index or before.tables[core].change_to(other) != 0)
      }
    } else {
      every other: Size { @tables[core].has(other) == (other == index) }
    }
}

// What `flush` and `park` both do. The core is left with nothing pending, no reference is gained or
// lost, and `freed` has just the objects that have left. On a parked core, nothing changes.
pub spec fn Refcache.has_made_flush(self, core: Int, freed: [T], before: Refcache<T>) -> Bool {
  0 <= core < before.cores()
    and @has_nothing_pending(core)
    and @leaves_other_tables(core, before)
    and (if before.is_valid() { @is_valid() and @has_same_references(before) })
    and @has_handed_back(freed, before)
    and @accounts_for(freed, before)
    and if before.is_parked(core) {
      identical(self, before) and freed.is_empty()
    } else {
      @has_counted_flush(core, before)
    }
}
