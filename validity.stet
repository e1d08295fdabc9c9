// What holds of a Refcache between calls, and what its private helpers do on the way. These are the
// reasons that the public calls' claims are true. None of this is compiled.

part of refcache

// True of a new Refcache, and kept true by every call whose Ref is really held. It can't be a claim
// on the type, since only the compiler knows that no Ref is made up or released twice.
pub spec fn Refcache.is_valid(self) -> Bool {
  lists_vacant_slots(@vacant, @slots)
    and lists_candidates(@review_queue, @slots)
    and @counts_are_sound()
}

spec fn lists_vacant_slots<T: Owned + Any>(vacant: [Size], slots: [Slot<T>]) -> Bool {
  vacant.size == slots.count(slot => slot.value is none) and every index: Size {
    vacant.count_of(index) == Int(index < slots.size and slots[index].value is none)
  }
}

spec fn lists_candidates<T: Owned + Any>(queue: [Size], slots: [Slot<T>]) -> Bool {
  every index: Size { queue.count_of(index) == Int(is_candidate(slots, index)) }
}

spec fn is_candidate<T: Owned + Any>(slots: [Slot<T>], index: Size) -> Bool {
  is_occupied(slots, index) and slots[index].total.is_queued
}

spec fn is_occupied<T: Owned + Any>(slots: [Slot<T>], index: Size) -> Bool {
  index < slots.size and slots[index].value is not none
}

// No core has an entry for a vacant slot, where it would spoil the count of the slot's next object.
spec fn Refcache.counts_are_sound(self) -> Bool {
  every index: Size {
    if is_occupied(@slots, index) {
      @true_count(index) >= 0
        and @slots[index].total.disturbed_in <= @rounds.current
        and zero_is_watched(@slots[index].total, index, @tables, @rounds)
    } else {
      is_untouched(@tables, index)
    }
  }
}

spec fn is_untouched(tables: [Pending], index: Int) -> Bool {
  every table in tables { not table.has(index) }
}

// While a zero may be misleading, some core that would disturb it hasn't flushed in any later
// round. So the next round can't end without exposing it.
spec fn zero_is_watched(total: Total, index: Int, tables: [Pending], rounds: Rounds) -> Bool {
  require tables.size == rounds.cores.size

  total.count != 0 or is_untouched(tables, index) or any core, table in tables {
    table.has(index) and rounds.cores[core].last_flushed_in <= total.disturbed_in
  }
}

proof fn untouched_has_nothing_pending(tables: [Pending], index: Int) {
  about pending_sum(tables, index)
  claim if is_untouched(tables, index) { pending_sum(tables, index) == 0 }
}

spec fn Refcache.has_same_objects(self, before: Refcache<T>) -> Bool {
  @slots.size == before.slots.size and every index, slot in @slots {
    slot.generation == before.slots[index].generation
      and identical(slot.value, before.slots[index].value)
  }
}

// A change needs a reference, or else a zero that has just been disturbed.
spec fn Refcache.may_record(self, index: Size, change: Int) -> Bool {
  is_occupied(@slots, index)
    and @true_count(index) + change >= 0
    and (@true_count(index) >= 1
      or @slots[index].total.count != 0
      or @slots[index].total.disturbed_in == @rounds.current)
}

// Whether all that has happened since `before` is that some of a core's entries have left its
// table. Each was either added to its total, or dropped because it added up to zero.
spec fn Refcache.has_cleared_entries(self, core: Int, before: Refcache<T>) -> Bool {
  0 <= core < @tables.size == before.tables.size
    and @has_same_objects(before)
    and identical(@rounds, before.rounds)
    and @vacant == before.vacant
    and @tables[core].capacity == before.tables[core].capacity
    and @leaves_other_tables(core, before)
    and (every index: Size {
      if @tables[core].has(index) { before.tables[core].has(index) }
    })
    and (every index in 0..@slots.size { @true_count(index) == before.true_count(index) })
    and @has_disturbed_cleared_zeros(core, before)
    and if before.is_valid() { lists_candidates(@review_queue, @slots) }
}

// Whether each entry that has left a core's table has disturbed its total if that's now zero, and
// every other total is as it was.
spec fn Refcache.has_disturbed_cleared_zeros(self, core: Int, before: Refcache<T>) -> Bool {
  0 <= core < @tables.size == before.tables.size
    and @slots.size == before.slots.size
    and every index, slot in @slots {
      if before.tables[core].has(index) and not @tables[core].has(index) {
        slot.total.disturbed_in == @rounds.current
          or (slot.total.count != 0
            and slot.total.disturbed_in == before.slots[index].total.disturbed_in)
      } else {
        identical(slot.total, before.slots[index].total)
      }
    }
}

// Whether this is what the review makes of a slot.
spec fn Slot.is_reviewed(self, before: Slot<T>, ended_round: Int) -> Bool {
  is_freed =
    before.value is not none and before.total.count == 0 and before.total.disturbed_in < ended_round
  @total.count == before.total.count
    and @total.disturbed_in == before.total.disturbed_in
    and @generation == before.generation + Int(is_freed)
    and (is_freed or identical(@value, before.value))
}

// Whether each slot is unchanged, or is now vacant and had its object put in `freed`.
spec fn lists_emptied<T: Owned + Any>(freed: [T], before: [Slot<T>], slots: [Slot<T>]) -> Bool {
  slots.size == before.size and every index, slot in before {
    (slots[index].generation == slot.generation and identical(slots[index].value, slot.value))
      or (slots[index].value is none and slot.value is some(value) and freed.count_of(value) >= 1)
  }
}
