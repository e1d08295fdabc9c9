// Counts references to objects that many simulated cores share, with few writes to shared counters.
//
// Each core keeps its changes in a private table until it flushes. An object whose shared total
// comes to zero waits in a review queue, and is freed only after a full round of flushes in which
// nothing disturbed that zero. The scheme is Refcache, from "RadixVM: Scalable address spaces for
// multithreaded applications" (Clements, Kaashoek and Zeldovich, 2013).
//
// A core that goes idle can park. It then has nothing pending, so no round has to wait for it. It
// leaves its table for another core, and keeps a placeholder. It wakes as it notes its next change.

pub module

part state, validity

import clock { random_id }
import ./pending { Pending }
import ./rounds { Rounds }
import ./total { Total }

// A counted reference, which keeps its object alive. It can't be copied or dropped, so it's
// released exactly once, on any core. It's a panic to use it with another Refcache.
pub unique type Ref<T: Any> { index: Size, generation: Int } must finish
  claim @generation % 2 == 1

// Names an object without keeping it alive. In any other Refcache, that object is gone.
pub type Weak<T: Any> { index: Size, generation: Int }
  claim @generation % 2 == 1

pub Weak is Equal

pub type Lookup<T: Any> = found(Ref<T>) | gone

// The generation goes up at each insert and each free. So it's odd in every Ref and Weak, and even
// in a vacant slot, which none of them can match.
type Slot<T: Owned + Any> { generation: Int, total: Total, value: T? }
  claim @generation >= 0 and (@generation % 2 == 1) == (@value is not none)

// Cores are numbered from 0. It's a caller's mistake, and a panic, to name one that isn't there.
// It can't be copied, since the copy would accept this one's Refs without having counted them.
pub unique type Refcache<T: Owned + Any> {
  tables: List<Pending>,        // One for each core. A parked core has a placeholder.
  spare_tables: List<Pending>,  // Those that cores gave up as they parked.
  table_capacity: Size,
  rounds: Rounds,
  slots: List<Slot<T>>,
  vacant: List<Size>,
  review_queue: List<Size>,

  // A new slot's generation. It's random, so that another Refcache's Refs and Weaks match nothing
  // here. An id in each of them would do that too, but makes them larger and calls slower.
  first_generation: Int,

  // How many times a core has written to an object's shared total, to change or to disturb it.
  pub readonly shared_writes: Size,
}
  claim @tables.size == @rounds.cores.size
  claim @table_capacity >= 1
  claim every table in @spare_tables { table.capacity == @table_capacity and table.is_empty() }
  claim @first_generation >= 0 and @first_generation % 2 == 0

  // A parked core has an empty placeholder, and an awake one has a table of the full size.
  claim every core, table in @tables {
    if @rounds.cores[core].is_parked {
      table.capacity == 0 and table.is_empty()
    } else {
      table.capacity == @table_capacity
    }
  }

  claim every pub method except [get] { @table_size() == (old self).table_size() }
  claim every pub method except [get, add_core] { @cores() == old @cores() }

  // It makes a table only when more cores are awake than it has tables for.
  claim every pub method except [get] {
    @full_sized_tables() <= max((old self).full_sized_tables(), @awake_cores())
  }

  // A core parks only when it's told to, and wakes only when it takes or drops a reference.
  claim every pub method except [get, acquire, release, lookup, park] {
    @has_same_parked_cores(old self)
  }

  // A Weak never comes to name another object, and what's gone stays gone.
  claim every pub method except [get] {
    if (old self).is_valid() { @keeps_objects(old self) }
  }

  // Nothing but a lookup keeps an object that nobody holds from being freed.
  claim every pub method except [get] {
    if (old self).is_valid() { @keeps_deadlines(old self) }
  }

  // While every core is parked, no object is left waiting to be freed.
  claim every pub method except [get] {
    if (old self).is_valid() and (old self).keeps_only_held_if_idle() { @keeps_only_held_if_idle() }
  }

  // No object is lost, or handed back twice.
  claim every pub method except [get, insert, flush, flush_all, park] {
    @has_handed_back([], old self)
  }

  // Only a flush frees an object or moves the round on, and any other call can only disturb a zero.
  claim every pub method except [get, flush, flush_all, park] {
    if (old self).is_valid() { @is_between_flushes(old self) }
  }

pub fn Ref.weak(self) -> Weak<T> { Weak { index: @index, generation: @generation } }

// Gives a reference up without releasing it, so that its object is never freed. It's for an object
// that should live as long as its Refcache, and for references that are left after `close`.
pub fn Ref.forget(take self) { Ref { .. } = take self }

// `table_size` is how many different objects a core can touch between flushes without changing
// a shared total. For one more, it drops the entries that add up to zero if those are at least half
// of its table, and otherwise adds all its changes to the totals early.
pub fn Refcache.new(cores: Size, table_size: Size = 64) -> Refcache<T> uses Random.bytes {
  require cores >= 1, table_size >= 1
  claim result.is_valid() and result.cores() == cores and result.table_size() == table_size
  claim result.full_sized_tables() == cores and result.awake_cores() == cores
  claim every core in 0..cores { result.room(core) == table_size and result.waits_for(core) }
  claim every weak: Weak<T> { not result.has(weak) }
  claim every value: T { result.count_of(value) == 0 }

  Refcache {
    tables: List.filled(cores, Pending.new(table_size)),
    spare_tables: [],
    table_capacity: table_size,
    rounds: Rounds.new(cores),
    slots: [],
    vacant: [],
    review_queue: [],
    first_generation: 2 * random_id(1 << 61),  // The upper half of an Int is left to count in.
    shared_writes: 0,
  }
}

// How many cores there are, including those that are parked.
pub fn Refcache.cores(self) -> Size { @tables.size }

// Adds a core, and returns its number, which is the next unused one. It starts parked.
pub fn Refcache.add_core(edit self) -> Int {
  claim result == old @cores() and @cores() == result + 1
  claim @is_parked(result) and not @has_flushed(result) and @room(result) == @table_size()
  claim identical(@tables[..result], old @tables) and @has_only_changed_cores(old self)
  claim if (old self).is_valid() { @is_valid() and @has_same_references(old self) }

  @tables.push(Pending.placeholder())
  @rounds.add_core()
  @cores() - 1
}

pub fn Refcache.is_parked(self, core: Int) -> Bool {
  require 0 <= core < @cores()

  @rounds.cores[core].is_parked
}

// The current round, starting from 1. It ends when every awake core has flushed in it.
pub fn Refcache.round(self) -> Int { @rounds.current }

// The cores that the current round still waits for, in ascending order. It's empty only when every
// core is parked.
pub fn Refcache.waiting_for(self) -> List<Int> {
  claim every core: Int { result.has(core) == @waits_for(core) }
  claim every at in 1..result.size { result[at - 1] < result[at] }
  claim result.is_empty() == @is_idle()

  @rounds.waiting_for()
}

// How many objects haven't been freed, including those under review.
pub fn Refcache.size(self) -> Size {
  claim if @is_valid() { result == @slots.count(slot => slot.value is not none) }

  @slots.size - @vacant.size
}

// How many objects are in the review queue.
pub fn Refcache.candidates(self) -> Size { @review_queue.size }

// Stores an object, and returns the first reference to it.
pub fn Refcache.insert(edit self, take value: T) -> Ref<T> {
  claim identical(@tables, old @tables) and @shared_writes == old @shared_writes
  claim identical(@rounds, old @rounds)
  claim identical(@object(result.weak()), some(value)) and not (old self).has_expired(result.weak())
  claim every other: T {
    @count_of(other) == (old self).count_of(other) + Int(identical(other, value))
  }

  claim if (old self).is_valid() {
    @is_valid() and not (old self).has(result.weak()) and every weak: Weak<T> {
      @references(weak) == (old self).references(weak) + Int(weak == result.weak())
    }
  }

  index = @vacant.pop() else {
    @slots.push(Slot { generation: @first_generation, total: Total.new(), value: none })
    @slots.size - 1
  }

  edit slot = @slots[index]
  slot.generation += 1
  slot.total = Total.new()
  if replace(edit slot.value, value) is not none { panic("a vacant slot is empty") }
  Ref { index, generation: slot.generation }
}

// Returns the object itself and not a copy, so it can be edited in place.
pub fn Refcache.get(self, ref: Ref<T>) -> edit T {
  @check_owner(ref)
  @slots[ref.index].value else panic("a Ref never matches a vacant slot")
}

// Takes another reference to an object, on this core, and wakes the core if it's parked.
pub inline fn Refcache.acquire(edit self, core: Int, ref: Ref<T>) -> Ref<T> {
  require 0 <= core < @cores()
  claim @has_counted_change(core, ref.weak(), 1, old self)
  claim result.weak() == ref.weak()

  @check_owner(ref)
  @record(core, ref.weak(), 1)
  Ref { index: ref.index, generation: ref.generation }
}

// Drops a reference, on this core, and wakes the core if it's parked. It needn't be the core that
// took it.
pub inline fn Refcache.release(edit self, core: Int, take ref: Ref<T>) {
  require 0 <= core < @cores()
  claim @has_counted_change(core, ref.weak(), -1, old self)

  @check_owner(ref)
  @record(core, ref.weak(), -1)
  Ref { .. } = take ref
}

// Takes a reference, on this core, to an object that hasn't been freed. That revives one that's
// under review, at the cost of at most one shared write in a round. A parked core wakes only if
// the object is found.
pub inline fn Refcache.lookup(edit self, core: Int, weak: Weak<T>) -> Lookup<T> {
  require 0 <= core < @cores()
  claim if result is :found(ref) {
    ref.weak() == weak and @has_noted(core, weak, old self)
  } else {
    not @has(weak) and identical(self, old self)
  }

  // Unlike `acquire`, it needs no reference to start from.
  claim if (old self).is_valid() and result is :found(_) {
    @has_added_references(weak, 1, old self)
  }

  // It disturbs a quiet object, and that's its only write unless it has to make room.
  claim not @is_quiet(weak)
  claim if (old self).is_valid() and (old self).has_room_for(core, weak) {
    if (old self).is_quiet(weak) {
      @shared_writes == old @shared_writes + 1
    } else {
      @has_only_changed_cores(old self)
    }
  }

  if not @has(weak) { return :gone }

  // This core may already have flushed in this round, so the review can't wait for its table.
  if @slots[weak.index].total.disturb(@rounds.current) { @shared_writes += 1 }
  @record(core, weak, 1)
  :found(Ref { index: weak.index, generation: weak.generation })
}

// Whether a lookup would find the object. Asking doesn't disturb its review.
pub fn Refcache.has(self, weak: Weak<T>) -> Bool {
  weak.index < @slots.size and @slots[weak.index].generation == weak.generation
}

// Returns an object's shared total, or none if it's gone. The total leaves out pending changes, so
// it's only for watching the counter work: an object that's in use can have any total.
pub fn Refcache.shared_total(self, weak: Weak<T>) -> Int? {
  if @has(weak) { @slots[weak.index].total.count } else { none }
}

// Adds a core's pending changes to the shared totals. Every awake core has to keep calling this,
// or nothing is freed. The flush that ends a round reviews the candidates, and returns the objects
// that it freed, in no particular order. On a parked core, it does nothing.
pub fn Refcache.flush(edit self, core: Int) -> List<T> {
  require 0 <= core < @cores()
  claim terminates
  claim @has_made_flush(core, result, old self)

  // The round ends with the last awake core to flush in it.
  claim @round() == old @round() + Int((old self).waits_only_for(core))
  claim if (old self).is_valid() { @has_reviewed_once(core, old self) }

  if @is_parked(core) { return [] }

  @empty_table(core)
  round = @rounds.current
  if @rounds.record_flush(core) { @review(round) } else { [] }
}

// Flushes a core, and returns the objects that this freed. No round then waits for it until it
// wakes, and the references that it took stay good. Its table is kept for the next core to wake.
// On a parked core, it does nothing.
//
// The last core to park ends two rounds, and is handed every object that nobody holds.
pub fn Refcache.park(edit self, core: Int) -> List<T> {
  require 0 <= core < @cores()
  claim terminates
  claim @has_made_flush(core, result, old self)
  claim every other in 0..@cores() {
    @is_parked(other) == (other == core or (old self).is_parked(other))
  }

  // Rounds and reviews go as in a flush, unless it's the last core to park.
  spec is_last = (old self).is_only_awake(core)
  claim @round() == old @round() + if is_last { 2 } else { Int((old self).waits_only_for(core)) }
  claim if (old self).is_valid() {
    if is_last {
      every weak: Weak<T> { @has(weak) == ((old self).references(weak) >= 1) }
    } else {
      @has_reviewed_once(core, old self)
    }
  }

  if @is_parked(core) { return [] }

  var freed = @flush(core)
  spec flushed = self
  @rounds.park(core)
  @spare_tables.push(replace(edit @tables[core], Pending.placeholder()))

  // The table and its placeholder are both empty, so swapping them changes no object's count.
  prove every index: Size {
    pending_sum(@tables, index) == pending_sum(flushed.tables, index)
  }

  // A second round may free more. This settles the first, so that the two can be added up.
  prove @accounts_for(freed, old self)
  if @rounds.is_idle() { freed.append(@end_idle_round()) }
  freed
}

// Flushes each awake core once, in order, and returns the objects that were freed. That ends one
// round, even if every core is parked.
pub fn Refcache.flush_all(edit self) -> List<T> {
  claim @round() == old @round() + 1
  claim every core in 0..@cores() { @has_nothing_pending(core) }
  claim @has_handed_back(result, old self)
  claim if (old self).is_valid() {
    @is_valid()
      and @has_same_references(old self)
      and @accounts_for(result, old self)
      and @has_only_freed_quiet(old self)
  }

  if @rounds.is_idle() { return @end_idle_round() }

  var freed = List<T>()
  for core in 0..@cores() {
    invariant @has_handed_back(freed, old self)
    invariant @cores() == old @cores() and @table_size() == (old self).table_size()
    invariant @has_same_parked_cores(old self)
    invariant every other in 0..core { @has_nothing_pending(other) }
    invariant if @round() == old @round() {
      every other in 0..core { not @waits_for(other) }
    } else {
      @round() == old @round() + 1 and any other in 0..core { @waits_for(other) }
    }

    invariant if (old self).is_valid() {
      @is_valid()
        and @has_same_references(old self)
        and @accounts_for(freed, old self)
        and @has_only_freed_quiet(old self)
        and @keeps_objects(old self)
        and @keeps_deadlines(old self)
    }

    invariant if (old self).is_valid() and @round() == old @round() {
      every weak: Weak<T> { @is_no_quieter(weak, old self) }
    }

    freed.append(@flush(core))
  }

  freed
}

// Ends the Refcache, and returns every object that hasn't been freed, held or not. One whose
// objects contain Refs has to end this way. Any other can just be dropped.
pub fn Refcache.close(take self) -> List<T> {
  claim every value: T { result.count_of(value) == @count_of(value) }

  Refcache { slots, .. } = take self
  var objects = List<T>()
  for slot in take slots {
    if take slot.value is some(value) { objects.push(value) }
  }

  objects
}

// A Ref keeps its slot from being freed, so a mismatch means that it isn't one of ours.
fn Refcache.check_owner(self, ref: Ref<T>) {
  if not @has(ref.weak()) { panic("this Ref is from another Refcache") }
}

// Notes a change to an object's count in a core's table.
inline fn Refcache.record(edit self, core: Int, weak: Weak<T>, change: Int) {
  proved require @has(weak)
  claim @has_noted(core, weak, old self) and @has_handed_back([], old self)
  claim if (old self).has_room_for(core, weak) { @has_only_changed_cores(old self) }
  claim every other: Weak<T> { @is_no_quieter(other, old self) }
  claim @full_sized_tables() <= max((old self).full_sized_tables(), @awake_cores())
  claim every other in 0..@slots.size {
    @true_count(other)
      == (old self).true_count(other) + if other == weak.index { change } else { 0 }
  }

  claim @tables.size == old @tables.size and every at, table in @tables {
    every other: Size {
      if table.has(other) and other != weak.index { (old @tables)[at].has(other) }
    }
  }

  claim if (old self).is_valid() and (old self).may_record(weak.index, change) { @is_valid() }

  // A parked core's placeholder refuses it too, so the usual call needn't ask if the core is awake.
  if @tables[core].add(weak.index, change) is :refused { @record_refused(core, weak.index, change) }
}

// Records a change that was refused, by waking the core or else by making room in its full table.
// It isn't inline, since that would slow the calls that don't come here.
fn Refcache.record_refused(edit self, core: Int, index: Size, change: Int) {
  proved require 0 <= core < @cores()

  if @is_parked(core) { @wake(core) } else { @make_room(core) }
  if @tables[core].add(index, change) is :refused { panic("the core's table now has room") }
}

// Making room doesn't count as a flush, so it never frees an object. Either way it clears at least
// half of the table, so a large one costs no more steps for each call than a small one.
inline fn Refcache.make_room(edit self, core: Int) {
  proved require 0 <= core < @cores() and not @is_parked(core)

  if @tables[core].is_half_zeros() { @drop_zeros(core) } else { @empty_table(core) }
}

// Gives a parked core a table in place of its placeholder, and tells the round. A spare table is
// already empty, so taking one costs the same at any size.
fn Refcache.wake(edit self, core: Int) {
  proved require 0 <= core < @cores() and @is_parked(core)
  claim @leaves_other_tables(core, old self) and @has_woken_only(core, old self)
  claim @has_only_changed_cores(old self) and @tables[core].is_empty()
  claim every index: Size {
    pending_sum(@tables, index) == pending_sum(old @tables, index)
  }

  @tables[core] = @spare_tables.pop() else Pending.new(@table_capacity)
  @rounds.wake(core)
}

// A dropped entry adds nothing to its total, but still has to disturb a zero (see `Total.add`).
fn Refcache.drop_zeros(edit self, core: Int) {
  proved require 0 <= core < @cores() and not @is_parked(core)
  claim @has_cleared_entries(core, old self) and @has_handed_back([], old self)
  claim @has_same_shared_totals(old self)
  claim every index: Size {
    @tables[core].has(index) == ((old @tables)[core].change_to(index) != 0)
  }

  @tables[core].drop_zeros(object => {
    invariant @has_same_objects(old self) and @has_handed_back([], old self)
    invariant @has_same_shared_totals(old self) and @has_disturbed_cleared_zeros(core, old self)
    invariant every index: Size {
      is_candidate(@slots, index) == is_candidate(old @slots, index)
    }

    if @slots[object].total.disturb(@rounds.current) { @shared_writes += 1 }
  })
}

fn Refcache.empty_table(edit self, core: Int) {
  require 0 <= core < @cores()
  claim @has_cleared_entries(core, old self) and every index: Size { not @tables[core].has(index) }
  claim @tables[core].size() == 0 and @has_handed_back([], old self)

  while @tables[core].pop() is some(entry) {
    decreases @tables[core].size()
    invariant @has_cleared_entries(core, old self) and @has_handed_back([], old self)

    match @slots[entry.object].total.add(entry.change, @rounds.current) {
      :only_read => {}
      :written => @shared_writes += 1
      :written_and_queued => {
        @shared_writes += 1
        @review_queue.push(entry.object)
      }
    }
  }
}

// With every core parked, nothing is pending, so a round needs no flush to confirm its zeros.
fn Refcache.end_idle_round(edit self) -> List<T> {
  require @rounds.is_idle()
  claim @round() == old @round() + 1 and @rounds.cores == old @rounds.cores
  claim @has_handed_back(result, old self) and @accounts_for(result, old self)
  claim if (old self).is_valid() {
    @is_valid()
      and @has_same_references(old self)
      and @keeps_objects(old self)
      and every weak: Weak<T> {
        @has(weak) == ((old self).has(weak) and not (old self).is_quiet(weak))
          and @is_quiet(weak) == (@shared_total(weak) == 0)
      }
  }

  round = @rounds.current
  @rounds.end_idle_round()
  @review(round)
}

fn Refcache.review(edit self, ended_round: Int) -> List<T> {
  claim @has_handed_back(result, old self) and lists_emptied(result, old @slots, @slots)
  claim if lists_candidates(old @review_queue, old @slots) {
    lists_candidates(@review_queue, @slots)
      and @slots.size == old @slots.size
      and every index, slot in @slots { slot.is_reviewed((old @slots)[index], ended_round) }
  }

  claim if lists_vacant_slots(old @vacant, old @slots) { lists_vacant_slots(@vacant, @slots) }

  spec queue = @review_queue
  var freed = List<T>(), waiting = 0
  for at in 0..@review_queue.size {
    invariant 0 <= waiting <= at
      and @review_queue.size == queue.size
      and @slots.size == old @slots.size
    invariant @has_handed_back(freed, old self) and lists_emptied(freed, old @slots, @slots)
    invariant every later in at..queue.size { @review_queue[later] == queue[later] }
    invariant if lists_candidates(queue, old @slots) {
      lists_candidates(@review_queue[..waiting] + queue[at..], @slots)
        and every index, slot in @slots {
          if queue[at..].count_of(index) > 0 {
            identical(slot, (old @slots)[index])
          } else {
            slot.is_reviewed((old @slots)[index], ended_round)
          }
        }
    }

    index = @review_queue[at]
    match @slots[index].total.review(ended_round) {
      :in_use => {}
      :free => freed.push(@free(index))
      :wait => {
        @review_queue[waiting] = index
        waiting += 1
      }
    }
  }

  @review_queue.truncate(waiting)
  freed
}

fn Refcache.free(edit self, index: Size) -> T {
  @vacant.push(index)
  edit slot = @slots[index]
  slot.generation += 1
  slot.value.take() else panic("a candidate hasn't been freed yet")
}
