// One core's private table of count changes that haven't been flushed.
//
// It's a hash table with linear probing. Entries that collide don't evict each other, since two
// busy objects in one bucket would then write to a shared total on every call.

const no_object = -1
const buckets_per_entry = 4  // A sparse table nearly always finds an entry at the first probe.
const fibonacci_multiplier: u64 = 0x9e37_79b9_7f4a_7c15

pub data Entry { object: Int, change: Int }

// What `add` did with an object's entry.
pub type Outcome = updated | created | refused

const empty = Entry { object: no_object, change: 0 }

pub type Pending {
  buckets: List<Entry>,  // The size is a power of two.
  hash_shift: u8,
  used_buckets: List<Size>,  // With these, a flush costs nothing for the empty buckets.
  pub readonly capacity: Size,
  ages: ProofOnly<List<Int>>,  // For each bucket that's in use, where it is in `used_buckets`.
}
  claim @used_buckets.size <= @capacity and @capacity < @buckets.size
  claim if @capacity == 0 { @buckets.size == 2 }
  claim @ages.size == @buckets.size
  claim 1 <= @hash_shift < 64 and @buckets.size == 1 << (64 - @hash_shift)

  // `used_buckets` lists each bucket that's in use, once.
  claim @used_buckets.size == @buckets.count(bucket => bucket.object >= 0)
  claim every age, at in @used_buckets {
    at < @buckets.size and @buckets[at].object >= 0 and @ages[at] == age
  }
  claim every at, bucket in @buckets { bucket == empty or @used_buckets.get(@ages[at]) == at }

  // A search for an entry passes only older entries, for other objects.
  claim every at, bucket in @buckets {
    every passed, other in @buckets {
      if bucket.object >= 0 and is_passed(home(bucket.object, @hash_shift), passed, at) {
        other.object >= 0 and other.object != bucket.object and @ages[passed] < @ages[at]
      }
    }
  }

// Returns a table with room for changes to `capacity` different objects.
pub fn Pending.new(capacity: Size) -> Pending {
  require capacity >= 1
  claim result.capacity == capacity and result.size() == 0
  claim every object: Size { not result.has(object) and result.change_to(object) == 0 }

  bits = u64(capacity * buckets_per_entry - 1).bit_width()
  buckets = List.filled(1 << bits, empty)
  spec ages = buckets.map(_ => 0)
  Pending { buckets, hash_shift: u8(64 - bits), used_buckets: [], capacity, ages: proof_only(ages) }
}

// Returns a stand-in for a table, which takes almost no memory and refuses every change.
pub fn Pending.placeholder() -> Pending {
  claim result.capacity == 0 and result.size() == 0
  claim every object: Size { not result.has(object) and result.change_to(object) == 0 }

  // `add` searches it like any table, and a search starts at the top bits of a hash. A u64 can't be
  // shifted by 64, so the fewest is one bit, which chooses between two buckets.
  bits = 1
  buckets = List.filled(1 << bits, empty)
  Pending {
    buckets,
    hash_shift: u8(64 - bits),
    used_buckets: [],
    capacity: 0,
    ages: proof_only([0, 0]),
  }
}

// Adds to an object's pending change. If that needs a new entry and the table is at its capacity,
// it's refused, and nothing changes. An entry stays even if it comes to zero (see `Total.add`).
pub inline fn Pending.add(edit self, object: Size, change: Int) -> Outcome {
  claim (result is not :refused) == ((old self).has(object) or (old self).size() < @capacity)
  claim if result is not :refused {
    @has(object) and @change_to(object) == (old self).change_to(object) + change
  } else {
    identical(self, old self)
  }

  claim (result is :updated) == (old self).has(object)
  claim @size() == (old self).size() + Int(result is :created)
  claim @capacity == old @capacity and @is_same_apart_from(object, old self)
  claim terminates

  at = search(@buckets, @hash_shift, object)
  if @buckets[at].object == object {
    @buckets[at].change += change
    return :updated
  }

  if @used_buckets.size == @capacity { return :refused }
  @buckets[at] = Entry { object, change }
  @ages = proof_only(@ages.with_item_at(at, @used_buckets.size))
  @used_buckets.push(at)
  :created
}

// Removes and returns the newest entry. No older entry probed past it, so those can still be found.
pub fn Pending.pop(edit self) -> Entry? {
  claim (result is none) == ((old self).size() == 0)
  claim if result is some(entry) {
    entry.object >= 0
      and (old self).has(entry.object)
      and (old self).change_to(entry.object) == entry.change
      and not @has(entry.object)
      and @change_to(entry.object) == 0
      and @size() == (old self).size() - 1
      and @capacity == old @capacity
      and @is_same_apart_from(entry.object, old self)
  } else {
    identical(self, old self) and every object: Size { not @has(object) }
  }

  at = try @used_buckets.pop()
  replace(edit @buckets[at], empty)
}

// Whether at least half of the entries add up to zero. They're counted only now, since a running
// count would slow every `add`.
pub fn Pending.is_half_zeros(self) -> Bool {
  claim result == (@zeros() >= @size() - @zeros())

  2 * @used_buckets.count(at => @buckets[at].change == 0) >= @used_buckets.size
}

// Removes each entry that adds up to zero, and calls `on_drop` with its object.
//
// That leaves gaps, which would end a search too soon. So the others are placed again, oldest
// first. Each lands in its old bucket or an earlier one on its search, and keeps its order.
pub inline fn Pending.drop_zeros(edit self, on_drop: fn(Int)) {
  claim @capacity == old @capacity
  claim every object: Size {
    @change_to(object) == (old self).change_to(object)
      and @has(object) == ((old self).change_to(object) != 0)
  }

  // The entries that are older than every zero can stay where they are.
  first_zero = @used_buckets.find_where(at => @buckets[at].change == 0) else @used_buckets.size
  var kept = first_zero
  for age in first_zero..@used_buckets.size {
    invariant 0 <= kept <= age and @used_buckets.size == old @used_buckets.size
    invariant @buckets.size == old @buckets.size and @ages.size == @buckets.size
    invariant @buckets.count(bucket => bucket.object >= 0) == kept + @used_buckets.size - age
    invariant every later in age..@used_buckets.size {
      @used_buckets[later] == (old @used_buckets)[later]
        and @buckets[@used_buckets[later]] == (old @buckets)[@used_buckets[later]]
    }

    // `used_buckets` has the entries that were kept, then a stale part, then those still to do.
    invariant every listed, at in @used_buckets {
      if listed < kept or listed >= age {
        at < @buckets.size and @buckets[at].object >= 0 and @ages[at] == listed
      }
    }

    invariant every at, bucket in @buckets {
      bucket == empty
        or (@used_buckets.get(@ages[at]) == at
          and (@ages[at] >= age or (@ages[at] < kept and bucket.change != 0)))
    }

    // Only the search for an entry that's still to do can come to a gap.
    invariant every at, bucket in @buckets {
      every passed, other in @buckets {
        if bucket.object >= 0 and is_passed(home(bucket.object, @hash_shift), passed, at) {
          if other.object >= 0 {
            other.object != bucket.object and @ages[passed] < @ages[at]
          } else {
            @ages[at] >= age
          }
        }
      }
    }

    invariant every object: Size {
      @buckets.sum(bucket => if bucket.object == object { bucket.change } else { 0 })
        == (old self).change_to(object)
    }

    gap = @used_buckets[age]
    entry = @buckets[gap]
    if entry.change == 0 { on_drop(entry.object) }
    @buckets[gap] = empty
    if entry.change == 0 { continue }

    // That was the object's only entry, so the search has to end at an empty bucket.
    prove every other in @buckets { other.object != entry.object }

    // The search needs some bucket to be empty, and this names one.
    prove @buckets[gap].object == no_object
    at = search(@buckets, @hash_shift, entry.object)

    // It goes no further than it did before, so it still passes only older entries.
    prove at == gap or is_passed(home(entry.object, @hash_shift), at, gap)
    @buckets[at] = entry
    @ages = proof_only(@ages.with_item_at(at, kept))
    @used_buckets[kept] = at
    kept += 1
  }

  @used_buckets.truncate(kept)
}

// Returns the bucket that has an object's entry, or else the empty one where that entry would go.
inline fn search(buckets: [Entry], hash_shift: u8, object: Size) -> Size {
  proved require 1 <= hash_shift < 64 and buckets.size == 1 << (64 - hash_shift)
  proved require any bucket in buckets { bucket.object == no_object }
  claim result < buckets.size and ends_search(buckets[result], object)
  claim every passed, other in buckets {
    if is_passed(home(object, hash_shift), passed, result) { not ends_search(other, object) }
  }

  claim terminates

  var at = Int((u64(object) *% fibonacci_multiplier) >> hash_shift)

  // Some bucket is empty, so the search ends there at the latest.
  spec gap = buckets.find_where(bucket => bucket.object == no_object) else 0
  while buckets[at].object != object and buckets[at].object != no_object {
    decreases if at <= gap { gap - at } else { gap + buckets.size - at }

    proof wraps_around(at, 64 - hash_shift)
    at = (at + 1) & (buckets.size - 1)
  }

  at
}

spec fn ends_search(bucket: Entry, object: Int) -> Bool {
  bucket.object == object or bucket.object == no_object
}

// The bucket where the search for an object starts.
spec fn home(object: Int, hash_shift: u8) -> Int {
  opaque

  require hash_shift < 64

  Int((u64.wrap(object) *% fibonacci_multiplier) >> hash_shift)
}

// Whether a search that goes from one bucket to another, wrapping around, passes `bucket` first.
spec fn is_passed(from: Int, bucket: Int, to: Int) -> Bool {
  if from <= to { from <= bucket < to } else { from <= bucket or bucket < to }
}

proof fn wraps_around(at: Int, bits: Int) {
  require 0 <= bits < 64, 0 <= at < 1 << bits
  claim ((at + 1) & ((1 << bits) - 1)) == if at + 1 == 1 << bits { 0 } else { at + 1 }
}

// How many objects have an entry.
pub spec fn Pending.size(self) -> Int { @used_buckets.size }

// How many entries add up to zero.
pub spec fn Pending.zeros(self) -> Int { @used_buckets.count(at => @buckets[at].change == 0) }

pub spec fn Pending.is_empty(self) -> Bool {
  @size() == 0 and every object: Size { not @has(object) }
}

pub spec fn Pending.has(self, object: Int) -> Bool {
  any bucket in @buckets { bucket.object == object }
}

pub spec fn Pending.change_to(self, object: Int) -> Int {
  @buckets.sum(bucket => if bucket.object == object { bucket.change } else { 0 })
}

pub spec fn Pending.is_same_apart_from(self, object: Int, before: Pending) -> Bool {
  every other: Size {
    if other != object {
      @has(other) == before.has(other) and @change_to(other) == before.change_to(other)
    }
  }
}
