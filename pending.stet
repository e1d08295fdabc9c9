// One core's private table of count changes that haven't been flushed.
//
// It's a hash table with linear probing. Entries that collide don't evict each other, since two
// busy objects in one bucket would then write to a shared total on every call.

const no_object = -1
const buckets_per_entry = 4  // A sparse table nearly always finds an entry at the first probe.
const fibonacci_multiplier: u64 = 0x9e37_79b9_7f4a_7c15

pub data Entry { object: Int, change: Int }

const empty = Entry { object: no_object, change: 0 }

pub type Pending {
  buckets: List<Entry>,  // The size is a power of two.
  hash_shift: u8,
  used_buckets: List<Size>,  // With these, a flush costs nothing for the empty buckets.
  capacity: Size,
}

// Returns a table with room for changes to `capacity` different objects.
pub fn Pending.new(capacity: Size) -> Pending {
  require capacity >= 1

  bits = u64(capacity * buckets_per_entry - 1).bit_width()
  buckets = List.filled(1 << bits, empty)
  Pending { buckets, hash_shift: u8(64 - bits), used_buckets: [], capacity }
}

// Adds to an object's pending change. If that needs a new entry and the table is full, it changes
// nothing and returns false. An entry stays even if its change comes to zero (see `Total.add`).
pub inline fn Pending.add(edit self, object: Size, change: Int) -> Bool {
  var at = Int((u64(object) *% fibonacci_multiplier) >> @hash_shift)
  loop {
    edit bucket = @buckets[at]
    if bucket.object == object {
      bucket.change += change
      return true
    }

    if bucket.object == no_object { break }
    at = (at + 1) & (@buckets.size - 1)
  }

  if @used_buckets.size == @capacity { return false }
  @buckets[at] = Entry { object, change }
  @used_buckets.push(at)
  true
}

// Removes and returns the newest entry. No older entry probed past it, so those can still be found.
pub fn Pending.pop(edit self) -> Entry? {
  at = try @used_buckets.pop()
  replace(edit @buckets[at], empty)
}
