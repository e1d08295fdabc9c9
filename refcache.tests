import /tests/helpers { expect_freed_in_three_rounds, find, insert_unheld, visit }

fn expect_nothing_freed(edit cache: Refcache<Text>, flushes: [Int]) {
  for core in flushes { expect cache.flush(core) == [] }
}

test "an object is freed one full round after the round in which its total came to zero" {
  var cache = Refcache<Text>.new(2)
  cache.release(0, cache.insert("Algebra"))
  expect_nothing_freed(edit cache, [0, 1, 1])
  expect cache.round() == 2 and cache.candidates() == 1 and cache.size() == 1
  expect cache.flush(0) == ["Algebra"]
  expect cache.round() == 3 and cache.candidates() == 0 and cache.size() == 0
}

test "nothing is freed while one core hasn't flushed" {
  var cache = Refcache<Text>.new(3)
  cache.release(0, cache.insert("Algebra"))
  expect_nothing_freed(edit cache, [0, 1, 2])
  for _ in 0..100 { expect_nothing_freed(edit cache, [0, 1]) }
  expect cache.waiting_for() == [2]
  expect cache.flush(2) == ["Algebra"]
  expect cache.waiting_for() == [0, 1, 2]
}

test "flushing all cores includes those that have already flushed in this round" {
  var cache = Refcache<Text>.new(3)
  first = cache.insert("Algebra")
  expect_nothing_freed(edit cache, [each(0..3), each(0..3)])
  for core in 0..3 { cache.acquire(core, first).forget() }

  expect cache.flush_all() == []
  expect cache.shared_total(first.weak()) == 4 and cache.round() == 2
  first.forget()
}

test "a total of zero isn't believed while another core has a reference pending" {
  var cache = Refcache<Text>.new(2)
  first = cache.insert("Algebra")
  expect_nothing_freed(edit cache, [1])
  second = cache.acquire(1, first)
  cache.release(0, first)
  expect_nothing_freed(edit cache, [0])
  expect cache.candidates() == 1

  expect_freed_in_three_rounds(edit cache, [])
  expect cache.get(second) == "Algebra" and cache.candidates() == 0
  cache.release(0, second)
  expect_freed_in_three_rounds(edit cache, ["Algebra"])
}

test "a reference that two cores pass back and forth survives, though its total never leaves zero" {
  drops_entries = each(false, true)
  var cache = Refcache<Text>.new(2, table_size: if drops_entries { 1 } else { 64 })
  other = cache.insert("Botany")
  first = cache.insert("Algebra")
  var held = cache.acquire(1, first)
  cache.release(0, first)
  expect_nothing_freed(edit cache, [0])

  // One core's +1 is always pending, and it's canceled by a -1 just before that core flushes. The
  // entry is then either flushed, or dropped first to make room for another.
  for turn in 0..20 {
    taker = turn % 2
    giver = 1 - taker
    next = cache.acquire(taker, held)
    cache.release(giver, replace(edit held, next))
    if drops_entries { visit(edit cache, giver, other) }
    expect_nothing_freed(edit cache, [giver])
    expect cache.shared_total(held.weak()) == 0
  }

  expect cache.get(held) == "Algebra"
  cache.release(0, held)
  expect_freed_in_three_rounds(edit cache, ["Algebra"])
  other.forget()
}

test "a total that rises and falls back restarts the review" {
  var cache = Refcache<Text>.new(2)
  first = cache.insert("Algebra")
  expect_nothing_freed(edit cache, [1])
  second = cache.acquire(1, first)
  cache.release(0, first)
  expect_nothing_freed(edit cache, [0])  // The total is 0 as round 1 ends.
  expect_nothing_freed(edit cache, [1])  // It's 1.
  cache.release(0, second)
  expect_nothing_freed(edit cache, [0])  // It's 0 again as round 2 ends.
  expect cache.flush_all() == ["Algebra"]
}

test "a total can be negative while the object is in use" {
  var cache = Refcache<Text>.new(2)
  first = cache.insert("Algebra")
  second = cache.acquire(1, first)
  third = cache.acquire(1, first)
  cache.release(0, first)
  cache.release(0, second)
  expect_nothing_freed(edit cache, [0])
  expect cache.shared_total(third.weak()) == -1

  expect_freed_in_three_rounds(edit cache, [])
  cache.release(1, third)
  expect_freed_in_three_rounds(edit cache, ["Algebra"])
}

test "a core writes to no shared total until it flushes, or its table overflows" {
  var cache = Refcache<Text>.new(1, table_size: 3), refs = List<Ref<Text>>()
  for name in ["a", "b", "c", "d"] { refs.push(cache.insert(name)) }
  for n in 0..300 { refs.push(cache.acquire(0, refs[n % 3])) }
  expect cache.shared_writes == 0

  refs.push(cache.acquire(0, refs[3]))
  expect cache.shared_writes == 3 and cache.round() == 1
  expect_nothing_freed(edit cache, [0])
  expect cache.shared_writes == 4

  for ref in take refs { cache.release(0, ref) }
  expect_freed_in_three_rounds(edit cache, ["a", "b", "c", "d"])
}

test "an edit through one reference is seen through another, and in the freed object" {
  var cache = Refcache<Text>.new(2)
  first = cache.insert("Algebra")
  second = cache.acquire(1, first)
  cache.get(first).add(" II")
  expect cache.get(second) == "Algebra II"
  cache.release(0, first)
  cache.release(1, second)
  expect_freed_in_three_rounds(edit cache, ["Algebra II"])
}

test "a freed object's memory is used again" {
  var cache = Refcache<Text>.new(2)
  for n in 0..50 {
    cache.release(n % 2, cache.insert("seminar {n}"))
    expect_freed_in_three_rounds(edit cache, ["seminar {n}"])
  }

  expect cache.slots.size == 1
}

test "a lookup revives a candidate, even on a core that has already flushed in its last round" {
  var cache = Refcache<Text>.new(2)
  weak = insert_unheld(edit cache, "Algebra")
  expect_nothing_freed(edit cache, [0, 1, 1])
  ref = find(edit cache, 1, weak)

  expect_freed_in_three_rounds(edit cache, [])
  expect cache.get(ref) == "Algebra" and cache.shared_total(weak) == 1
  cache.release(0, ref)
  expect_freed_in_three_rounds(edit cache, ["Algebra"])
}

test "lookups of a candidate restart its review, with one shared write between them" {
  var cache = Refcache<Text>.new(2)
  weak = insert_unheld(edit cache, "Algebra")
  expect_nothing_freed(edit cache, [0, 1])
  writes_before = cache.shared_writes
  for n in 0..100 { cache.release(n % 2, find(edit cache, n % 2, weak)) }
  expect_nothing_freed(edit cache, [0, 1])
  expect cache.shared_writes == writes_before + 1
  expect cache.flush_all() == ["Algebra"]
}

test "watching disturbs nothing" {
  var cache = Refcache<Text>.new(1)
  a = insert_unheld(edit cache, "A")
  expect cache.flush(0) == []
  for _ in 0..100 {
    expect cache.has(a) and cache.shared_total(a) == 0
    expect cache.candidates() == 1 and cache.waiting_for() == [0]
  }

  expect cache.flush(0) == ["A"]
  expect cache.round() == 3 and cache.shared_writes == 1
}

test "a freed object stays gone when another takes its place" {
  var cache = Refcache<Text>.new(2)
  algebra = insert_unheld(edit cache, "Algebra")
  expect_freed_in_three_rounds(edit cache, ["Algebra"])
  :gone = cache.lookup(0, algebra) else panic("it was freed")

  botany = insert_unheld(edit cache, "Botany")
  expect botany.index == algebra.index and cache.has(botany)
  :gone = cache.lookup(0, algebra) else panic("it was freed")
  expect not cache.has(algebra) and cache.shared_total(algebra) is none
}
