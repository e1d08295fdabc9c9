// Cores that park, wake and join, as the package's users see them.

import refcache { Refcache }
import ./helpers { Catalog, find, insert_unheld }

test "rounds go on without a parked core" {
  var cache = Refcache<Text>.new(3)
  expect cache.park(2) == [] and cache.waiting_for() == [0, 1]
  cache.release(0, cache.insert("A"))
  expect cache.flush(0) == [] and cache.waiting_for() == [1]
  expect cache.flush(1) == [] and cache.round() == 2
  expect cache.flush(0) == []
  expect cache.flush(1) == ["A"] and cache.round() == 3
  expect cache.is_parked(2)
}

test "a reference outlives the work of the core that took it" {
  var cache = Refcache<Text>.new(2)
  first = cache.insert("A")
  second = cache.acquire(1, first)
  expect cache.park(1) == [] and cache.shared_total(second.weak()) == 2

  cache.release(0, first)
  for _ in 0..5 { expect cache.flush(0) == [] }
  expect cache.round() == 6 and cache.shared_total(second.weak()) == 1
  expect cache.get(second) == "A"

  cache.release(0, second)
  expect cache.flush(0) == []
  expect cache.flush(0) == ["A"]
}

test "a lookup wakes a core only if it finds its object" {
  var cache = Refcache<Text>.new(2)
  expect cache.park(1) == []
  weak = insert_unheld(edit cache, "A")
  expect cache.flush(0) == [] and cache.round() == 2 and cache.shared_writes == 1

  ref = find(edit cache, 1, weak)
  expect not cache.is_parked(1) and cache.waiting_for() == [0, 1] and cache.shared_writes == 2
  for _ in 0..2 { expect cache.flush(0) == [] }
  expect cache.round() == 2 and cache.waiting_for() == [1]

  cache.release(1, ref)
  expect cache.park(1) == [] and cache.round() == 3
  expect cache.flush(0) == ["A"]
  :gone = cache.lookup(1, weak) else panic("it was freed")
  expect cache.is_parked(1)
}

test "inserting and editing wake no core" {
  var cache = Refcache<Text>.new(1)
  expect cache.park(0) == [] and cache.round() == 3
  ref = cache.insert("A")
  cache.get(ref).add(" II")
  expect cache.is_parked(0) and cache.round() == 3 and cache.waiting_for() == []
  expect cache.close() == ["A II"]
  ref.forget()
}

test "the round in which a core parked doesn't wait for it again" {
  var cache = Refcache<Text>.new(3)
  first = cache.insert("A")
  expect cache.park(0) == []
  cache.acquire(0, first).forget()
  expect not cache.is_parked(0) and cache.waiting_for() == [1, 2] and cache.shared_writes == 0

  expect cache.flush(1) + cache.flush(2) == []
  expect cache.round() == 2 and cache.waiting_for() == [0, 1, 2]
  expect cache.shared_total(first.weak()) == 1
  first.forget()
}

test "a parking that ends a round doesn't count in the next, nor does a parked core's flush" {
  var cache = Refcache<Text>.new(2)
  expect cache.flush(0) + cache.park(1) == [] and cache.round() == 2
  expect cache.flush(1) + cache.park(1) == []
  cache.release(1, cache.insert("A"))
  expect cache.round() == 2 and cache.waiting_for() == [0, 1]
}

test "the last core to park ends two rounds, and is handed all that nobody holds" {
  var cache = Refcache<Text>.new(2)
  a = cache.insert("A")
  b = cache.insert("B")
  c = cache.insert("C")
  cache.release(0, a)
  cache.release(1, b)
  expect cache.park(0) == []
  expect cache.park(1).sorted() == ["A", "B"]
  expect cache.round() == 3 and cache.waiting_for() == []
  expect cache.size() == 1 and cache.get(c) == "C"

  expect cache.park(1) + cache.flush(0) == [] and cache.round() == 3
  expect cache.flush_all() == [] and cache.round() == 4
  expect cache.is_parked(0) and cache.is_parked(1)

  cache.release(1, c)
  expect cache.waiting_for() == [1]
  expect cache.park(1) == ["C"] and cache.round() == 6
}

test "flushing all cores in the middle of a round leaves a parked one alone" {
  var cache = Refcache<Text>.new(4)
  expect cache.park(3) + cache.flush(1) + cache.flush(2) == []
  expect cache.flush_all() == []
  expect cache.round() == 2 and cache.waiting_for() == [0] and cache.is_parked(3)
}

test "a core that joins starts parked, with a table like the others'" {
  var catalog = Catalog.new(cores: 1, table_size: 2, names: "ABC")
  expect catalog.cache.add_core() == 1 and catalog.cache.cores() == 2
  expect catalog.cache.is_parked(1) and catalog.cache.waiting_for() == [0]

  catalog.acquire(1, "AB")
  expect catalog.cache.shared_writes == 0 and catalog.cache.waiting_for() == [0, 1]
  catalog.acquire(1, "C")
  expect catalog.cache.shared_writes == 2
  catalog.finish()
}

test "workers that overlap each have a whole table of their own" {
  var catalog = Catalog.new(cores: 1, table_size: 2, names: "ABC")
  expect catalog.cache.add_core() == 1 and catalog.cache.add_core() == 2
  catalog.acquire(1, "AB")
  expect catalog.cache.park(1) == [] and catalog.cache.shared_writes == 2

  catalog.acquire(2, "AC")
  catalog.acquire(1, "BC")
  expect catalog.cache.shared_writes == 2 and catalog.cache.waiting_for() == [0, 2]
  expect catalog.totals() == [2, 2, 1]

  catalog.acquire(1, "A")
  expect catalog.cache.shared_writes == 4 and catalog.totals() == [2, 3, 2]

  expect catalog.cache.park(2) + catalog.cache.park(1) == [] and catalog.cache.round() == 1
  expect catalog.cache.shared_writes == 7 and catalog.totals() == [4, 3, 3]
  catalog.finish()
}
