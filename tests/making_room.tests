// What a core does when it needs a new entry in a full table, as the package's users see it.

import refcache { Ref, Refcache }
import ./helpers { Catalog, find, insert_kept, insert_unheld, visit }

test "a table that's mostly zeros drops them, and keeps the rest pending" {
  var catalog = Catalog.new(cores: 2, table_size: 4, names: "ABCDE")
  catalog.acquire(0, "A")
  catalog.visit(0, "BCD")
  catalog.acquire(0, "E")
  expect catalog.cache.shared_writes == 0 and catalog.totals() == [1, 1, 1, 1, 1]

  expect catalog.cache.flush(0) == []
  expect catalog.cache.shared_writes == 2 and catalog.totals() == [2, 1, 1, 1, 2]
  catalog.finish()
}

test "exactly half is enough, and making room isn't a flush" {
  var catalog = Catalog.new(cores: 2, table_size: 4, names: "ABCDEFG")
  catalog.acquire(0, "AB")
  catalog.visit(0, "CD")
  catalog.acquire(0, "EF")
  expect catalog.cache.shared_writes == 0

  catalog.acquire(0, "G")
  expect catalog.cache.shared_writes == 4 and catalog.totals() == [2, 2, 1, 1, 2, 2, 1]
  expect catalog.cache.round() == 1 and catalog.cache.waiting_for() == [0, 1]
  catalog.finish()
}

test "a table that's less than half zeros is emptied" {
  var catalog = Catalog.new(cores: 2, table_size: 3, names: "ABCD")
  catalog.acquire(0, "AB")
  catalog.visit(0, "C")
  catalog.acquire(0, "D")
  expect catalog.cache.shared_writes == 2 and catalog.totals() == [2, 2, 1, 1]
  catalog.finish()
}

test "a release stays pending" {
  var catalog = Catalog.new(cores: 1, table_size: 2, names: "ABC")
  catalog.release(0, "A")
  catalog.visit(0, "B")
  catalog.acquire(0, "C")
  expect catalog.cache.shared_writes == 0 and catalog.cache.candidates() == 0
  expect catalog.totals() == [1, 1, 1]

  expect catalog.cache.flush(0) == []
  expect catalog.cache.flush(0) == ["A"]
  catalog.finish()
}

test "lookups and releases make room too, on a core that joined" {
  var cache = Refcache<Text>.new(1, table_size: 2)
  expect cache.add_core() == 1
  a = cache.insert("A")
  b = insert_kept(edit cache, "B")
  c = insert_kept(edit cache, "C")
  d = cache.insert("D")
  released = d.weak()

  second = cache.acquire(1, a)
  cache.release(1, find(edit cache, 1, b))
  cache.release(1, find(edit cache, 1, c))
  cache.release(1, d)
  cache.release(1, second)
  expect cache.shared_writes == 0

  expect cache.park(1) == [] and cache.shared_writes == 1
  expect cache.shared_total(released) == 0 and cache.shared_total(a.weak()) == 1
  a.forget()
}

test "a long tail of short visits makes no shared writes" {
  var cache = Refcache<Int>.new(1), firsts = List<Ref<Int>>(), recent = List<Ref<Int>>()
  for id in 0..10_000 { firsts.push(cache.insert(id)) }
  for first in firsts {
    recent.push(cache.acquire(0, first))
    if recent.size > 8 { cache.release(0, recent.remove(0)) }
  }

  for ref in take recent { cache.release(0, ref) }
  expect cache.flush(0) == [] and cache.shared_writes == 0
  expect firsts.all(first => cache.shared_total(first.weak()) == 1)
  for first in take firsts { first.forget() }
}

test "dropping entries restarts a zero's review, with one shared write for all cores" {
  var cache = Refcache<Text>.new(2, table_size: 1)
  other = cache.insert("B")
  weak = insert_unheld(edit cache, "A")
  expect cache.flush(0) == []
  cache.release(0, find(edit cache, 0, weak))  // This entry is left over as round 1 ends.
  expect cache.flush(1) == [] and cache.round() == 2 and cache.shared_writes == 1

  visit(edit cache, 0, other)
  expect cache.shared_writes == 2 and cache.shared_total(weak) == 0
  cache.release(1, find(edit cache, 1, weak))
  visit(edit cache, 1, other)
  expect cache.shared_writes == 2

  expect cache.flush_all() == []
  expect cache.flush_all() == ["A"]
  other.forget()
}
