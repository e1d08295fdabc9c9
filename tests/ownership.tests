// These tests see only what the package's users do.

import refcache { Ref, Refcache }
import sim
import tasks

type Course { name: Text, prerequisite: Ref<Course>? }

test "objects can hold references, which the caller releases as each is freed" {
  var cache = Refcache<Course>.new(2), freed = List<Text>()
  algebra = cache.insert(Course { name: "Algebra", prerequisite: none })
  calculus = cache.insert(Course { name: "Calculus", prerequisite: algebra })
  cache.release(0, calculus)

  for _ in 0..6 {
    for course in take cache.flush_all() {
      Course { name, prerequisite } = take course
      freed.push(name)
      if take prerequisite is some(ref) { cache.release(1, ref) }
    }
  }

  expect freed == ["Calculus", "Algebra"]
  for _ in take cache.close() { panic("every course was freed") }
}

test "closing returns the objects that are held, forgotten or under review, but not the freed" {
  var cache = Refcache<Text>.new(1)
  held = cache.insert("held")
  cache.insert("forgotten").forget()
  cache.release(0, cache.insert("freed"))
  expect cache.flush(0) == []
  cache.release(0, cache.insert("under review"))
  expect cache.flush(0) == ["freed"]

  expect cache.close().sorted() == ["forgotten", "held", "under review"]
  held.forget()
}

test "weak references can be copied, compared and used as keys" {
  var cache = Refcache<Text>.new(1)
  algebra = cache.insert("Algebra")
  botany = cache.insert("Botany")
  weak = algebra.weak()
  expect weak != botany.weak() and Set.of([weak, botany.weak(), weak]).size == 2
  cache.release(0, algebra)
  cache.release(0, botany)
}

test "naming a core that isn't there is a panic" {
  core = each(-1, 2)
  sim.allow_panics(1)
  expect tasks.isolated(() => {
    var cache = Refcache<Text>.new(2)
    cache.release(core, cache.insert("Algebra"))
  }) fails tasks.StopReport { reason: :panic, .. }
}

test "a reference that matches no object here is a panic" {
  sim.allow_panics(1)
  expect tasks.isolated(() => {
    var ours = Refcache<Text>.new(1), theirs = Refcache<Text>.new(1)
    ours.release(0, theirs.insert("Algebra"))
  }) fails tasks.StopReport { reason: :panic, .. }
}

test "another counter's weak reference doesn't find a vacant slot" {
  var ours = Refcache<Text>.new(1), theirs = Refcache<Text>.new(1)
  ours.release(0, ours.insert("Algebra"))
  theirs.release(0, theirs.insert("Botany"))
  expect ours.flush(0) + ours.flush(0) == ["Algebra"]
  expect theirs.flush(0) + theirs.flush(0) == ["Botany"]

  chemistry = theirs.insert("Chemistry")
  expect not ours.has(chemistry.weak())
  theirs.release(0, chemistry)
}
