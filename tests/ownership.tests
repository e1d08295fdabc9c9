// These tests see only what the package's users do.

import refcache { Ref, Refcache, Weak }
import sim
import tasks
import ./helpers { find, insert_kept }

type Course { name: Text, prerequisite: Ref<Course>? }

// Closes a counter, gives up the references in its courses, and returns their names in order.
fn close_courses(take cache: Refcache<Course>) -> List<Text> {
  var names = List<Text>()
  for course in take cache.close() {
    Course { name, prerequisite } = take course
    names.push(name)
    if take prerequisite is some(ref) { ref.forget() }
  }

  names.sorted()
}

test "objects can hold references, which the caller releases as each is freed" {
  var cache = Refcache<Course>.new(2), freed = List<Text>()
  algebra = cache.insert(Course { name: "Algebra", prerequisite: none })
  calculus = cache.insert(Course { name: "Calculus", prerequisite: algebra })
  cache.release(0, calculus)

  for _ in 0..6 {
    for course in take cache.flush_all() {
      Course { name, prerequisite } = take course
      freed.push(name)
      if take prerequisite is some(ref) { cache.release(1, ref) }
    }
  }

  expect freed == ["Calculus", "Algebra"]
  for _ in take cache.close() { panic("every course was freed") }
}

test "a lookup takes another reference from one that's inside an object" {
  var cache = Refcache<Course>.new(1)
  algebra = cache.insert(Course { name: "Algebra", prerequisite: none })
  calculus = cache.insert(Course { name: "Calculus", prerequisite: algebra })
  weak = cache.get(calculus).prerequisite?.weak() else panic("Calculus has a prerequisite")
  ref = find(edit cache, 0, weak)
  expect cache.get(ref).name == "Algebra"

  cache.release(0, ref)
  cache.release(0, calculus)
  expect close_courses(cache) == ["Algebra", "Calculus"]
}

test "a cycle stays until the end" {
  var cache = Refcache<Course>.new(1)
  a = cache.insert(Course { name: "A", prerequisite: none })
  b = cache.insert(Course { name: "B", prerequisite: cache.acquire(0, a) })
  if replace(edit cache.get(a).prerequisite, b) is not none { panic("A had no prerequisite") }
  cache.release(0, a)

  for _ in take cache.park(0) { panic("each course holds the other") }
  expect cache.size() == 2 and cache.candidates() == 0
  expect close_courses(cache) == ["A", "B"]
}

test "a reference that's held outside a task can be released after that task panics" {
  var cache = Refcache<Text>.new(1)
  ref = cache.insert("Algebra")
  sim.allow_panics(1)
  expect tasks.isolated(() => {
    if cache.get(ref) == "Algebra" { panic("the request has a bug") }
  }) fails tasks.StopReport { reason: :panic, .. }

  cache.release(0, ref)
  expect cache.flush_all() + cache.flush_all() == ["Algebra"]
}

test "closing returns the objects that are held, forgotten or under review, but not the freed" {
  var cache = Refcache<Text>.new(1)
  held = cache.insert("held")
  cache.insert("forgotten").forget()
  cache.release(0, cache.insert("freed"))
  expect cache.flush(0) == []
  cache.release(0, cache.insert("under review"))
  expect cache.flush(0) == ["freed"]

  expect cache.close().sorted() == ["forgotten", "held", "under review"]
  held.forget()
}

test "weak references can be copied, compared and used as keys" {
  var cache = Refcache<Text>.new(1)
  algebra = cache.insert("Algebra")
  botany = cache.insert("Botany")
  weak = algebra.weak()
  expect weak != botany.weak() and Set.of([weak, botany.weak(), weak]).size == 2
  cache.release(0, algebra)
  cache.release(0, botany)
}

test "a counter needs a core and a table" {
  (cores, table_size) = each((0, 64), (1, 0))
  sim.allow_panics(1)
  expect tasks.isolated(() => {
    _ = Refcache<Text>.new(cores, table_size)
  }) fails tasks.StopReport { reason: :panic, .. }
}

type CallOnCore = acquire | release | lookup | flush | park | is_parked

test "naming a core that isn't there is a panic" {
  core = each(-1, 2)
  call = each(CallOnCore.all)
  has_joined = each(false, true)  // Whether core 1 joined, or was there from the start.
  sim.allow_panics(1)
  expect tasks.isolated(() => {
    var cache = Refcache<Text>.new(if has_joined { 1 } else { 2 })
    if has_joined { _ = cache.add_core() }
    ref = cache.insert("Algebra")
    match call {
      :acquire => cache.acquire(core, ref).forget()
      :release => cache.release(core, cache.acquire(0, ref))
      :lookup => if take cache.lookup(core, ref.weak()) is :found(found) { found.forget() }
      :flush => _ = cache.flush(core)
      :park => _ = cache.park(core)
      :is_parked => _ = cache.is_parked(core)
    }

    ref.forget()
  }) fails tasks.StopReport { reason: :panic, .. }
}

type CallWithRef = get | acquire | release

// Makes just that call, so that no other one can panic in its place.
fn make_call(edit cache: Refcache<Text>, call: CallWithRef, take ref: Ref<Text>) {
  match call {
    :get => {
      cache.get(ref).add(" II")
      ref.forget()
    }
    :acquire => {
      cache.acquire(0, ref).forget()
      ref.forget()
    }
    :release => cache.release(0, ref)
  }
}

test "a reference that matches no object here is a panic" {
  call = each(CallWithRef.all)
  has_other_object = each(false, true)
  sim.allow_panics(1)
  expect tasks.isolated(() => {
    var ours = Refcache<Text>.new(1), theirs = Refcache<Text>.new(1)
    if has_other_object { ours.insert("Botany").forget() }
    theirs.release(0, theirs.insert("Chemistry"))
    _ = theirs.flush(0) + theirs.flush(0)
    make_call(edit ours, call, theirs.insert("Algebra"))
  }) fails tasks.StopReport { reason: :panic, .. }
}

test "so is another counter's reference that has the same place as an object here" {
  call = each(CallWithRef.all)
  sim.allow_panics(1)
  expect tasks.isolated(() => {
    var ours = Refcache<Text>.new(1), theirs = Refcache<Text>.new(1)
    ours.insert("Botany").forget()
    make_call(edit ours, call, theirs.insert("Algebra"))
  }) fails tasks.StopReport { reason: :panic, .. }
}

test "another counter's weak reference doesn't find the object that has its place here" {
  var ours = Refcache<Text>.new(1), theirs = Refcache<Text>.new(1)
  botany = ours.insert("Botany")
  algebra = theirs.insert("Algebra")
  :gone = ours.lookup(0, algebra.weak()) else panic("Algebra was never here")
  expect not ours.has(algebra.weak()) and ours.shared_total(algebra.weak()) is none
  expect algebra.weak() != botany.weak()
  ours.release(0, botany)
  theirs.release(0, algebra)
}

test "among many counters, no two give out the same weak reference" {
  var weaks = Set<Weak<Text>>()
  for _ in 0..2000 {
    var cache = Refcache<Text>.new(1, table_size: 1)
    weaks.add(insert_kept(edit cache, "Algebra"))
  }

  expect weaks.size == 2000
}

test "another counter's weak reference doesn't find a vacant slot" {
  var ours = Refcache<Text>.new(1), theirs = Refcache<Text>.new(1)
  ours.release(0, ours.insert("Algebra"))
  theirs.release(0, theirs.insert("Botany"))
  expect ours.flush(0) + ours.flush(0) == ["Algebra"]
  expect theirs.flush(0) + theirs.flush(0) == ["Botany"]

  chemistry = theirs.insert("Chemistry")
  expect not ours.has(chemistry.weak())
  theirs.release(0, chemistry)
}
