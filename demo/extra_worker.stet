// A worker joins for enrollment week, wakes to serve a request, parks, and wakes again.

import refcache { Refcache }

fn show(courses: Refcache<Text>, event: Str) {
  Console.print("{event}: round {courses.round()} waits for {courses.waiting_for()}")
}

fn main() {
  var courses = Refcache<Text>.new(cores: 1)
  catalog_ref = courses.insert("Algebra")
  worker = courses.add_core()  // It starts parked.
  show(courses, "core {worker} joins")

  worker_ref = courses.acquire(worker, catalog_ref)
  show(courses, "it wakes")

  // Parking is a flush, so it may hand objects back. The worker's reference stays good.
  for name in courses.park(worker) { Console.print("freed {name}") }
  show(courses, "it parks")

  courses.release(0, catalog_ref)
  for name in courses.park(0) { Console.print("freed {name}") }
  show(courses, "core 0 parks too")

  courses.release(worker, worker_ref)
  show(courses, "the worker wakes")
  for name in courses.park(worker) { Console.print("freed {name}") }
}
