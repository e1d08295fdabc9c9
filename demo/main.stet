// Follows one course through a misleading zero, a revival and its end, on two cores.

import refcache { Refcache, Weak }

type Course { name: Text, students: Size = 0 }

// Looks the course up, edits it, and lets go of it, as a worker would for one request.
fn enroll(edit courses: Refcache<Course>, core: Int, course: Weak<Course>) -> Bool {
  :found(ref) = courses.lookup(core, course) else return false
  courses.get(ref).students += 1
  courses.release(core, ref)
  true
}

fn flush(edit courses: Refcache<Course>, core: Int, course: Weak<Course>) {
  Console.print(
    "  round {courses.round()}, core {core} flushes: " + outcome(edit courses, core, course)
  )
}

fn outcome(edit courses: Refcache<Course>, core: Int, course: Weak<Course>) -> Text {
  if courses.flush(core) is [freed] {
    return "{freed.name} is freed, with {freed.students} students"
  }

  total = courses.shared_total(course) else panic("only a flush frees a course")
  "the total is {total}"
}

fn run_round(edit courses: Refcache<Course>, course: Weak<Course>) {
  for core in 0..courses.cores() { flush(edit courses, core, course) }
}

fn main() {
  var courses = Refcache<Course>.new(cores: 2)
  catalog_ref = courses.insert(Course { name: "Algebra" })
  algebra = catalog_ref.weak()

  for student in 0..10_000 { _ = enroll(edit courses, student % 2, algebra) }
  Console.print("10,000 students enroll, with {courses.shared_writes} writes to the shared total.")

  Console.print("Core 1 takes a reference, and core 0 drops the catalog's. The zero is misleading.")
  worker_ref = courses.acquire(1, catalog_ref)
  courses.release(0, catalog_ref)
  run_round(edit courses, algebra)

  Console.print("Core 0 drops the last reference, and the review begins.")
  courses.release(0, worker_ref)
  run_round(edit courses, algebra)

  if enroll(edit courses, 1, algebra) {
    Console.print("A late student's lookup revives the course, so the review starts again.")
  }

  for _ in 0..2 { run_round(edit courses, algebra) }
  if not enroll(edit courses, 0, algebra) { Console.print("The next lookup finds that it's gone.") }
}
