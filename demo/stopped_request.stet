// A request takes its own reference and runs out of time, and its course is still handed back.

import tasks
import ./courses { Courses, Registry }

fn main() {
  var registry = Registry.new(cores: 1)
  with Courses = edit registry {
    catalog_ref = Courses.insert("Algebra")
    algebra = catalog_ref.weak()

    tasks.isolated(limits: tasks.Limits { cpu: :total(100ms) }, () => {
      hold = Courses.find(0, algebra) else return
      Console.print("the request holds {Courses.name(hold)}")
      loop {}  // It computes until its limit stops it.
    }) catch tasks.StopReport(report) {
      Console.print("it's stopped: {report.reason}")
    }

    Courses.release(0, catalog_ref)
    for name in Courses.park(0) { Console.print("freed {name}") }
  }

  Console.print("{registry.close().size} courses are left")
}
