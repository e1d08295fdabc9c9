// Stops requests on real threads, wherever the real limits happen to catch them. Every reference
// has to come back, and a million requests that have ended have to leave nothing behind.

import cores
import refcache { Weak }
import tasks
import /demo/courses { Courses, Hold, Registry }
import ./support { check_that, fail_check, peak_memory }

const workers = [0, 1, 2]
const limits = tasks.Limits { cpu: :total(100ms), memory: 1 << 20 }

// One that churns takes and gives back references until its time is up. One that hoards takes them
// until its memory is full.
type Kind = returns | panics | churns | hoards

fn find(core: Int, course: Weak<Text>) -> Hold {
  Courses.find(core, course) else fail_check("a held course is gone")
}

fn request(kind: Kind, core: Int, course: Weak<Text>) {
  var holds: List<Hold> = [find(core, course)]
  match kind {
    :returns => {}
    :panics => panic("the request has a bug")
    :churns => loop { holds[0] = find(core, course) }
    :hoards => loop { holds.push(find(core, course)) }
  }
}

// Returns the most memory that the program has used so far, in bytes.
fn serve(kind: Kind, requests_per_worker: Size) -> Int {
  var registry = Registry.new(workers.size)
  with Courses = edit registry {
    first = Courses.insert("A")
    course = first.weak()
    _ = cores.map(workers, core => {
      for _ in 0..requests_per_worker {
        tasks.isolated(limits, f: () => request(kind, core, course)) catch tasks.StopReport(_) {}
      }
    })

    for core in workers {
      check_that(Courses.park(core).is_empty(), "a held course was freed")
    }

    Courses.release(0, first)
    check_that(Courses.park(0) == ["A"], "a request that {kind.name} kept its course")
  }

  check_that(registry.close().is_empty(), "a course is left at the end")
  peak_memory()
}

fn main() {
  early_peak = max(serve(:returns, 1000), serve(:panics, 1000))
  growth = max(serve(:returns, 170_000), serve(:panics, 170_000)) - early_peak
  Console.print("a million more requests, of which half panic, add {growth / 1000} KB to the peak")
  _ = serve(:churns, 5)
  _ = serve(:hoards, 20)

  // Keeping 16 bytes for each request of either kind would add 8 MB.
  check_that(growth < 4_000_000, "requests that have ended still take memory")
}
