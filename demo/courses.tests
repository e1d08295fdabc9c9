import cores
import sim
import tasks
import /tests/helpers { insert_unheld }
import /tests/plain { Plain }
import /tests/shared_counter { LockedCounter, SharedCounter }

type Ending = returns | panics | runs_out_of_time | runs_out_of_memory

const limits = tasks.Limits { cpu: :total(100ms), memory: 1 << 20 }

fn end_request(ending: Ending) {
  match ending {
    :returns => {}
    :panics => panic("the request has a bug")
    :runs_out_of_time => loop {}
    :runs_out_of_memory => {
      var pages = List<Text>()
      loop { pages.push("x".repeat(4096)) }
    }
  }
}

// Runs a request under the limits, and says how it really ended.
fn serve(request: concurrent fn()) -> Ending {
  tasks.isolated(limits, f: request) catch tasks.StopReport(report) {
    return match report.reason {
      :panic => :panics
      :cpu => :runs_out_of_time
      :memory => :runs_out_of_memory
      :canceled | :shutdown => panic("nothing cancels a request")
    }
  }

  :returns
}

test "a request's course is handed back once, however the request ends" {
  ending = each(Ending.all)
  sim.allow_panics(1)
  var registry = Registry.new(1)
  with Courses = edit registry {
    first = Courses.insert("A")
    a = first.weak()
    expect serve(() => {
      hold = Courses.find(0, a) else panic("A is held")
      expect Courses.name(hold) == "A"
      end_request(ending)
    }) == ending

    Courses.release(0, first)
    expect Courses.park(0) == ["A"]
  }

  expect registry.close() == []
}

test "a hundred requests, of which half panic, give each reference back only once" {
  sim.allow_panics(50)
  var registry = Registry.new(1)
  with Courses = edit registry {
    first_a = Courses.insert("A")
    first_b = Courses.insert("B")
    (a, b) = (first_a.weak(), first_b.weak())
    for number in 0..100 {
      ending: Ending = if number % 2 == 0 { :panics } else { :returns }
      expect serve(() => {
        holds = [a, b, a].filter_map(course => Courses.find(0, course))
        expect holds.map(hold => Courses.name(hold)) == ["A", "B", "A"]
        end_request(ending)
      }) == ending
    }

    expect Courses.flush(0) == [] and Courses.cache.shared_writes == 0
    expect Courses.cache.shared_total(a) == 1 and Courses.cache.shared_total(b) == 1
    Courses.release(0, first_a)
    Courses.release(0, first_b)
    expect Courses.park(0).sorted() == ["A", "B"]
  }

  expect registry.close() == []
}

test "a course is held until the stop, which wakes the core that took it" {
  sim.allow_panics(1)
  var registry = Registry.new(1)
  a = insert_unheld(edit registry.cache, "A")
  with Courses = edit registry {
    expect serve(() => {
      hold = Courses.find(0, a) else panic("no round has ended")
      expect Courses.park(0) == [] and Courses.cache.round() == 3
      expect Courses.name(hold) == "A"
      end_request(:panics)
    }) == :panics

    expect not Courses.cache.is_parked(0)
    expect Courses.park(0) == ["A"] and Courses.cache.round() == 5
  }

  expect registry.close() == []
}

test "a request that runs out of time while it waits keeps its course until it ends" {
  var registry = Registry.new(1)
  with Courses = edit registry {
    first = Courses.insert("A")
    a = first.weak()
    expect serve(() => tasks.limit_waits(1ms, () => {
      hold = Courses.find(0, a) else panic("A is held")
      start = Clock.monotonic()
      expect tasks.sleep(10s) == :timed_out and Clock.monotonic() - start < 1s
      expect Courses.name(hold) == "A"
    })) == :returns

    Courses.release(0, first)
    expect Courses.park(0) == ["A"]
  }

  expect registry.close() == []
}

test "a request whose helper panics gives back its helpers' courses too" {
  faulty_helper = each(0..3)
  sim.allow_panics(1)
  var registry = Registry.new(1)
  with Courses = edit registry {
    first = Courses.insert("A")
    a = first.weak()
    expect serve(() => {
      hold = Courses.find(0, a) else panic("A is held")
      expect Courses.name(hold) == "A"
      tasks.each_index(3, helper => {
        helpers_hold = Courses.find(0, a) else panic("A is held")
        expect Courses.name(helpers_hold) == "A"

        // All three hold A, and the other two are still asleep, when the faulty one panics.
        _ = tasks.sleep(if helper == faulty_helper { 1ms } else { 10s })
        if helper == faulty_helper { end_request(:panics) }
      })
    }) == :panics

    expect Courses.find.calls.size == 4 and Courses.flush(0) == []
    Courses.release(0, first)
    expect Courses.park(0) == ["A"]
  }

  expect registry.close() == []
}

test "a cleanup that runs again leaves a later request's reference alone" {
  var registry = Registry.new(1)
  a = insert_unheld(edit registry.cache, "A")
  with Courses = edit registry {
    earlier = Courses.find(0, a) else panic("no round has ended")
    Courses.give_back(earlier.key)

    later = Courses.find(0, a) else panic("no round has ended")
    _ = take earlier
    expect Courses.park(0) == [] and Courses.name(later) == "A"
    _ = take later
    expect Courses.park(0) == ["A"]
  }

  expect registry.close() == []
}

test "a request's memory limit doesn't count the table that its core needs as it wakes" {
  var registry = Registry { cache: Refcache.new(1, table_size: 100_000), taken: Map() }
  core = registry.cache.add_core()
  with Courses = edit registry {
    first = Courses.insert("A")
    a = first.weak()
    expect serve(() => {
      hold = Courses.find(core, a) else panic("A is held")
      expect Courses.name(hold) == "A"
    }) == :returns

    Courses.release(0, first)
    expect Courses.park(core) + Courses.park(0) == ["A"]
  }

  expect registry.close() == []
}

fn work(core: Int, a: Weak<Text>, ending: Ending) -> List<Text> {
  expect serve(() => {
    found = Courses.find(core, a)
    if found is some(hold) {
      expect Courses.park(core) == [] and Courses.name(hold) == "A"
    }

    end_request(ending)
  }) == ending

  Courses.park(core)
}

test "requests that end at the same time keep what they hold, and leave nothing behind" {
  sim.allow_panics(2)
  simulate(only: [], () => {
    var registry = Registry.new(3)
    a = insert_unheld(edit registry.cache, "A")
    with Courses = edit registry {
      freed =
        cores.map([0, 1, 2], core => work(core, a, if core == 0 { :returns } else { :panics }))
      expect freed.flat_map(names => names) == ["A"]
    }

    expect registry.close() == []
  })
}

test "a plain reference that's lost in any kind of stop keeps its course" {
  ending = each(Ending.panics, :runs_out_of_time, :runs_out_of_memory)
  sim.allow_panics(1)
  with SharedCounter = LockedCounter.new(1) {
    first = SharedCounter.insert("A")
    a = first.weak()
    expect serve(() => {
      ref = SharedCounter.lookup(0, a) else panic("A is held")
      end_request(ending)
      SharedCounter.release(0, ref)
    }) == ending

    SharedCounter.release(0, first)
    SharedCounter.park(0)
    expect SharedCounter.freed_so_far() == [] and SharedCounter.has(a)
  }
}

type Core = Int where 0 <= it < 2

// A `u8` is taken modulo however many courses or references there are to choose from.
type Step = find(Core, u8) | give_back(u8) | flush(Core) | park(Core)

data Request { steps: List<Step>, ending: Ending }

// Courses are named by their numbers, and the newest are the likeliest to be there still.
fn pick_course(courses: Size, target: u8) -> Int { courses - 1 - Int(target) % courses }

fn names(courses: [Int]) -> List<Text> { courses.map(course => "{course}").sorted() }

// What a request should do, whatever its ending: each reference that's left is released once, on
// the core that took it. Returns the courses that each step finds or frees.
fn predict(edit plain: Plain, steps: [Step], courses: Size) -> List<List<Text>> {
  var held = List<(Int, Int)>(), answers = List<List<Text>>()
  for step in steps {
    var answer = List<Int>()
    match step {
      :find(core, target) => {
        course = pick_course(courses, target)
        if plain.lookup(core, course) {
          held.push((core, course))
          answer.push(course)
        }
      }
      :give_back(target) => if held.size > 0 {
        (core, course) = held.remove(Int(target) % held.size)
        plain.change(core, course, -1)
      }
      :flush(core) => answer = plain.flush(core)
      :park(core) => answer = plain.park(core)
    }

    answers.push(names(answer))
  }

  for (core, course) in held { plain.change(core, course, -1) }
  answers
}

fn perform(request: Request, catalog: [Weak<Text>], answers: [List<Text>]) {
  var held = List<Hold>()
  for at, step in request.steps {
    var answer = List<Text>()
    match step {
      :find(core, target) => {
        if take Courses.find(core, catalog[pick_course(catalog.size, target)]) is some(hold) {
          answer.push(Courses.name(hold))
          held.push(hold)
        }
      }
      :give_back(target) => if held.size > 0 { _ = held.remove(Int(target) % held.size) }
      :flush(core) => answer = Courses.flush(core)
      :park(core) => answer = Courses.park(core)
    }

    expect answer.sorted() == answers[at]
  }

  end_request(request.ending)
}

test "any requests, with any endings, give back just what they took" (requests: List<Request>) {
  sim.allow_panics(requests.count(request => request.ending is not :returns))
  var registry = Registry.new(2), plain = Plain.new(2, 64), catalog = List<Weak<Text>>()
  for number, request in requests {
    // Each request brings a new course, which nothing but requests will hold.
    catalog.push(insert_unheld(edit registry.cache, "{number}"))
    plain.insert(number)
    plain.change(0, number, -1)

    answers = predict(edit plain, request.steps, catalog.size)
    with Courses = edit registry {
      expect serve(() => perform(request, catalog, answers)) == request.ending
    }

    for course, weak in catalog {
      expect registry.cache.shared_total(weak) == plain.total(course)
    }

    for core in 0..2 {
      expect registry.cache.is_parked(core) == plain.parked_cores.has(core)
    }

    expect registry.taken.is_empty() and registry.cache.round() == plain.round
    expect registry.cache.shared_writes == plain.shared_writes
  }

  for core in 0..2 {
    expect registry.cache.park(core).sorted() == names(plain.park(core))
  }

  expect registry.close() == []
}
