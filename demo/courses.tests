import sim
import tasks

type Ending = returns | panics | runs_out_of_time | runs_out_of_memory

const limits = tasks.Limits { cpu: :total(100ms), memory: 1 << 20 }

fn end_request(ending: Ending) {
  match ending {
    :returns => {}
    :panics => panic("the request has a bug")
    :runs_out_of_time => loop {}
    :runs_out_of_memory => {
      var pages = List<Text>()
      loop { pages.push("x".repeat(4096)) }
    }
  }
}

// Runs a request under the limits, and says how it really ended.
fn serve(request: concurrent fn()) -> Ending {
  tasks.isolated(limits, f: request) catch tasks.StopReport(report) {
    return match report.reason {
      :panic => :panics
      :cpu => :runs_out_of_time
      :memory => :runs_out_of_memory
      :canceled | :shutdown => panic("nothing cancels a request")
    }
  }

  :returns
}

test "a request's course is handed back once, however the request ends" {
  ending = each(Ending.all)
  sim.allow_panics(1)
  var registry = Registry.new(1)
  with Courses = edit registry {
    first = Courses.insert("A")
    a = first.weak()
    expect serve(() => {
      ref = Courses.find(0, a) else panic("A is held")
      expect Courses.name(ref) == "A"
      end_request(ending)
      Courses.release(0, ref)
    }) == ending

    Courses.release(0, first)
    expect Courses.park(0) == ["A"]
  }

  expect registry.close() == []
}
