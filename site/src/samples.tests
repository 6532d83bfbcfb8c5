// Builds the workloads and ladders that the rules are tested on.
import ./jobs { Job, Jobs, Price }
import ./ladder { Interval, Ladder, Rungs }
import ./limits { Limit, Limits, Usage }
import ./workload { Bus, Workload }

// This bus does a mile a day, so a limit in miles is the same number of days.
pub fn bus(visit_cost: Price) -> Bus {
  usage = Usage { miles_a_day: 1, hours_a_day: 1, days_a_week: 7 }
  Bus { name: "Test bus", usage, visit_cost }
}

pub fn job(id: Size, days: Limit, price: Price, included_in: Size? = none) -> Job {
  Job { id, name: "Job {id}", limits: Limits { miles: days }, price, included_in }
}

pub fn workload_of(list: [Job], visit_cost: Price = 100) -> Workload {
  var all = Jobs()
  for next in list {
    all.put(next) catch _ { panic("a job costs more than one that includes it") }
  }

  Workload(bus(visit_cost), all) catch _ { panic("there's no job to plan") }
}

// `steps` says how many times as long each rung is as the one below.
pub fn ladder_of(work: Workload, base: Interval, steps: [Int]) -> Ladder {
  var rungs = Rungs(base)
  for times in steps { rungs.climb(times) }
  Ladder(work, rungs)
}
