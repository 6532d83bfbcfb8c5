// Builds the dates, workloads, ladders and plans that the rules are tested on.
import time { Date }
import ./jobs { Job, Jobs, Money, Price }
import ./ladder { Interval, Ladder, Rungs }
import ./limits { Limit, Limits, Usage }
import ./plan { Plan, plan_for }
import ./sheet { Sheet }
import ./workload { Bus, Workload }

pub fn on(date: Str) -> Date { Date.parse(date) else panic("that isn't a date") }

pub fn planned(sheet: Sheet) -> Plan {
  :planned(plan) = plan_for(sheet) else panic("there's no plan")
  plan
}

// This bus does a mile a day, so a limit in miles is the same number of days.
pub fn bus(visit_cost: Price) -> Bus {
  usage = Usage { miles_a_day: 1, hours_a_day: 1, days_a_week: 7 }
  Bus { name: "Test bus", usage, visit_cost }
}

pub fn job(id: Size, days: Limit, price: Price, included_in: Size? = none) -> Job {
  Job { id, name: "Job {id}", limits: Limits { miles: days }, price, included_in }
}

pub fn workload_of(list: [Job], visit_cost: Price = 100) -> Workload {
  var all = Jobs()
  for next in list {
    all.put(next) catch _ { panic("a job costs more than one that includes it") }
  }

  Workload(bus(visit_cost), all) catch _ { panic("there's no job to plan") }
}

// `steps` says how many times as long each rung is as the one below.
pub fn ladder_of(work: Workload, base: Interval, steps: [Int]) -> Ladder {
  var rungs = Rungs(base)
  for times in steps { rungs.climb(times) }
  Ladder(work, rungs)
}

type Few = Int where 0 <= it <= 4
type Life = Int where 1 <= it <= 48
pub type Dollars = Int where 0 <= it <= 500

// `larger` picks one of the later jobs to be included in, or none if it's 0.
pub data Drawn { life: Life, own_price: Dollars, larger: Few }

// Each job's price covers those that it includes.
pub fn drawn_jobs(drawn: [Drawn]) -> List<Job> {
  var list = List<Job>()
  for id, next in drawn {
    inside = list.filter(small => small.included_in == some(id)).sum(small => small.price)
    price = Price(inside + Money.units(next.own_price * 100 + 1))
    included_in: Size? = if next.larger > 0 { id + next.larger } else { none }
    list.push(job(id, next.life, price, included_in: included_in))
  }

  list
}

// The jobs crowd into packages, and most of those cost less than the jobs in them would apart.
pub fn packaged_jobs(drawn: [Drawn]) -> List<Job> {
  var list = List<Job>()
  for id, next in drawn {
    dearest = list.filter(small => small.included_in == some(id)).map(small => small.price).max()
    price = match dearest {
      some(inside) => Price(inside + Money.units(next.own_price * 20 + 1))
      none => Price(Money.units((next.own_price + 50) * 100))
    }

    larger = min(id + next.larger, drawn.size - 1)
    included_in: Size? = if larger > id { larger } else { none }
    list.push(job(id, next.life, price, included_in: included_in))
  }

  list
}
