// What a ladder costs in an average year, and how much of that is useful life thrown away.
import ./bill { Bill, Line, bill_for }
import ./jobs { Money }
import ./ladder { Interval, Ladder, Placed }

pub const days_a_year = 365

pub fn dollars(money: Money) -> F64 { F64(money.units) / 100.0 }

// One kind of visit. It does the jobs on its own rung and on every rung below.
pub data Service { key rung: Size, interval: Interval, times_a_cycle: Int, bill: Bill }

// Whether there's a service for each rung, from the lowest, with the bill of that rung's first day.
pub spec fn are_services_of(list: [Service], ladder: Ladder) -> Bool {
  list.size == ladder.rungs.days.size and every i, service in list {
    service.rung == i
      and service.interval == ladder.rungs.days[i]
      and service.bill == bill_for(ladder, service.interval)
  }
}

pub fn services(ladder: Ladder) -> List<Service> {
  claim are_services_of(result, ladder)

  List.filled_by(ladder.rungs.days.size, rung => {
    interval = ladder.rungs.days[rung]

    // When the next rung is due too, the visit counts as that larger service and not as this one.
    replaced = ladder.rungs.days.get(rung + 1).map(next => ladder.cycle() / next) else 0
    times_a_cycle = ladder.cycle() / interval - replaced
    Service { rung, interval, times_a_cycle, bill: bill_for(ladder, interval) }
  })
}

// The part of a job's life that's left when it's done again, from 0 to 1.
pub fn life_left(item: Placed) -> F64 { F64(item.limit - item.interval) / F64(item.limit) }

// Shares out `paid` among a job and those that it includes, and adds the unused part of each share
// to `wasted`. An included job's share is its own price, and the large job keeps the rest. If the
// large job costs less than they would, they split its price and it keeps nothing.
fn add_waste(edit wasted: Map<Size, F64>, lines: [Line], large: Placed, paid: F64, times: F64) {
  inside = lines.filter(line => large.job.includes(line.item.job))
  separately = dollars(inside.sum(line => line.item.job.price))
  passed_on = min(paid, separately)
  wasted.get_or_insert(large.job.id, 0.0) += (paid - passed_on) * life_left(large) * times

  for line in inside {
    if line.item.job.price == 0 { continue }
    share = passed_on * dollars(line.item.job.price) / separately
    add_waste(edit wasted, lines, line.item, share, times)
  }
}

// The dollars of useful life that are thrown away in a year, by each job's id.
pub fn waste_by_job(ladder: Ladder) -> Map<Size, F64> {
  var wasted = Map.of(ladder.placed, item => (item.job.id, 0.0))
  for service in services(ladder) {
    times = F64(service.times_a_cycle * days_a_year) / F64(ladder.cycle())
    for line in service.bill.lines {
      if line.is_included { continue }
      add_waste(edit wasted, service.bill.lines, line.item, dollars(line.charge()), times)
    }
  }

  wasted
}

// An average year, in whole dollars. The jobs' cost is split into life that's `used` and `wasted`.
pub data Year { visits: F64, off_road: Int, used: Int, wasted: Int }

pub fn Year.total(self) -> Int { @off_road + @used + @wasted }

// Averages the visits and bills of so many days. `used` takes up the rounding, so that the parts
// that are shown add up to the total.
pub fn Year.over(days: Int, visits: Int, visit_cost: Money, total: Money, wasted: F64) -> Year {
  off_road = dollars_a_year(visit_cost * visits, days)
  on_jobs = dollars_a_year(total, days) - off_road
  whole_wasted = min(whole_dollars(wasted), on_jobs)
  visits_a_year = F64(visits * days_a_year) / F64(days)
  Year { visits: visits_a_year, off_road, used: on_jobs - whole_wasted, wasted: whole_wasted }
}

pub fn dollars_a_year(spent: Money, days: Int) -> Int {
  (spent.units * days_a_year + days * 50) / (days * 100)
}

pub fn whole_dollars(amount: F64) -> Int {
  amount.round().to_int() else panic("prices are bounded")
}

pub fn year_on(ladder: Ladder) -> Year {
  Year.over(
    days: ladder.cycle(),
    visits: ladder.cycle() / ladder.base(),
    visit_cost: ladder.workload.bus.visit_cost,
    total: services(ladder).sum(service => service.bill.total * service.times_a_cycle),
    wasted: waste_by_job(ladder).values().sum(),
  )
}
