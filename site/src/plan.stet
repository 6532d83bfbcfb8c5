// All that the page shows for one sheet.
import ./bill { bill_for, same_jobs_same_bill }
import ./costs { Service, Year, are_services_of, services, year_on }
import ./ladder { Interval, Ladder }
import ./own_clocks { OwnClocks, on_own_clocks }
import ./search { Search, fits }
import ./sheet { Sheet }
import ./workload { Obstacle, Workload, can_all_wait }

// A base interval that was tried, and a year on its cheapest ladder.
pub data Trial { key base: Interval, year: Year }

// `bases` has every base interval that could be chosen, shortest first, and `trials` has those
// that are worth comparing.
pub type Plan {
  pub readonly ladder: Ladder,
  pub readonly services: List<Service>,
  pub readonly year: Year,
  pub readonly own_clocks: OwnClocks,
  pub readonly cheapest: Trial,
  pub readonly bases: List<Interval>,
  pub readonly trials: List<Trial>,
}
  claim are_services_of(@services, @ladder)

pub type Outcome = planned(Plan) | blocked(Obstacle)

// A base that was chosen is passed over if it no longer fits, as when the bus now runs further.
pub fn plan_for(sheet: Sheet) -> Outcome {
  // The ladder is for the bus and the jobs that were entered, so its rules are about those.
  claim if result is :planned(plan) {
    plan.ladder.workload.bus == sheet.bus and plan.ladder.workload.jobs == sheet.jobs
  }

  // Only an empty list, or a job that can't last a day, is left without a plan.
  claim (result is :planned(_))
    == (sheet.jobs.all.size > 0 and can_all_wait(sheet.jobs, sheet.bus.usage, 1))

  // The bases that can be chosen are just those that fit.
  claim if result is :planned(plan) {
    every base: Interval {
      plan.bases.has(base) == fits(base, plan.ladder.workload, sheet.prefers_weeks)
    }
  }

  // A chosen base is used if it fits. Otherwise the one that's shown as the cheapest is.
  claim if result is :planned(plan) {
    if sheet.base is some(chosen) and fits(chosen, plan.ladder.workload, sheet.prefers_weeks) {
      plan.ladder.base() == chosen
    } else {
      plan.ladder.base() == plan.cheapest.base
    }
  }

  // Keeping to one weekday makes every interval whole weeks, as long as every job can wait a week.
  spec keeps_weekday = sheet.prefers_weeks and can_all_wait(sheet.jobs, sheet.bus.usage, 7)
  claim if keeps_weekday and result is :planned(plan) {
    plan.ladder.base() % 7 == 0 and every item in plan.ladder.placed { item.interval % 7 == 0 }
  }

  workload = Workload(sheet.bus, sheet.jobs) catch obstacle { return :blocked(obstacle) }
  search = Search(workload, sheet.prefers_weeks)
  cheapest = search.cheapest_base()
  ladder =
    search.ladder_on(search.bases.first_where(base => sheet.base == some(base)) else cheapest)

  :planned(Plan {
    services: services(ladder),
    year: year_on(ladder),
    own_clocks: on_own_clocks(workload),
    cheapest: trial(search, cheapest),
    bases: search.bases,
    trials: search.shortlist(ladder.base()).map(base => trial(search, base)),
    ladder,
  })
}

pub fn ladder_for(sheet: Sheet) -> Ladder? {
  if plan_for(sheet) is :planned(plan) { plan.ladder } else { none }
}

fn trial(search: Search, base: Interval) -> Trial {
  Trial { base, year: year_on(search.ladder_on(base)) }
}

// The largest service that's due on the day of a visit.
pub fn Plan.service_on(self, day: Size) -> Service {
  require day % @ladder.base() == 0
  claim never panics

  // It's one of the services on the cards, and has just the jobs and charges of that day's bill.
  claim @services.has(result) and result.bill == bill_for(@ladder, day)
  claim day % result.interval == 0
  claim every other in @services { other.rung <= result.rung or day % other.interval != 0 }

  found = @services.last_where(service => day % service.interval == 0) else never

  // The rungs that are due on this day, and on the service's first, are those up to its own.
  prove every days in @ladder.rungs.days { (day % days == 0) == (days <= found.interval) }
  prove every days in @ladder.rungs.days {
    (found.interval % days == 0) == (days <= found.interval)
  }

  proof same_jobs_same_bill(@ladder, day, found.interval)
  found
}

// The days of the visits after day 0, up to and including `last_day`.
pub fn Plan.visit_days(self, last_day: Size) -> List<Size> {
  claim every day: Size {
    result.has(day) == (0 < day <= last_day and day % @ladder.base() == 0)
  }

  claim every i in 1..result.size { result[i - 1] < result[i] }

  base = @ladder.base()
  days = List.filled_by(last_day / base, i => Size((i + 1) * base))
  prove every day: Size {
    if 0 < day <= last_day and day % base == 0 { days[day / base - 1] == day }
  }

  days
}
