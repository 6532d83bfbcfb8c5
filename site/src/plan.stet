// All that the page shows for one sheet.
import ./costs { Service, Year, services, year_on }
import ./ladder { Interval, Ladder }
import ./own_clocks { OwnClocks, on_own_clocks }
import ./search { Search, fits }
import ./sheet { Sheet }
import ./workload { Obstacle, Workload, can_all_wait }

// A base interval that was tried, and a year on its cheapest ladder.
pub data Trial { key base: Interval, year: Year }

// `bases` has every base interval that could be chosen, shortest first, and `trials` has those
// that are worth comparing.
pub data Plan {
  ladder: Ladder,
  services: List<Service>,
  year: Year,
  own_clocks: OwnClocks,
  cheapest: Trial,
  bases: List<Interval>,
  trials: List<Trial>,
}

pub type Outcome = planned(Plan) | blocked(Obstacle)

// A base that was chosen is passed over if it no longer fits, as when the bus now runs further.
pub fn plan_for(sheet: Sheet) -> Outcome {
  // The ladder is for the bus and the jobs that were entered, so its rules are about those.
  claim if result is :planned(plan) {
    plan.ladder.workload.bus == sheet.bus and plan.ladder.workload.jobs == sheet.jobs
  }

  // Only an empty list, or a job that can't last a day, is left without a plan.
  claim (result is :planned(_))
    == (sheet.jobs.all.size > 0 and can_all_wait(sheet.jobs, sheet.bus.usage, 1))

  // The bases that can be chosen are just those that fit.
  claim if result is :planned(plan) {
    every base: Interval {
      plan.bases.has(base) == fits(base, plan.ladder.workload, sheet.prefers_weeks)
    }
  }

  // A chosen base is used if it fits. Otherwise the one that's shown as the cheapest is.
  claim if result is :planned(plan) {
    if sheet.base is some(chosen) and fits(chosen, plan.ladder.workload, sheet.prefers_weeks) {
      plan.ladder.base() == chosen
    } else {
      plan.ladder.base() == plan.cheapest.base
    }
  }

  // Keeping to one weekday makes every interval whole weeks, as long as every job can wait a week.
  spec keeps_weekday = sheet.prefers_weeks and can_all_wait(sheet.jobs, sheet.bus.usage, 7)
  claim if keeps_weekday and result is :planned(plan) {
    plan.ladder.base() % 7 == 0 and every item in plan.ladder.placed { item.interval % 7 == 0 }
  }

  workload = Workload(sheet.bus, sheet.jobs) catch obstacle { return :blocked(obstacle) }
  search = Search(workload, sheet.prefers_weeks)
  cheapest = search.cheapest_base()
  ladder =
    search.ladder_on(search.bases.first_where(base => sheet.base == some(base)) else cheapest)

  :planned(Plan {
    services: services(ladder),
    year: year_on(ladder),
    own_clocks: on_own_clocks(workload),
    cheapest: trial(search, cheapest),
    bases: search.bases,
    trials: search.shortlist(ladder.base()).map(base => trial(search, base)),
    ladder,
  })
}

fn trial(search: Search, base: Interval) -> Trial {
  Trial { base, year: year_on(search.ladder_on(base)) }
}

// The largest service that's due on the day of a visit.
pub fn Plan.service_on(self, day: Size) -> Service {
  @services.last_where(service => day % service.interval == 0) else panic("there's no visit then")
}

// The days of the visits after day 0, up to and including `last_day`.
pub fn Plan.visit_days(self, last_day: Size) -> List<Size> {
  List.filled_by(last_day / @ladder.base(), i => Size((i + 1) * @ladder.base()))
}
