import ./bill { bill_for }
import ./examples { Example }
import ./samples { job, workload_of }

// On the cheapest ladder, these two jobs are done every 30 and every 60 days.
fn two_jobs() -> Sheet {
  work = workload_of([job(1, 40, 10), job(2, 60, 1000)])
  Sheet { bus: work.bus, jobs: work.jobs }
}

fn planned(sheet: Sheet) -> Plan {
  :planned(plan) = plan_for(sheet) else panic("there's no plan")
  plan
}

test "a chosen base is used for as long as it fits" {
  expect planned(two_jobs()).ladder.base() == 30
  expect planned(Sheet { ..two_jobs(), base: 40 }).ladder.base() == 40
  expect planned(Sheet { ..two_jobs(), base: 40 }).cheapest.base == 30
  expect planned(Sheet { ..two_jobs(), base: 41 }).ladder.base() == 30
  expect planned(Sheet { ..two_jobs(), base: 40, prefers_weeks: true }).ladder.base() == 28
}

test "each visit is the largest service that's due" {
  plan = planned(two_jobs())
  expect plan.visit_days(120) == [30, 60, 90, 120]
  expect plan.visit_days(119).map(day => plan.service_on(day).rung) == [0, 1, 0]
}

test "a ladder pays off for every example" {
  plan = planned(each(Example.city, Example.school, Example.coach).sheet())
  expect plan.year.total() < plan.own_clocks.total
  expect plan.year.visits < plan.own_clocks.visits
}

test "the service that's shown for a day has that day's proved bill, on any base" {
  sheet = each(Example.city, Example.school, Example.coach).sheet()
  for base in planned(sheet).bases {
    plan = planned(Sheet { ..sheet, base })
    for day in plan.visit_days(2 * plan.ladder.cycle()) {
      expect plan.service_on(day).bill == bill_for(plan.ladder, day)
    }
  }
}
