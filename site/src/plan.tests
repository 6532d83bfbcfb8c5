import ./bill { bill_for }
import ./examples { Example }
import ./jobs { Job, Money, Price }
import ./samples { Dollars, Drawn, job, packaged_jobs, planned, workload_of }

fn sheet_with(list: [Job], visit_cost: Price) -> Sheet {
  work = workload_of(list, visit_cost: visit_cost)
  Sheet { bus: work.bus, jobs: work.jobs }
}

// On the cheapest ladder, these two jobs are done every 30 and every 60 days.
fn two_jobs() -> Sheet { sheet_with([job(1, 40, 10), job(2, 60, 1000)], 100) }

test "a chosen base is used for as long as it fits" {
  expect planned(two_jobs()).ladder.base() == 30
  expect planned(Sheet { ..two_jobs(), base: 40 }).ladder.base() == 40
  expect planned(Sheet { ..two_jobs(), base: 40 }).cheapest.base == 30
  expect planned(Sheet { ..two_jobs(), base: 41 }).ladder.base() == 30
  expect planned(Sheet { ..two_jobs(), base: 40, prefers_weeks: true }).ladder.base() == 28
}

test "each visit is the largest service that's due" {
  plan = planned(two_jobs())
  expect plan.visit_days(120) == [30, 60, 90, 120]
  expect plan.visit_days(119).map(day => plan.service_on(day).rung) == [0, 1, 0]
}

test "a ladder pays off for every example" {
  plan = planned(each(Example.city, Example.school, Example.coach).sheet())
  expect plan.year.total() < plan.own_clocks.total
  expect plan.year.visits < plan.own_clocks.visits
}

test "the service that's shown for a day has that day's proved bill, on any base" {
  sheet = each(Example.city, Example.school, Example.coach).sheet()
  for base in planned(sheet).bases {
    plan = planned(Sheet { ..sheet, base })
    for day in plan.visit_days(2 * plan.ladder.cycle()) {
      expect plan.service_on(day).bill == bill_for(plan.ladder, day)
    }
  }
}

type Times = Int where 1 <= it <= 4

test "there's no saving or extra cost where the limits already make a ladder" (
  base: Times,
  steps: [Times; 3],
  prices: [u16; 3],
  visit: Dollars,
) {
  limits = [base * steps[0], base * steps[0] * steps[1], base * steps[0] * steps[1] * steps[2]]
  list = List.filled_by(3, id => job(id, limits[id], Money.units(prices[id])))
  plan = planned(sheet_with(list, Money.units(visit * 100)))
  expect plan.year.total() == plan.own_clocks.total
  expect plan.year.visits == plan.own_clocks.visits and plan.year.wasted == 0
}

test "half a dollar is rounded the same way with a ladder and without one" {
  plan = planned(sheet_with([job(1, 1, 65.82), job(2, 3, 65.82), job(3, 3, 65.82)], 0))
  expect (plan.year.total(), plan.own_clocks.total) == (40_041, 40_041)
}

test "each bar is the year that choosing it gives, and none is below the cheapest" (
  drawn: [Drawn; 4],
  visit: Dollars,
  prefers_weeks: Bool,
) {
  sheet = Sheet { ..sheet_with(packaged_jobs(drawn), Money.units(visit * 100)), prefers_weeks }
  plan = planned(sheet)
  expect plan.year == plan.cheapest.year and plan.trials.has(plan.cheapest)
  for bar in plan.trials {
    expect planned(Sheet { ..sheet, base: bar.base }).year == bar.year
    expect bar.year.total() >= plan.year.total()
  }
}

test "each card counts the visits that are its service" (drawn: [Drawn; 5], base: Times) {
  plan = planned(Sheet { ..sheet_with(packaged_jobs(drawn), 10), base })
  visits = plan.visit_days(plan.ladder.cycle()).map(day => plan.service_on(day).rung)
  for service in plan.services {
    expect service.times_a_cycle == visits.count(rung => rung == service.rung)
  }
}
