import ./ladder { Interval }
import ./samples { Dollars, Drawn, drawn_jobs, job, packaged_jobs, planned, workload_of }
import ./sheet { Sheet }
import ./slow_costs { least_cost_anyhow, lived_cost }

fn plan_of(list: [Job], visit: Dollars = 100, base: Interval? = none) -> Plan {
  work = workload_of(list, visit_cost: Money.units(visit * 100))
  planned(Sheet { bus: work.bus, jobs: work.jobs, base })
}

fn shortened(list: [Job], package: Job, days: Interval) -> List<Job> {
  list.map(it => if it == package {
    job(it.id, days, it.price, included_in: it.included_in)
  } else {
    it
  })
}

test "a package is pointed out even if only another ladder would gain by it" {
  // A rung for job 4 would take the package too, so everything is done at every visit.
  package = job(3, 120, 310)
  list = [
    job(1, 10, 300, included_in: 3),
    job(2, 10, 200, included_in: 3),
    package,
    job(4, 120, 150),
  ]
  expect plan_of(list).ladder.rungs.days == [10]
  expect plan_of(shortened(list, package, 10)).year.total() < plan_of(list).year.total()
  expect bargain_on(plan_of(list), package) == Bargain.possible(500)
}

test "a package that's due as soon as its jobs, or costs as much as they do, is no bargain" {
  package = each(job(3, 10, 310), job(3, 120, 500))
  list = [job(1, 10, 300, included_in: 3), job(2, 10, 200, included_in: 3), package]
  expect bargain_on(plan_of(list), package) is none
}

test "a package isn't advised where it would lose more at larger services than it saves" {
  // It would save $10 at each A service, and lose $90 at each B.
  (inner, outer) = (job(3, 60, 400, included_in: 4), job(4, 360, 490))
  list = [
    job(1, 30, 300, included_in: 3),
    job(2, 30, 200, included_in: 3),
    inner,
    outer,
    job(5, 60, 9000),
    job(6, 360, 9000),
  ]
  plan = plan_of(list)
  expect plan.ladder.rungs.days == [30, 60, 360]
  expect plan_of(shortened(list, outer, 30)).year.total() > plan.year.total()
  expect bargain_on(plan, outer) == Bargain.possible(500)
  expect bargain_on(plan, inner) == Bargain.sure(plan.services[0], 500)
}

// Jobs that are so dear that the ladder has to be 30, 60 and 360 days, with 6, 5 and 1 visits.
fn three_rungs() -> List<Job> { [job(5, 60, 9000), job(6, 360, 9000)] }

test "a package is advised only if it does better than break even over the whole ladder" {
  // At $450, it saves $50 at six visits and loses $60 at five.
  outer = job(4, 360, each(449.99, 450))
  inside = [
    job(1, 30, 300, included_in: 3),
    job(2, 30, 200, included_in: 3),
    job(3, 60, 390, included_in: 4),
  ]
  plan = plan_of(inside + [outer] + three_rungs())
  expect (bargain_on(plan, outer) is some(:sure(_, _))) == (outer.price < 450)
}

test "a package is advised for the first service that pays more than it costs" {
  package = job(3, 360, each(310, 450))
  list = [job(1, 30, 300, included_in: 3), job(2, 60, 200, included_in: 3), package]
  plan = plan_of(list + three_rungs())
  expect bargain_on(plan, package) == Bargain.sure(plan.services[1], 500)
}

test "unless a package is pointed out, no nested schedule is cheaper" (
  drawn: [Drawn; 4],
  visit: Dollars,
) {
  list = packaged_jobs(drawn)
  plan = plan_of(list, visit: visit)
  if list.any(it => bargain_on(plan, it) is not none) { return }
  expect (lived_cost(plan.ladder) - least_cost_anyhow(plan.ladder.workload, [])).abs() < 0.0001
}

test "shortening a limit as advised always saves money" (
  drawn: [Drawn; 6],
  visit: Dollars,
  keeps_base: Bool,
) {
  list = packaged_jobs(drawn)
  base: Interval? = if keeps_base { 1 } else { none }
  plan = plan_of(list, visit: visit, base: base)
  for package in list {
    some(:sure(service, _)) = bargain_on(plan, package) else continue
    after = plan_of(shortened(list, package, service.interval), visit: visit, base: base)
    expect lived_cost(after.ladder) < lived_cost(plan.ladder)
  }
}

test "nothing is pointed out when no package is discounted" (drawn: [Drawn; 5]) {
  list = drawn_jobs(drawn)
  plan = plan_of(list)
  expect list.all(it => bargain_on(plan, it) is none)
}
