import ./costs { year_on }
import ./jobs { Job }
import ./slow_costs { least_cost_anyhow, lived_cost }
import ./samples { Dollars, Drawn, drawn_jobs, job, ladder_of, packaged_jobs, workload_of }

fn cheapest(work: Workload, prefers_weeks: Bool = false) -> List<Interval> {
  search = Search(work, prefers_weeks)
  search.ladder_on(search.cheapest_base()).rungs.days
}

test "dear visits are spread out, and dear parts are run to their limits" {
  list = [job(1, 40, 10), job(2, 60, 1000)]
  expect cheapest(workload_of(list, visit_cost: 5000)) == [40]
  expect cheapest(workload_of(list, visit_cost: 100)) == [30, 60]
}

test "when nothing costs anything, the bus comes in as seldom as it can" {
  expect cheapest(workload_of([job(1, 40, 0), job(2, 60, 0)], visit_cost: 0)) == [40]
}

test "whole weeks are used only if every job can wait a week" {
  expect cheapest(workload_of([job(1, 40, 10), job(2, 110, 10)]), prefers_weeks: true) == [35, 105]
  expect cheapest(workload_of([job(1, 7, 10)]), prefers_weeks: true) == [7]
  expect cheapest(workload_of([job(1, 6, 10)]), prefers_weeks: true) == [6]
}

test "limits can be as far apart as a day and twenty years" {
  expect cheapest(workload_of([job(1, 1, 10), job(2, 9_999_999, 9_999_999)])) == [1, 7300]
}

test "a shortlist is short, and has the cheapest base and the chosen one" {
  search = Search(workload_of([job(1, 700, 10), job(2, 1001, 5000)]), prefers_weeks: false)
  shortlist = search.shortlist(chosen: 3)
  expect search.cheapest_base() == 500
  expect shortlist.size <= 43 and shortlist.has(500) and shortlist[0] == 3 and shortlist[1] > 230
}

// Tries every ladder that begins with these steps, and whose top rung is `top`.
fn least_cost(work: Workload, base: Interval, steps: List<Int>, top: Int) -> F64 {
  var least = lived_cost(ladder_of(work, base, steps))
  for times in 2..=work.last_deadline() / top {
    least = min(least, least_cost(work, base, steps + [times], top * times))
  }

  least
}

test "no ladder is cheaper than the one that's found" (drawn: [Drawn; 5], visit: Dollars) {
  work = workload_of(drawn_jobs(drawn), visit_cost: Money.units(visit * 100))
  search = Search(work, prefers_weeks: false)
  found = search.ladder_on(search.cheapest_base())
  least = search.bases.map(base => least_cost(work, base, [], base)).min() else panic("no bases")

  expect (lived_cost(found) - least).abs() < 0.0001
  expect (F64(year_on(found).total()) - least * 3.65).abs() < 0.5001
}

test "every rung of every ladder has a job on it" (drawn: [Drawn; 5]) {
  search = Search(workload_of(drawn_jobs(drawn)), prefers_weeks: false)
  for base in search.bases {
    ladder = search.ladder_on(base)
    expect ladder.base() == base
    expect ladder.rungs.days.all(days => ladder.placed.any(item => item.interval == days))
  }
}

test "what isn't thrown away is what the jobs would cost at their limits" (drawn: [Drawn; 5]) {
  search = Search(workload_of(drawn_jobs(drawn)), prefers_weeks: false)
  at_limits = drawn.sum(next => (F64(next.own_price) + 0.01) * 365.0 / F64(next.life))
  for base in search.bases {
    expect (F64(year_on(search.ladder_on(base)).used) - at_limits).abs() <= 1.5
  }
}

// Tries every ladder on this base that has a job to do at each visit.
fn least_cost_on(work: Workload, base: Interval) -> F64 {
  var least = lived_cost(ladder_of(work, base, []))
  for times in work.first_deadline() / base + 1..=work.last_deadline() / base {
    least = min(least, least_cost(work, base, [times], base * times))
  }

  least
}

test "with discounted packages too, each base gets its cheapest ladder, and the cheapest wins" (
  drawn: [Drawn; 5],
  visit: Dollars,
  prefers_weeks: Bool,
) {
  work = workload_of(packaged_jobs(drawn), visit_cost: Money.units(visit * 100))
  search = Search(work, prefers_weeks)
  best = lived_cost(search.ladder_on(search.cheapest_base()))
  for base in search.bases {
    ladder = search.ladder_on(base)
    expect ladder.rungs.days.all(days => ladder.placed.any(item => item.interval == days))
    expect (lived_cost(ladder) - least_cost_on(work, base)).abs() < 0.0001
    expect (F64(year_on(ladder).total()) - lived_cost(ladder) * 3.65).abs() < 0.5001
    expect best < least_cost(work, base, [], base) + 0.0001
  }
}

test "when no package is discounted, it never pays to do a job below its highest rung" (
  drawn: [Drawn; 4],
  visit: Dollars,
) {
  work = workload_of(drawn_jobs(drawn), visit_cost: Money.units(visit * 100))
  search = Search(work, prefers_weeks: false)
  found = search.ladder_on(search.cheapest_base())
  expect (lived_cost(found) - least_cost_anyhow(work, [])).abs() < 0.0001
}
