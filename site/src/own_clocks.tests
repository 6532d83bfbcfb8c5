import ./jobs { Job, Money }
import ./samples { Dollars, Drawn, drawn_jobs, job, packaged_jobs, workload_of }

test "jobs that happen to fall on the same day share a visit" {
  // Every 300 days there are three of one job and two of the other, in four visits.
  found = on_own_clocks(workload_of([job(1, 100, 200), job(2, 150, 100)]))
  expect found.first_year == [100, 150, 200, 300]
  expect found.visits.to_fixed(3) == "4.867"
  expect found.total == 1460
}

test "a large job resets the clocks of those that it includes, and they aren't charged" {
  found = on_own_clocks(workload_of([
    job(1, 100, 50, included_in: 2),
    job(2, 250, 200, included_in: 3),
    job(3, 365, 1000),
  ]))

  expect found.first_year == [100, 200, 250, 350, 365]
  expect found.total == 5 * 100 + 3 * 50 + 200 + 1000
}

test "jobs cost their exact yearly share, even if their visits never line up" {
  work = workload_of([job(1, 7300, 20_000), job(2, 4999, 4999), job(3, 997, 997)], visit_cost: 0)
  expect on_own_clocks(work).total == 1000 + 365 + 365
  expect on_own_clocks(work).first_year == []
}

// Whether a job above this one, at any depth, is due.
fn is_covered(small: Job, list: [Job], due: [Job]) -> Bool {
  large = list.first_where(it => small.included_in == some(it.id)) else return false
  due.has(large) or is_covered(large, list, due)
}

data Lived { days: Int, visit_days: List<Int>, cents: Int }

// Drives a mile a day and pays each bill, for a year and then until every job is fresh at once.
fn live_through(list: [Job], visit_cost: Money) -> Lived {
  var miles_since = List.filled(list.size, 0)
  var lived = Lived { days: 0, visit_days: [], cents: 0 }
  while lived.days < 365 or miles_since.any(miles => miles > 0) {
    lived.days += 1
    var due = List<Job>()
    for i, it in list {
      miles_since[i] += 1
      if it.limits.miles == miles_since[i] { due.push(it) }
    }

    if due.is_empty() { continue }
    lived.visit_days.push(lived.days)
    lived.cents += visit_cost.units
      + due.filter(it => not is_covered(it, list, due)).sum(it => it.price.units)
    for i, it in list {
      if due.has(it) or is_covered(it, list, due) { miles_since[i] = 0 }
    }
  }

  lived
}

// Limits that divide this have all started over within a century, so the average is exact.
const repeat_days = 2520

const repeating_limits =
  List.filled_by(repeat_days, i => i + 1).filter(days => repeat_days % days == 0)

test "the year with no ladder is what a bus pays that's driven day by day" (
  drawn: [Drawn; 5],
  visit: Dollars,
) {
  list = each(drawn_jobs(drawn), packaged_jobs(drawn)).map(it => {
    days = repeating_limits[drawn[it.id].life - 1]
    job(it.id, days, it.price, included_in: it.included_in)
  })

  work = workload_of(each(list, list.reversed()), visit_cost: Money.units(visit * 100))
  found = on_own_clocks(work)
  lived = live_through(list, work.bus.visit_cost)
  expect found.first_year == lived.visit_days.filter(day => day <= 365)
  expect (found.visits - F64(lived.visit_days.size * 365) / F64(lived.days)).abs() < 0.000_001
  expect (F64(found.total) - F64(lived.cents) * 3.65 / F64(lived.days)).abs() < 0.5001
}

test "visits that take over a century to repeat are averaged to within a hundredth a year" {
  limits = each([97, 101, 103], [37, 41, 43], [7, 499, 503])
  list = List.filled_by(3, id => job(id, limits[id], 10))
  lived = live_through(list, 0)
  exact = F64(lived.visit_days.size * 365) / F64(lived.days)
  expect lived.days > 36_500 and (on_own_clocks(workload_of(list)).visits - exact).abs() < 0.01
}

test "the dearest jobs there can be don't overflow, even if their visits never repeat" {
  list = List.filled_by(100, id => job(id, if id < 97 { 1 } else { 7201 + id }, 9_999_999))
  found = on_own_clocks(workload_of(list, visit_cost: 9_999_999))

  // There are 98 charges a day, and the last three jobs add $1,500,205.38 a year.
  expect found.total == 98 * 365 * 9_999_999 + 1_500_205
}
