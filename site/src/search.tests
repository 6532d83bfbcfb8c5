import ./bill { bill_for }
import ./costs { year_on }
import ./jobs { Job, Price }
import ./samples { job, ladder_of, workload_of }

fn cheapest(work: Workload, prefers_weeks: Bool = false) -> List<Interval> {
  search = Search(work, prefers_weeks)
  search.ladder_on(search.cheapest_base()).rungs.days
}

test "dear visits are spread out, and dear parts are run to their limits" {
  list = [job(1, 40, 10), job(2, 60, 1000)]
  expect cheapest(workload_of(list, visit_cost: 5000)) == [40]
  expect cheapest(workload_of(list, visit_cost: 100)) == [30, 60]
}

test "when nothing costs anything, the bus comes in as seldom as it can" {
  expect cheapest(workload_of([job(1, 40, 0), job(2, 60, 0)], visit_cost: 0)) == [40]
}

test "whole weeks are used only if every job can wait a week" {
  expect cheapest(workload_of([job(1, 40, 10), job(2, 110, 10)]), prefers_weeks: true) == [35, 105]
  expect cheapest(workload_of([job(1, 7, 10)]), prefers_weeks: true) == [7]
  expect cheapest(workload_of([job(1, 6, 10)]), prefers_weeks: true) == [6]
}

test "limits can be as far apart as a day and twenty years" {
  expect cheapest(workload_of([job(1, 1, 10), job(2, 9_999_999, 9_999_999)])) == [1, 7300]
}

test "a shortlist is short, and has the cheapest base and the chosen one" {
  search = Search(workload_of([job(1, 700, 10), job(2, 1001, 5000)]), prefers_weeks: false)
  shortlist = search.shortlist(chosen: 3)
  expect search.cheapest_base() == 500
  expect shortlist.size <= 43 and shortlist.has(500) and shortlist[0] == 3 and shortlist[1] > 230
}

type Few = Int where 0 <= it <= 4
type Life = Int where 1 <= it <= 48
type Dollars = Int where 0 <= it <= 500

// `larger` picks one of the later jobs to be included in, or none if it's 0.
data Drawn { life: Life, own_price: Dollars, larger: Few }

// Each job's price covers those that it includes.
fn drawn_jobs(drawn: [Drawn]) -> List<Job> {
  var list = List<Job>()
  for id, next in drawn {
    inside = list.filter(small => small.included_in == some(id)).sum(small => small.price)
    price = Price(inside + Money.units(next.own_price * 100 + 1))
    included_in: Size? = if next.larger > 0 { id + next.larger } else { none }
    list.push(job(id, next.life, price, included_in: included_in))
  }

  list
}

// Pays for every visit of one cycle, and returns the cents for a day.
fn lived_cost(ladder: Ladder) -> F64 {
  var cents = 0
  for day in 1..=ladder.cycle() {
    if ladder.placed.any(item => item.is_done_on(day)) {
      cents += bill_for(ladder, day).total.units
    }
  }

  F64(cents) / F64(ladder.cycle())
}

// Tries every ladder that begins with these steps, and whose top rung is `top`.
fn least_cost(work: Workload, base: Interval, steps: List<Int>, top: Int) -> F64 {
  var least = lived_cost(ladder_of(work, base, steps))
  for times in 2..=work.last_deadline() / top {
    least = min(least, least_cost(work, base, steps + [times], top * times))
  }

  least
}

test "no ladder is cheaper than the one that's found" (drawn: [Drawn; 5], visit: Dollars) {
  work = workload_of(drawn_jobs(drawn), visit_cost: Money.units(visit * 100))
  search = Search(work, prefers_weeks: false)
  found = search.ladder_on(search.cheapest_base())
  least = search.bases.map(base => least_cost(work, base, [], base)).min() else panic("no bases")

  expect (lived_cost(found) - least).abs() < 0.0001
  expect (F64(year_on(found).total()) - least * 3.65).abs() < 0.5001
}

test "every rung of every ladder has a job on it" (drawn: [Drawn; 5]) {
  search = Search(workload_of(drawn_jobs(drawn)), prefers_weeks: false)
  for base in search.bases {
    ladder = search.ladder_on(base)
    expect ladder.base() == base
    expect ladder.rungs.days.all(days => ladder.placed.any(item => item.interval == days))
  }
}

test "what isn't thrown away is what the jobs would cost at their limits" (drawn: [Drawn; 5]) {
  search = Search(workload_of(drawn_jobs(drawn)), prefers_weeks: false)
  at_limits = drawn.sum(next => (F64(next.own_price) + 0.01) * 365.0 / F64(next.life))
  for base in search.bases {
    expect (F64(year_on(search.ladder_on(base)).used) - at_limits).abs() <= 1.5
  }
}
