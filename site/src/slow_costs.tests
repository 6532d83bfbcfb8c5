// Slow, plain ways to price a schedule, for checking the search.
import ./bill { bill_for }
import ./ladder { Ladder }
import ./workload { Workload }

// Pays for every visit of one cycle, and returns the cents for a day.
pub fn lived_cost(ladder: Ladder) -> F64 {
  var cents = 0
  for day in 1..=ladder.cycle() {
    if ladder.placed.any(item => item.is_done_on(day)) {
      cents += bill_for(ladder, day).total.units
    }
  }

  F64(cents) / F64(ladder.cycle())
}

// The cents for a day, when each job is done at the interval in its position. Ids are positions.
fn cost_at(work: Workload, intervals: [Int]) -> F64 {
  cycle = intervals.max() else panic("there are jobs")
  var cents = 0
  for day in 1..=cycle {
    due = work.jobs.all.filter(it => day % intervals[it.id] == 0)
    if not due.is_empty() { cents += work.bus.visit_cost.units }
    for small in due {
      if due.all(large => small.included_in != some(large.id)) { cents += small.price.units }
    }
  }

  F64(cents) / F64(cycle)
}

// Tries every way to give the remaining jobs intervals that nest, however early that does them.
pub fn least_cost_anyhow(work: Workload, intervals: List<Int>) -> F64 {
  next = work.jobs.all.get(intervals.size) else return cost_at(work, intervals)
  inside = work.jobs.inside(next).map(small => intervals[small.id])
  var least = 1.0e18
  for days in 1..=(next.limits.miles else panic("samples have miles")) {
    is_nested = intervals.all(other => other % days == 0 or days % other == 0)
    if is_nested and inside.all(other => other <= days) {
      least = min(least, least_cost_anyhow(work, intervals + [days]))
    }
  }

  least
}
