// What happens without a ladder, when each job is done on the very day that it falls due. To be a
// fair comparison, jobs that happen to meet share a visit, and included jobs are still free.
import ./costs { days_a_year, dollars, whole_dollars }
import ./workload { Workload }

// The pattern of visits may take ages to repeat. If it hasn't by now, they're averaged over this.
const horizon = 100 * days_a_year

// `visits` and `total` are for an average year, and `first_year` has the days of the first one's.
pub data OwnClocks { visits: F64, total: Int, first_year: List<Int> }

// `larger` is the position of the job that includes this one. `period` is the limit of the largest
// job above it, which resets this one too, so that its charges repeat after that many days.
data Clock { limit: Int, price: F64, larger: Size?, period: Int, last_done: Int = 0 }

fn Clock.due(self) -> Int { @last_done + @limit }

// A job comes after any that includes it, since that one costs more.
fn clocks_for(workload: Workload) -> List<Clock> {
  needs = workload.needs.sorted_by(need => -need.job.price.units)
  var clocks = List<Clock>()
  for need in needs {
    larger = needs.find_where(other => other.job.includes(need.job))
    period = larger.map(position => clocks[position].period) else need.limit
    clocks.push(Clock { limit: need.limit, price: dollars(need.job.price), larger, period })
  }

  clocks
}

// Does the jobs that are due on `day`, and returns what their charges add to an average day.
fn visit(edit clocks: List<Clock>, day: Int) -> F64 {
  var cost_a_day = 0.0
  for i in 0..clocks.size {
    is_included = clocks[i].larger is some(larger) and clocks[larger].last_done == day
    edit clock = clocks[i]
    if not is_included and clock.due() > day { continue }
    if not is_included and day <= clock.period { cost_a_day += clock.price / F64(clock.period) }
    clock.last_done = day
  }

  cost_a_day
}

pub fn on_own_clocks(workload: Workload) -> OwnClocks {
  var clocks = clocks_for(workload), first_year = List<Int>()
  var day = 0, visits = 0, jobs_a_day = 0.0

  loop {
    day = clocks.map(clock => clock.due()).min() else panic("a workload has jobs")
    jobs_a_day += visit(edit clocks, day)
    visits += 1
    if day <= days_a_year { first_year.push(day) }

    has_started_over = clocks.all(clock => clock.last_done == day)
    if day >= horizon or (has_started_over and day >= days_a_year) { break }
  }

  visits_a_year = F64(visits * days_a_year) / F64(day)
  total = visits_a_year * dollars(workload.bus.visit_cost) + jobs_a_day * F64(days_a_year)
  OwnClocks { visits: visits_a_year, total: whole_dollars(total), first_year }
}
