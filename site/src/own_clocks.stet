// What happens without a ladder, when each job is done on the very day that it falls due. To be a
// fair comparison, jobs that happen to meet share a visit, and included jobs are still free.
import ./costs { days_a_year, dollars_a_year }
import ./jobs { Money }
import ./workload { Workload }

// The pattern of visits may take ages to repeat. If it hasn't by now, they're averaged over this.
const horizon = 100 * days_a_year

// `visits` and `total` are for an average year, and `first_year` has the days of the first one's.
pub data OwnClocks { visits: F64, total: Int, first_year: List<Int> }

// `larger` is the position of the job that includes this one. `period` is the limit of the largest
// job above it, which resets this one too, so that its charges repeat after that many days.
data Clock {
  limit: Int,
  price: Money,
  larger: Size?,
  period: Int,
  paid_a_period: Money = 0,
  last_done: Int = 0,
}

fn Clock.due(self) -> Int { @last_done + @limit }

// What the job costs on average in so many days. It's exact for a whole number of periods.
fn Clock.paid_in(self, days: Int) -> Money { Money.units(@paid_a_period.units * days / @period) }

// A job comes after any that includes it, since that one costs more.
fn clocks_for(workload: Workload) -> List<Clock> {
  needs = workload.needs.sorted_by(need => -need.job.price.units)
  var clocks = List<Clock>()
  for need in needs {
    larger = needs.find_where(other => other.job.includes(need.job))
    period = larger.map(position => clocks[position].period) else need.limit
    clocks.push(Clock { limit: need.limit, price: need.job.price, larger, period })
  }

  clocks
}

// Does the jobs that are due on `day`.
fn visit(edit clocks: List<Clock>, day: Int) {
  for i in 0..clocks.size {
    is_included = clocks[i].larger is some(larger) and clocks[larger].last_done == day
    edit clock = clocks[i]
    if not is_included and clock.due() > day { continue }
    if not is_included and day <= clock.period { clock.paid_a_period += clock.price }
    clock.last_done = day
  }
}

pub fn on_own_clocks(workload: Workload) -> OwnClocks {
  var clocks = clocks_for(workload), first_year = List<Int>()
  var day = 0, visits = 0

  loop {
    day = clocks.map(clock => clock.due()).min() else panic("a workload has jobs")
    visit(edit clocks, day)
    visits += 1
    if day <= days_a_year { first_year.push(day) }

    has_started_over = clocks.all(clock => clock.last_done == day)
    if day >= horizon or (has_started_over and day >= days_a_year) { break }
  }

  visits_a_year = F64(visits * days_a_year) / F64(day)

  // This is rounded just as a ladder's year is, so that equal costs never show as a saving or a
  // loss.
  spent = clocks.sum(clock => clock.paid_in(day)) + workload.bus.visit_cost * visits
  OwnClocks { visits: visits_a_year, total: dollars_a_year(spent, day), first_year }
}
