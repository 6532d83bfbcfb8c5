// Finds the cheapest ladder on every base interval.
//
// The jobs on a rung are those that can wait for it but not for the next one. So the cheapest way
// to go on from a rung doesn't depend on the rungs below, and one pass from the longest interval
// down to the shortest settles every base at once.
import ./costs { dollars }
import ./jobs { Money }
import ./ladder { Interval, Ladder, Rungs }
import ./workload { Workload, can_all_wait }

// Costs that differ by less than this many dollars a day are a tie.
const tie = 0.000_000_01

// The cheapest way to go on from a rung. `cost` is in dollars a day, for the jobs on that rung and
// above it, and the next rung is `times` as long.
data Climb { cost: F64, times: Int? = none }

// Whether the bus can come in every `base` days. No job may be due sooner, and the base has to be
// whole weeks if those are preferred, unless a job can't wait a week.
pub spec fn fits(base: Interval, workload: Workload, prefers_weeks: Bool) -> Bool {
  (jobs, usage) = (workload.jobs, workload.bus.usage)
  can_all_wait(jobs, usage, base)
    and (base % 7 == 0 or not prefers_weeks or not can_all_wait(jobs, usage, 7))
}

// `bases` has the intervals that were tried, shortest first. `climbs` is indexed by days.
pub type Search { workload: Workload, pub readonly bases: List<Interval>, climbs: List<Climb> }

pub fn Search.new(workload: Workload, prefers_weeks: Bool) -> Search {
  // Every base that fits is tried, and no other.
  claim every base: Interval {
    result.bases.has(base) == fits(base, workload, prefers_weeks)
  }

  longest = workload.first_deadline()
  step = if prefers_weeks and longest >= 7 { 7 } else { 1 }
  bases = List.filled_by(longest / step, i => Interval((i + 1) * step))
  prove every base: Interval {
    if base <= longest and base % step == 0 { bases[base / step - 1] == base }
  }

  Search { workload, bases, climbs: cheapest_climbs(workload) }
}

// For each number of days, the price of the jobs that can wait at least that long. A job that
// includes others counts for what it adds to their prices, since it saves charging for them.
fn prices_from(workload: Workload) -> List<F64> {
  var cents = List.filled(workload.last_deadline() + 1, Money.units(0))
  for need in workload.needs {
    cents[need.deadline] += need.job.price - workload.jobs.inside(need.job).sum(job => job.price)
  }

  for days in reverse 1..cents.size { cents[days - 1] += cents[days] }
  cents.map(dollars)
}

fn cheapest_climbs(workload: Workload) -> List<Climb> {
  prices = prices_from(workload)
  deadlines = Set.of(workload.needs.map(need => need.deadline))
  var climbs = List.filled(prices.size, Climb { cost: 0.0 })
  var soonest = prices.size

  for days in reverse 1..prices.size {
    if deadlines.has(days) { soonest = days }
    var best = Climb { cost: prices[days] / F64(days) }

    // The next rung has to be past the soonest deadline, or this one would have no job.
    for times in soonest / days + 1..=(prices.size - 1) / days {
      next = days * times
      cost = (prices[days] - prices[next]) / F64(days) + climbs[next].cost
      if cost < best.cost - tie { best = Climb { cost, times } }
    }

    climbs[days] = best
  }

  climbs
}

// The cheapest ladder that brings the bus in every `base` days.
pub fn Search.ladder_on(self, base: Interval) -> Ladder {
  claim result.base() == base and result.workload == @workload

  var rungs = Rungs(base)
  while @climbs[rungs.top()].times is some(times) { rungs.climb(times) }
  Ladder(@workload, rungs)
}

fn Search.cost_a_day(self, base: Interval) -> F64 {
  dollars(@workload.bus.visit_cost) / F64(base) + @climbs[base].cost
}

// A tie goes to the longer base, which has fewer visits.
fn Search.cheapest_of(self, bases: [Interval]) -> Interval {
  var best = bases[bases.size - 1]
  for base in reverse bases {
    if @cost_a_day(base) < @cost_a_day(best) - tie { best = base }
  }

  best
}

pub fn Search.cheapest_base(self) -> Interval { @cheapest_of(@bases) }

// A chart has room for about this many bases.
const shortlist_size = 42

// The bases that are worth comparing, shortest first, with `chosen` among them. Very short ones
// would dwarf the rest, so they're left out unless one is the cheapest. If there are still too
// many, each run of neighbors gives its cheapest.
pub fn Search.shortlist(self, chosen: Interval) -> List<Interval> {
  shortest = min(@cheapest_base(), @bases[@bases.size / 3])
  serious = @bases.filter(base => base >= shortest)
  var picked = List<Interval>()
  for run in serious.chunks(serious.size.ceil_div(shortlist_size)) {
    picked.push(@cheapest_of(run))
  }

  if not picked.has(chosen) { picked.push(chosen) }
  picked.sorted()
}
