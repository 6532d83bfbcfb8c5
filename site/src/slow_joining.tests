// A slow model of README.md's rules under "Joining the ladder", followed one visit at a time.
import ./jobs { Job, Jobs, Money }
import ./ladder { Ladder }

// `jobs` has the ids of all that are done.
pub data SlowVisit { day: Int, jobs: List<Size>, total: Money }

fn is_inside(small: Job, large: Job, jobs: Jobs) -> Bool {
  jobs.around(small) is some(around) and (around == large or is_inside(around, large, jobs))
}

// So many visits, of which the first is on day `first` and is the pattern's visit number `place`.
pub fn slow_visits(
  ladder: Ladder,
  dues: [Int],
  first: Int,
  place: Int,
  count: Int,
) -> List<SlowVisit> {
  (base, jobs) = (ladder.base(), ladder.workload.jobs)
  var due = dues.list(), visits = List<SlowVisit>()
  for number in 0..count {
    day = first + number * base
    var needed = List<Job>()
    for i, item in ladder.placed {
      expect due[i] >= day
      if (place + number) * base % item.interval == 0 or due[i] < day + base {
        needed.push(item.job)
      }
    }

    var visit = SlowVisit { day, jobs: [], total: ladder.workload.bus.visit_cost }
    for i, item in ladder.placed {
      is_free = needed.any(large => is_inside(item.job, large, jobs))
      if not is_free and not needed.has(item.job) { continue }
      if not is_free { visit.total += item.job.price }
      visit.jobs.push(item.job.id)
      due[i] = day + item.limit
    }

    visits.push(visit)
  }

  visits
}

// Tries every first day in `firsts`, with every visit of the pattern. It gives the days of the
// first visit and of the first largest service.
pub fn slow_cheapest(ladder: Ladder, dues: [Int], firsts: [Int]) -> (Int, Int) {
  (base, cycle) = (ladder.base(), ladder.cycle())
  fresh = ladder.placed.map(item => Int(item.limit))
  a_cycle = slow_visits(ladder, fresh, base, 1, cycle / base).sum(visit => visit.total)

  var ways = List<(Int, Int, Int)>()
  for first in firsts {
    for place in 1..=cycle / base {
      visits = slow_visits(ladder, dues, first, place, cycle / base - place + 1)
      largest = visits[visits.size - 1].day
      cost = visits.sum(visit => visit.total).units * cycle - a_cycle.units * largest
      ways.push((cost, -first, -largest))
    }
  }

  best = ways.sorted()[0]
  (-best.1, -best.2)
}
