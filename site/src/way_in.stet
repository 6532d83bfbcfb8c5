// Finds the cheapest way to join the ladder. Days are counted from today, and timetable.stet puts
// the answer on the calendar.
//
// A way in is priced without going through its visits. It pays for their services, and each job
// adds at most one catch-up of its own, at the last visit before it's due.
import ./costs { Service, services }
import ./jobs { Job, Money }
import ./ladder { Ladder }

// The first visit is `wait` days away. It's so many visits before a largest service.
pub data WayIn { wait: Size, visits_before_largest: Size }

// `dues` has the days until each job on the ladder is due.
pub fn longest_wait(ladder: Ladder, dues: [Size]) -> Size {
  claim every wait: Size {
    (wait <= result) == (wait <= ladder.base() and every due in dues { wait <= due })
  }

  min(ladder.base(), dues.min() else ladder.base())
}

// `every_so_many` is the job's interval in visits, and `larger_due` is the soonest day on which one
// that includes it is due. `extras` has what catching it up adds to each service's bill.
data Candidate { due: Size, larger_due: Size?, every_so_many: Size, extras: List<Money> }

fn candidates(ladder: Ladder, cards: [Service], dues: [Size]) -> List<Candidate> {
  List.filled_by(dues.size, i => {
    item = ladder.placed[i]
    Candidate {
      due: dues[i],
      larger_due: soonest_around(item.job, ladder, dues),
      every_so_many: item.interval / ladder.base(),
      extras: cards.map(card => {
        item.job.price - card.bill.charged_inside(item.job, ladder.workload.jobs)
      }),
    }
  })
}

fn soonest_around(job: Job, ladder: Ladder, dues: [Size]) -> Size? {
  large = try ladder.placed.find_where(item => item.job.includes(job))
  min(dues[large], soonest_around(ladder.placed[large].job, ladder, dues) else dues[large])
}

// The cheapest whose wait is from `shortest` to `longest`. A tie goes to the later first visit, and
// then to the later largest service.
pub fn cheapest_way_in(ladder: Ladder, dues: [Size], shortest: Size, longest: Size) -> WayIn {
  require dues.size == ladder.placed.size and shortest <= longest <= longest_wait(ladder, dues)
  claim shortest <= result.wait <= longest
  claim result.visits_before_largest < ladder.cycle() / ladder.base()

  (base, cycle, cards) = (ladder.base(), ladder.cycle(), services(ladder))
  jobs = candidates(ladder, cards, dues)

  // The pattern reads the same backward, so this has the rung of each visit before a largest one.
  rungs: List<Size> = List.filled_by(cycle / base, before => {
    cards.find_last_where(card => before * base % card.interval == 0) else panic("A is always due")
  })

  a_cycle = rungs.sum(rung => cards[rung].bill.total)
  var best = WayIn { wait: shortest, visits_before_largest: 0 }, lowest = Int.max_value()
  for wait in shortest..=longest {
    var on_services = Money.units(0)
    for before, rung in rungs {
      on_services += cards[rung].bill.total
      way_in = WayIn { wait, visits_before_largest: before }
      bills = on_services + jobs.sum(job => job.extra(way_in, base, rungs))

      // It's multiplied by the cycle, so that the daily cost is exact and a tie is a tie.
      cost = bills.units * cycle - a_cycle.units * (wait + before * base)
      if cost <= lowest { (best, lowest) = (way_in, cost) }
    }
  }

  best
}

// There's none if the ladder comes to the job in time, or a larger one is caught up as soon.
fn Candidate.extra(self, way_in: WayIn, base: Int, rungs: [Size]) -> Money {
  last_chance = (@due - way_in.wait) / base
  if last_chance >= way_in.visits_before_largest % @every_so_many { return 0 }
  if @larger_due is some(due) and (due - way_in.wait) / base <= last_chance { return 0 }
  @extras[rungs[way_in.visits_before_largest - last_chance]]
}
