import ./bill { bill_for }
import ./samples { Drawn, drawn_jobs, job, ladder_of, packaged_jobs, workload_of }
import ./search { Search }
import ./slow_joining { SlowVisit, slow_visits }

fn visit_on(route: Route, day: Size) -> SlowVisit {
  bill = route.bill_with_catch_ups(day) else bill_for(route.ladder, day)
  SlowVisit { day, jobs: bill.lines.map(line => line.item.job.id), total: bill.total }
}

// Job 3 includes job 2, which includes job 1. They're done every 20, 40 and 80 days.
fn nested() -> Ladder {
  list = [job(0, 10, 5), job(1, 20, 10, 2), job(2, 40, 50, 3), job(3, 80, 400)]
  ladder_of(workload_of(list), 10, [2, 2, 2])
}

test "a catch-up brings the jobs inside it, at any depth, and they're free" {
  route = Route(nested(), 10, [10, 20, 25, 29])
  expect route.bill_with_catch_ups(10) is none
  expect visit_on(route, 20) == SlowVisit { day: 20, jobs: [0, 1, 2, 3], total: 505 }
  expect route.bill_with_catch_ups(each(30, 40, 80)) is none
}

test "a job that's due on the next visit's day waits for it" {
  route = Route(nested(), 10, [10, 20, 30, 80])
  expect route.stops.map(stop => stop.catch_ups) == [[], [30], [30], []]
}

test "a job isn't caught up again after a larger one's catch-up has done it" {
  route = Route(nested(), 10, [10, 20, 30, 19])
  expect route.stops.map(stop => stop.catch_ups) == [[], [10], [10], [10]]
}

test "the visits are those of a bus that's taken one visit at a time" (
  drawn: [Drawn; 5],
  is_packaged: Bool,
  shares: [u8; 5],
  pick: u8,
  place: u8,
) {
  work = workload_of(if is_packaged { packaged_jobs(drawn) } else { drawn_jobs(drawn) })
  ladder = Search(work, false).ladder_on(1 + pick % work.first_deadline())
  (base, count) = (ladder.base(), 2 * ladder.cycle() / ladder.base())
  from = Size(place * base)
  dues = List.filled_by(5, i => Size(from + shares[i] % (ladder.placed[i].limit + 1)))
  route = Route(ladder, from, dues)
  slow = slow_visits(ladder, dues.map(due => Int(due)), from, place, count)

  for visit in slow {
    expect visit_on(route, visit.day) == visit
    for stop in route.stops {
      days = slow.filter(it => it.jobs.has(stop.item.job.id)).map(it => it.day)
      expect stop.next_visit(from) == days[0]
      expect stop.last_visit(from, visit.day) == days.last_where(day => day < visit.day)
    }
  }
}
