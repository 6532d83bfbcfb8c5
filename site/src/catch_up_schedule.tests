import ./bill { bill_for }
import ./samples { Drawn, drawn_jobs, job, ladder_of, packaged_jobs, workload_of }
import ./search { Search }
import ./slow_joining { SlowVisit, slow_visits }

fn visit_on(schedule: CatchUpSchedule, day: Size) -> SlowVisit {
  bill = schedule.bill_with_catch_ups(day) else bill_for(schedule.ladder, day)
  SlowVisit { day, jobs: bill.lines.map(line => line.item.job.id), total: bill.total }
}

// Job 3 includes job 2, which includes job 1. They're done every 20, 40 and 80 days.
fn nested() -> Ladder {
  list = [job(0, 10, 5), job(1, 20, 10, 2), job(2, 40, 50, 3), job(3, 80, 400)]
  ladder_of(workload_of(list), 10, [2, 2, 2])
}

test "a catch-up brings the jobs inside it, at any depth, and they're free" {
  schedule = CatchUpSchedule(nested(), 10, [10, 20, 25, 29])
  expect schedule.bill_with_catch_ups(10) is none
  expect visit_on(schedule, 20) == SlowVisit { day: 20, jobs: [0, 1, 2, 3], total: 505 }
  expect schedule.bill_with_catch_ups(each(30, 40, 80)) is none
}

test "a job that's due on the next visit's day waits for it" {
  schedule = CatchUpSchedule(nested(), 10, [10, 20, 30, 80])
  expect schedule.jobs.map(scheduled => scheduled.catch_ups) == [[], [30], [30], []]
}

test "a job isn't caught up again after a larger one's catch-up has done it" {
  schedule = CatchUpSchedule(nested(), 10, [10, 20, 30, 19])
  expect schedule.jobs.map(scheduled => scheduled.catch_ups) == [[], [10], [10], [10]]
}

test "the visits are those of a bus that's taken one visit at a time" (
  drawn: [Drawn; 5],
  is_packaged: Bool,
  shares: [u8; 5],
  pick: u8,
  place: u8,
) {
  work = workload_of(if is_packaged { packaged_jobs(drawn) } else { drawn_jobs(drawn) })
  ladder = Search(work, false).ladder_on(1 + pick % work.first_deadline())
  (base, count) = (ladder.base(), 2 * ladder.cycle() / ladder.base())
  from = Size(place * base)
  dues = List.filled_by(5, i => Size(from + shares[i] % (ladder.placed[i].limit + 1)))
  schedule = CatchUpSchedule(ladder, from, dues)
  slow = slow_visits(ladder, dues.map(due => Int(due)), from, place, count)

  for visit in slow {
    expect visit_on(schedule, visit.day) == visit
    for scheduled in schedule.jobs {
      days = slow.filter(it => it.jobs.has(scheduled.item.job.id)).map(it => it.day)
      expect scheduled.next_visit(from) == days[0]
      expect scheduled.last_visit(from, visit.day) == days.last_where(day => day < visit.day)
    }
  }
}
