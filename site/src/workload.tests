import ./limits { Limits }
import ./samples { bus, job, workload_of }

test "a job can't wait longer than any job that includes it" {
  work = workload_of([
    job(1, 90, 10, included_in: 2),
    job(2, 200, 20, included_in: 3),
    job(3, 60, 30),
    job(4, 40, 5, included_in: 3),
    job(5, 500, 5),
  ])

  expect work.needs.map(need => need.limit) == [90, 200, 60, 40, 500]
  expect work.needs.map(need => need.deadline) == [60, 60, 60, 40, 500]
  expect (work.first_deadline(), work.last_deadline()) == (40, 500)
}

test "there's nothing to plan without jobs, or with one that a day's use overruns" {
  var all = Jobs()
  expect Workload(bus(0), all) fails :no_jobs

  all.put(job(1, 500, 10))
  all.put(Job { ..job(2, 500, 10), limits: Limits { hours: 9 } })
  long_days = Bus { ..bus(0), usage: Usage { ..bus(0).usage, hours_a_day: 9.5 } }
  expect Workload(long_days, all) fails :too_soon(Job { id: 2, .. })
}
