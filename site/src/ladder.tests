import ./samples { job, ladder_of, workload_of }

test "each job waits for the highest rung that's within its limit" {
  work = workload_of([job(1, 30, 10), job(2, 59, 10), job(3, 60, 10), job(4, 999, 10)])
  ladder = ladder_of(work, 30, [2, 3])
  expect ladder.placed.map(item => item.interval) == [30, 30, 60, 180]
  expect (ladder.base(), ladder.cycle()) == (30, 180)
}

test "a job that's included in a more frequent one comes down to its rung" {
  work = workload_of([job(1, 30, 50), job(2, 200, 10, included_in: 1), job(3, 200, 10)])
  expect ladder_of(work, 30, [6]).placed.map(item => item.interval) == [30, 30, 180]
}
