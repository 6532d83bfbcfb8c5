import ./samples { job, ladder_of, workload_of }

// Job 3 includes job 2, which includes job 1. Job 4 stands alone.
fn nested_ladder() -> Ladder {
  work = workload_of([
    job(1, 10, 50, included_in: 2),
    job(2, 20, 120, included_in: 3),
    job(3, 60, 400),
    job(4, 25, 7.50),
  ])

  ladder_of(work, 10, [2, 3])
}

fn charges(day: Size) -> List<Price> {
  bill_for(nested_ladder(), day).lines.map(line => line.charge())
}

test "only the largest of the jobs that include each other is charged" {
  expect charges(10) == [50]
  expect charges(20) == [0, 120, 7.50]
  expect charges(30) == [50]
  expect charges(60) == [0, 0, 400, 7.50]
}

test "the bus is taken off the road once for all of them" {
  expect bill_for(nested_ladder(), 10).total == 150
  expect bill_for(nested_ladder(), 60).total == 507.50
}
