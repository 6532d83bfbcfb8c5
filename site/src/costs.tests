import ./samples { job, ladder_of, workload_of }

fn whole_waste(ladder: Ladder) -> List<Int> { waste_by_job(ladder).values().map(whole_dollars) }

test "a large service takes the place of a small one, and isn't added to it" {
  work = workload_of([job(1, 10, 50), job(2, 20, 120), job(3, 60, 400)])
  found = services(ladder_of(work, 10, [2, 3]))
  expect found.map(service => service.times_a_cycle) == [3, 2, 1]
  expect found.map(service => service.bill.total) == [150, 270, 670]
}

test "life that's thrown away is priced by the share that's left" {
  // Five visits a year. The first job has 27 of its 100 days left, and the second 35 of 400.
  ladder = ladder_of(workload_of([job(1, 100, 200), job(2, 400, 800)]), 73, [5])
  expect whole_waste(ladder) == [270, 70]
  expect year_on(ladder) == Year { visits: 5.0, off_road: 500, used: 1460, wasted: 340 }
}

test "an included job's waste is counted once, at its own price" {
  // The large job's own part is $600, and it stands in for one of the five small ones.
  ladder = ladder_of(workload_of([job(1, 100, 200, included_in: 2), job(2, 730, 800)]), 73, [5])
  expect whole_waste(ladder) == [270, 300]
  expect year_on(ladder).total() == 500 + 4 * 200 + 800
}

test "jobs in a discounted package waste only what was paid for them" {
  work = workload_of([
    job(1, 730, 300, included_in: 3),
    job(2, 1460, 200, included_in: 3),
    job(3, 400, 400),
    job(4, 400, 0, included_in: 3),
  ])

  // They're paid for at four fifths of their prices, with a half and three quarters left.
  expect whole_waste(ladder_of(work, 365, [])) == [120, 120, 0, 0]
}
