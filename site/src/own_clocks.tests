import ./samples { job, workload_of }

test "jobs that happen to fall on the same day share a visit" {
  // Every 300 days there are three of one job and two of the other, in four visits.
  found = on_own_clocks(workload_of([job(1, 100, 200), job(2, 150, 100)]))
  expect found.first_year == [100, 150, 200, 300]
  expect found.visits.to_fixed(3) == "4.867"
  expect found.total == 1460
}

test "a large job resets the clocks of those that it includes, and they aren't charged" {
  found = on_own_clocks(workload_of([
    job(1, 100, 50, included_in: 2),
    job(2, 250, 200, included_in: 3),
    job(3, 365, 1000),
  ]))

  expect found.first_year == [100, 200, 250, 350, 365]
  expect found.total == 5 * 100 + 3 * 50 + 200 + 1000
}

test "jobs cost their exact yearly share, even if their visits never line up" {
  work = workload_of([job(1, 7300, 20_000), job(2, 4999, 4999), job(3, 997, 997)], visit_cost: 0)
  expect on_own_clocks(work).total == 1000 + 365 + 365
  expect on_own_clocks(work).first_year == []
}
