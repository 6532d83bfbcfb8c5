fn job(id: Size, price: Price, included_in: Size? = none) -> Job {
  Job { id, name: "Job {id}", limits: Limits { months: 6 }, price, included_in }
}

// Job 3 includes job 2, which includes job 1.
fn three_deep() -> Jobs {
  var jobs = Jobs()
  for next in [job(3, 300), job(2, 200, included_in: 3), job(1, 100, included_in: 2)] {
    jobs.put(next) catch _ { panic("each job costs less than the one before") }
  }

  jobs
}

test "a job that's put again keeps its place" {
  var jobs = three_deep()
  jobs.put(job(2, 250))
  expect jobs.all == [job(3, 300), job(2, 250), job(1, 100, included_in: 2)]
  expect jobs.unused_id() == 4
}

test "a job has to cost more than those that it includes" {
  var jobs = three_deep()
  expect jobs.put(job(2, 100, included_in: 3)) fails :not_larger(_, Job { id: 1, .. })
  expect jobs.put(job(2, 300, included_in: 3)) fails :not_larger(Job { id: 3, .. }, _)
}

test "jobs can't include each other in a circle" {
  var jobs = three_deep()
  expect jobs.put(job(3, 300, included_in: 1)) fails :not_larger(_, _)
  expect jobs.put(job(3, 300, included_in: 3)) fails :not_larger(_, _)
}

test "when a job is removed, what it included passes to the job above" {
  var jobs = three_deep()
  jobs.remove(2)
  expect jobs.all == [job(3, 300), job(1, 100, included_in: 3)]
  jobs.remove(3)
  jobs.remove(3)
  expect jobs.all == [job(1, 100)]
}

test "saved jobs that break the rules aren't loaded" {
  saved = json.encode(three_deep())
  expect json.try_decode<Jobs>(saved) == three_deep()
  expect json.try_decode<Jobs>(saved.replace("300", "150")) is none
  expect json.try_decode<Jobs>(saved.replace(`"id":1`, `"id":3`)) is none
  expect json.try_decode<Jobs>(saved.replace(`"months":6`, "")) is none
}

test "a full list takes changes, but no more jobs" {
  var jobs = Jobs()
  for id in 0..max_jobs { jobs.put(job(id, 10)) }
  jobs.put(job(0, 20))
  expect jobs.put(job(max_jobs, 10)) fails :too_many
}
