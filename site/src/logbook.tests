import ./samples { job, ladder_of, workload_of }

// The jobs can wait 12 and 40 days.
fn ladder_on(base: Int, times: Int) -> Ladder {
  ladder_of(workload_of([job(1, 12, 10), job(2, 40, 10)]), base, [times])
}

// The jobs are done every 10 and every 40 days, until this one.
fn kept_until(day: Size) -> Logbook {
  var logbook = Logbook {}
  logbook.make_visits(ladder_on(10, 4), day)
  logbook
}

test "a visit counts once its day is over" {
  expect kept_until(40).entries.map(entry => entry.done_on) == [30, 0]
  expect kept_until(41).entries.map(entry => entry.done_on) == [40, 40]
}

test "the ladder that has been kept to is never too late" {
  expect kept_until(each(1..130)).overrun(ladder_on(10, 4)) is none
}

test "another ladder will do only if it comes to every job in time" {
  expect kept_until(35).overrun(ladder_on(12, 3)) is none
  expect kept_until(37).overrun(ladder_on(12, 3))
    == Overrun { job: job(1, 12, 10), wait: 18, limit: 12 }
  expect kept_until(41).overrun(ladder_on(12, 3)) is none
  expect kept_until(31).overrun(ladder_on(10, 3))
    == Overrun { job: job(2, 40, 10), wait: 60, limit: 40 }
}

test "a longer limit holds only from the job's next visit" {
  slower = ladder_of(workload_of([job(1, 20, 10), job(2, 40, 10)]), 20, [2])
  expect kept_until(15).overrun(slower) is none
  expect kept_until(21).overrun(slower) == Overrun { job: job(1, 20, 10), wait: 20, limit: 12 }

  var logbook = kept_until(15)
  logbook.make_visits(slower, 21)
  expect logbook.overrun(slower) is none
}

test "no visit counts while a ladder's dates are held back" {
  var logbook = kept_until(31)
  logbook.make_visits(ladder_on(10, 3), 61)
  expect logbook.entries.map(entry => entry.done_on) == [30, 0]
}

test "a job that's gone, or a visit that's still to come, is forgotten" {
  var logbook = kept_until(55)
  logbook.set_day(55, workload_of([job(1, 12, 10)]).jobs)
  expect logbook.entries == [LogbookEntry { id: 1, done_on: 50, limit: 12 }]
  logbook.set_day(50, workload_of([job(1, 12, 10)]).jobs)
  expect logbook == Logbook { day: 50 }
}
