import ./samples { on }

const usage = Usage { miles_a_day: 100, hours_a_day: 10, days_a_week: 7 }
const oil = Limits { miles: 9000, hours: 800 }
const now = Readings { date: on("2027-03-01"), miles: 52_500, hours: 4400 }

fn due(date: Str, meter: Meter) -> Due { Due { date: on(date), cause: :limit(meter) } }

test "with no readings, each limit's days count from the job's date" {
  last = Readings { date: on("2027-02-01") }
  expect due_for(oil, usage, last, now) == due("2027-04-22", :hours)
  expect due_for(Limits { months: 1 }, usage, last, now) == due("2027-03-01", :months)
}

test "with both readings, what's left counts from today" {
  last = Readings { date: on("2027-02-01"), miles: 50_000, hours: 4000 }
  expect due_for(oil, usage, last, now) == due("2027-04-10", :hours)
  expect due_for(oil, Usage { ..usage, days_a_week: 6 }, last, now) == due("2027-04-16", :hours)
}

test "readings speak for their own meter, even if the daily use would have run it out" {
  last = Readings { date: on("2026-01-01"), miles: 52_000 }
  expect due_for(Limits { miles: 9000 }, usage, last, now) == due("2027-05-25", :miles)
  expect due_for(oil, usage, last, now) == due("2026-03-22", :hours)
}

test "a job is past a limit only once it has gone over" {
  (miles, date) = each((43_599, "2027-03-01"), (43_500, "2027-03-01"), (43_499, "2027-02-28"))
  last = Readings { date: on("2027-02-01"), miles }
  expect due_for(oil, usage, last, now) == due(date, :miles)
}

test "a limit that's over twenty years away counts as twenty" {
  expect due_for(Limits { months: 500 }, usage, now, now)
    == Due { date: on("2047-02-24"), cause: :twenty_years }
}

test "a job that's done today is due when the ladder says" (limits: Limits, any_use: Usage) {
  last = each(now, Readings { date: now.date })
  expect time.days_between(now.date, due_for(limits, any_use, last, now).date)
    == limits.days_allowed(any_use)
}
