import time

const every_day = Usage { miles_a_day: 150, hours_a_day: 12.5, days_a_week: 7 }

test "whichever limit comes first decides" {
  expect Limits { miles: 6000, hours: 600, months: 6 }.days_allowed(every_day) == 40
  expect Limits { miles: 9000, hours: 600, months: 6 }.days_allowed(every_day) == 48
  expect Limits { miles: 9000, hours: 600, months: 1 }.days_allowed(every_day) == 28
}

test "part of a day is dropped" {
  expect Limits { miles: 5999 }.days_allowed(every_day) == 39
  expect Limits { hours: 13 }.days_allowed(every_day) == 1
  expect Limits { hours: 12 }.days_allowed(every_day) == 0
}

test "days off stretch miles and hours, but not months" {
  weekdays = Usage { ..every_day, days_a_week: 5 }
  expect Limits { miles: 1500 }.days_allowed(weekdays) == 14
  expect Limits { miles: 1800 }.days_allowed(weekdays) == 16
  expect Limits { months: 3 }.days_allowed(weekdays) == 89
}

test "a limit that's decades away counts as twenty years" {
  crawling = Usage { miles_a_day: 0.01, hours_a_day: 0.01, days_a_week: 1 }
  expect Limits { miles: 9_999_999, hours: 9_999_999 }.days_allowed(crawling) == 7300
  expect Limits { months: 9_999_999 }.days_allowed(crawling) == 7300
}

test "months are as short as the real calendar ever makes them" {
  // These years take in 2100, which has no leap day.
  starts =
    time.Date { year: 2095, month: 1, day: 1 }.through(time.Date { year: 2099, month: 12, day: 31 })
  for months in 1..=240 {
    spans = starts.map(start => {
      time.days_between(start, start.plus_months(months) else panic("that's a date"))
    })

    shortest = spans.min() else panic("there are dates")
    expect shortest_span(months) <= shortest

    // A longer span can't avoid every leap day, and those aren't counted on.
    if months <= 84 { expect shortest_span(months) == shortest }
  }
}

type Trip = Int where 1 <= it <= 300
type Distance = Int where 1 <= it <= 9000

test "an odometer stays within the limit, whichever weekdays the bus runs on" (
  runs_on: [Bool; 7],
  trip: Trip,
  limit: Distance,
) {
  days_a_week = DaysAWeek.of(runs_on.count(runs => runs)) else return
  usage = Usage { miles_a_day: Amount.units(trip * 100), hours_a_day: 1, days_a_week }
  days = Limits { miles: limit }.days_allowed(usage)

  var odometer = 0
  for day in 0..days {
    if runs_on[day % 7] { odometer += trip }
  }

  expect odometer <= limit
}
