// The day on which a job is due, given when it was last done and what the meters have read.
import json { Json }
import time { Date }
import ./limits { Limits, Meter, Usage, days_before, days_to_use, max_days, most_running_days }

pub type Reading = Int where it >= 0

// A day, and what the odometer and the hour meter read then, where that's known.
pub data Readings { date: Date, miles: Reading? = none, hours: Reading? = none }
pub Readings is Json

pub fn Readings.on(self, meter: Meter) -> Reading? {
  match meter {
    :miles => @miles
    :hours => @hours
    :months => none
  }
}

// Whether this meter could have gone on to read what it does `now`.
pub fn Readings.leads_to(self, now: Readings, meter: Meter) -> Bool {
  then = @on(meter) else return true
  now.on(meter) is some(reading) and then <= reading
}

// What sets a due day. `earlier_limit` is a shorter one that the job has had, whose meter isn't
// known.
pub type Cause = limit(Meter) | twenty_years | earlier_limit
pub Cause is Json

pub data Due { date: Date, cause: Cause }
pub Due is Json

pub fn days_after(date: Date, days: Int) -> Date {
  claim time.days_between(date, result) == days

  date.plus_days(days) else panic("today is twenty years from either end of the calendar")
}

// A tie goes to the first.
pub fn sooner(first: Due, second: Due) -> Due {
  if time.days_between(first.date, second.date) < 0 { second } else { first }
}

// Whether the job is sure to be inside its limit on this meter until `date`, at the daily use.
spec fn lasts_until(
  date: Date,
  meter: Meter,
  limits: Limits,
  usage: Usage,
  last: Readings,
  now: Readings,
) -> Bool {
  limit = limits.on(meter) else return true
  each_day = if meter == :miles { usage.miles_a_day.units } else { usage.hours_a_day.units }
  if last.on(meter) is some(then) and now.on(meter) is some(reading) {
    days = time.days_between(now.date, date)
    to_come = most_running_days(days, usage.days_a_week) * each_day
    days < 0 or (days <= max_days and (reading - then) * 100 + to_come <= limit * 100)
  } else {
    days = time.days_between(last.date, date)
    days < 0
      or (days <= max_days
        and if meter == :months {
          every first in 0..12 { days <= days_before(first + limit) - days_before(first) }
        } else {
          most_running_days(days, usage.days_a_week) * each_day <= limit * 100
        })
  }
}

// It's none if the job has no limit on this meter.
fn due_by(meter: Meter, limits: Limits, usage: Usage, last: Readings, now: Readings) -> Due? {
  require last.leads_to(now, meter)
  claim (result is none) == (limits.on(meter) is none)
  claim if result is some(due) {
    every date: Date {
      (time.days_between(date, due.date) >= 0) == lasts_until(date, meter, limits, usage, last, now)
    }
  }

  var from = last.date, days: Int = try limits.days_on(meter, usage)
  if last.on(meter) is some(then) and now.on(meter) is some(reading) {
    left = (try limits.on(meter)) - (reading - then)
    each_day = if meter == :miles { usage.miles_a_day } else { usage.hours_a_day }
    from = now.date

    // A limit that has been passed ran out yesterday, if not before.
    days = if left < 0 { -1 } else { days_to_use(left, each_day, usage.days_a_week) }
  }

  Due {
    date: days_after(from, min(days, max_days)),
    cause: if days > max_days { :twenty_years } else { :limit(meter) },
  }
}

// It's before the date of `now` if the job was already past a limit then.
pub fn due_for(limits: Limits, usage: Usage, last: Readings, now: Readings) -> Due {
  // It's the last day on which the job is sure to be inside all of its limits.
  claim every date: Date {
    (time.days_between(date, result.date) >= 0)
      == every meter: Meter { lasts_until(date, meter, limits, usage, last, now) }
  }

  var first: Due? = none
  for meter in [Meter.miles, Meter.hours, Meter.months] {
    due = due_by(meter, limits, usage, last, now) else continue
    first = sooner(first else due, due)
  }

  first else panic("a job has a limit")
}
