// Turns a job's limits in miles, engine hours and months into days. Every conversion takes the
// worst case, so the answer holds whichever date and weekday the job was last done on.
import json { Json }

// No bus is planned for longer than twenty years, so a limit that's further off counts as this.
pub const max_days = 7300

pub type Days = Int where 0 <= it <= max_days

pub type Amount = Decimal(2)
pub type MilesADay = Amount where 0 < it <= 2400
pub type HoursADay = Amount where 0 < it <= 24
pub type DaysAWeek = Int where 1 <= it <= 7

// How much the bus does on each day that it runs.
pub data Usage { miles_a_day: MilesADay, hours_a_day: HoursADay, days_a_week: DaysAWeek }
pub Usage is Json

pub type Limit = Int where 1 <= it <= 9_999_999

pub data Limits { miles: Limit? = none, hours: Limit? = none, months: Limit? = none }
  where miles is not none or hours is not none or months is not none

pub Limits is Json

pub table Meter | label: Str     | unit: Str {
  miles         | "Miles"        | "mi"
  hours         | "Engine hours" | "h"
  months        | "Months"       | "mo"
}

pub Meter is Json

pub fn Limits.on(self, meter: Meter) -> Limit? {
  match meter {
    :miles => @miles
    :hours => @hours
    :months => @months
  }
}

// The most days that the bus can run on, out of so many in a row.
pub spec fn most_running_days(days: Int, days_a_week: Int) -> Int {
  days / 7 * days_a_week + min(days % 7, days_a_week)
}

// Whether a job that's left for so many days is sure to be inside all of its limits.
pub spec fn is_within(limits: Limits, usage: Usage, days: Int) -> Bool {
  running = most_running_days(days, usage.days_a_week)
  (if limits.miles is some(miles) {
    running * usage.miles_a_day.units <= miles * 100
  } else {
    true
  })
    and (if limits.hours is some(hours) {
      running * usage.hours_a_day.units <= hours * 100
    } else {
      true
    })
    and (if limits.months is some(months) { days <= shortest_span(months) } else { true })
}

// The days before a month, counting from a January, in years that have no leap day.
pub spec fn days_before(month: Int) -> Int {
  lengths = [31, 28, 31, 30, 31, 30, 31, 31, 30, 31, 30, 31]
  month / 12 * 365 + lengths[..month % 12].sum()
}

// The fewest days that so many months in a row can have. A month can be February, so it's 28 days.
fn shortest_span(months: Limit) -> Size {
  claim every first in 0..12 { result <= days_before(first + months) - days_before(first) }
  claim any first in 0..12 { result == days_before(first + months) - days_before(first) }

  part_year: [Size; 12] = [0, 28, 59, 89, 120, 150, 181, 212, 242, 273, 303, 334]
  months / 12 * 365 + part_year[months % 12]
}

// A limit, or what's left of one.
pub type Left = Int where 0 <= it <= 9_999_999

// How many days a bus is sure to take to use up so many miles or hours.
pub fn days_to_use(limit: Left, each_day: MilesADay, days_a_week: DaysAWeek) -> Size {
  claim every days: Size {
    (days <= result) == (most_running_days(days, days_a_week) * each_day.units <= limit * 100)
  }

  running_days = limit * 100 / each_day.units
  running_days / days_a_week * 7 + running_days % days_a_week
}

// The limit on one meter in days, or none if the job has no such limit.
pub fn Limits.days_on(self, meter: Meter, usage: Usage) -> Size? {
  limit = try @on(meter)
  match meter {
    :miles => days_to_use(limit, usage.miles_a_day, usage.days_a_week)
    :hours => days_to_use(limit, usage.hours_a_day, usage.days_a_week)
    :months => shortest_span(limit)
  }
}

// The longest that the job can be left. It's 0 if one day's use is already too much.
pub fn Limits.days_allowed(self, usage: Usage) -> Days {
  claim every days: Days { (days <= result) == is_within(self, usage, days) }

  by_miles = @days_on(:miles, usage) else max_days
  by_hours = @days_on(:hours, usage) else max_days
  by_months = @days_on(:months, usage) else max_days
  min(min(by_miles, by_hours), min(by_months, max_days))
}

// The meter whose limit comes first, or none if they're all over twenty years away.
pub fn Limits.first_meter(self, usage: Usage) -> Meter? {
  Meter.all.first_where(meter => @days_on(meter, usage) == some(@days_allowed(usage)))
}
