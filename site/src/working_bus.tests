// A bus with a service record, to change and read back without a page.
import time { Date }
import ./diary_from_record { joined_visits }
import ./due { Readings }
import ./jobs { Job }
import ./passing_days { up_to_date }
import ./record { Record }
import ./samples { on, planned }
import ./sheet { Sheet }
import ./small_bus { small_sheet }
import ./starting { start_from_record }
import ./words

pub const today = on("2027-03-01")

// A date that's blank is no record.
pub fn with_record(take sheet: Sheet, dates: [Text]) -> Sheet {
  entered = dates.map(text => Date.parse(text).map(date => Readings { date }))
  start_from_record(
    edit sheet,
    Record(Readings { date: today }, entered, sheet.jobs, sheet.bus.usage),
  )
  up_to_date(sheet, today)
}

// Major, Oil and Brakes are due on Sep 30, Apr 22 and Mar 14.
pub fn bus_9() -> Sheet {
  with_record(small_sheet(), ["2026-12-01", "2027-02-01", "2026-10-15"])
}

pub fn visits(sheet: Sheet, date: Date = today) -> List<Text> {
  in_service = up_to_date(sheet, date).in_service else panic("there's no record")
  joined_visits(planned(sheet), in_service).map(booking => {
    "{booking.date} {words.letter(booking.service.rung)} {words.price(booking.bill().total)}"
  })
}

pub fn changed(sheet: Sheet, date: Date, make_change: fn(edit Sheet)) -> Sheet {
  var next = up_to_date(sheet, date)
  make_change(edit next)
  up_to_date(next, date)
}

pub fn put(edit sheet: Sheet, job: Job) {
  sheet.jobs.put(job) catch _ { panic("it's refused") }
}
