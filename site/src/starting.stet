// The ways to start a bus's dates afresh.
import time { Date }
import ./in_service { InService }
import ./logbook { Logbook }
import ./passing_days { known_record }
import ./plan { ladder_for }
import ./record { Record }
import ./sheet { Sheet }

// This is Set the dates. A start that's past says nothing of any visit since.
pub fn start_from_date(edit sheet: Sheet, start: Date?, today: Date) {
  (sheet.start, sheet.in_service, sheet.as_listed) = (start, none, none)
  sheet.logbook = Logbook { day: sheet.days_since_start(today) }
  sheet.logbook.keep_limits(sheet.jobs, sheet.bus.usage)
}

// This is Save the record. `up_to_date` then joins the ladder.
pub fn start_from_record(edit sheet: Sheet, record: Record) {
  (sheet.start, sheet.logbook, sheet.in_service) = (none, Logbook {}, InService { record })
  sheet.as_listed = none
}

// This is Catch up. It does nothing if another tab has already brought the dates back.
pub fn start_from_logbook(edit sheet: Sheet, today: Date) {
  ladder = ladder_for(sheet) else return
  if sheet.logbook.overrun(ladder) is not none and known_record(sheet, today) is some(record) {
    start_from_record(edit sheet, record)
  }
}

pub data DayRefused {}

// This is Choose this day. It does nothing if another tab has taken the record or the ladder away.
pub fn join_on(edit sheet: Sheet, date: Date?) {
  ladder = ladder_for(sheet) else return
  if edit sheet.in_service is some(in_service) and not in_service.choose_first_visit(ladder, date) {
    fail DayRefused {}
  }
}
