// Brings a sheet up to today. A sheet is only saved when it's changed, so its logbook or its record
// stops at that day, and the visits that have been listed since are worked out here.
import time { Date }
import ./in_service { InService }
import ./ladder { Ladder }
import ./logbook { has_limits }
import ./plan { ladder_for }
import ./record { Record }
import ./sheet { Sheet }
import ./wrong_clock { keep_as_listed, take_listed_visits }

// It's used on both sides of a change. Before, it adds the visits that have passed on the old plan.
// After, it joins the new plan's ladder, if a working bus has to.
pub fn up_to_date(take sheet: Sheet, today: Date) -> Sheet {
  // A working bus's record never goes back to an earlier day.
  claim if old sheet.in_service is some(before) {
    result.in_service is some(after) and after.record.day == max(before.record.day, today)
  }

  // Each job keeps a limit that has stood overnight, whether or not there was a ladder.
  claim if (old sheet).days_since_start(today) > old sheet.logbook.day {
    has_limits(result.logbook, result.jobs, result.bus.usage)
  }

  if sheet.in_service is not none {
    sheet.in_service = in_service_on(today, sheet, ladder_for(sheet))
  }

  keep_as_listed(edit sheet, today)
  update_logbook(edit sheet, today)
  sheet
}

// A working bus's record and dates, for a sheet that has this `ladder`.
pub fn in_service_on(today: Date, sheet: Sheet, ladder: Ladder?) -> InService? {
  var in_service = try sheet.in_service
  if sheet.as_listed is some(listed) and today > in_service.record.day {
    take_listed_visits(edit in_service, sheet, listed, today)
  }

  in_service.run_until(today, sheet.jobs, sheet.bus.usage, ladder)
  in_service
}

fn update_logbook(edit sheet: Sheet, today: Date) {
  day = sheet.days_since_start(today)
  if day > sheet.logbook.day {
    sheet.logbook.run_until(day, sheet.jobs, sheet.bus.usage, ladder_for(sheet))
  } else {
    sheet.logbook.set_day(day, sheet.jobs)
  }
}

// Whether `after` is the same sheet, apart from the days that have passed.
pub fn is_unchanged(before: Sheet, after: Sheet) -> Bool {
  after == before
    or (after.in_service is some(in_service) and after == up_to_date(before, in_service.record.day))
}

// What the page knows of when each job was last done, for a sheet that's up to date.
pub fn known_record(sheet: Sheet, today: Date) -> Record? {
  if sheet.in_service is some(in_service) { return in_service.record }
  if sheet.days_since_start(today) == 0 { return none }
  Record.of_logbook(sheet.logbook, try sheet.start, today, sheet.jobs)
}
