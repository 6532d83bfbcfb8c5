// Keeps a sheet's logbook, or its service record, true as the days pass and its plan is changed.
import time { Date }
import ./in_service { InService }
import ./ladder { Ladder }
import ./logbook { Logbook, has_limits }
import ./plan { plan_for }
import ./record { Record }
import ./sheet { Sheet }

// It's 0 until the start has passed.
fn days_since_start(sheet: Sheet, today: Date) -> Size {
  start = sheet.start else return 0
  max(0, time.days_between(start, today))
}

fn ladder_for(sheet: Sheet) -> Ladder? {
  if plan_for(sheet) is :planned(plan) { plan.ladder } else { none }
}

// Adds the visits that have passed. This has to be done before the plan changes. After that, it
// joins the ladder again if a working bus has to.
pub fn caught_up(take sheet: Sheet, today: Date) -> Sheet {
  // A working bus's record never goes back to an earlier day.
  claim if old sheet.in_service is some(before) {
    result.in_service is some(after) and after.record.day == max(before.record.day, today)
  }

  // Each job keeps a limit that has stood overnight, whether or not there was a ladder.
  claim if days_since_start(old sheet, today) > old sheet.logbook.day {
    has_limits(result.logbook, result.jobs, result.bus.usage)
  }

  if sheet.in_service is some(before) {
    var in_service = before
    in_service.go_to(today, sheet.jobs, sheet.bus.usage, ladder_for(sheet))
    sheet.in_service = in_service
  }

  day = days_since_start(sheet, today)
  has_stood_overnight = day > sheet.logbook.day
  if has_stood_overnight and ladder_for(sheet) is some(ladder) { sheet.logbook.follow(ladder, day) }
  sheet.logbook.skip_to(day, sheet.jobs)
  if has_stood_overnight { sheet.logbook.keep_limits(sheet.jobs, sheet.bus.usage) }
  sheet
}

// A start that's past says nothing of any visit since.
pub fn start_over(edit sheet: Sheet, start: Date?, today: Date) {
  (sheet.start, sheet.in_service) = (start, none)
  sheet.logbook = Logbook { day: days_since_start(sheet, today) }
  sheet.logbook.keep_limits(sheet.jobs, sheet.bus.usage)
}

// `caught_up` then joins the ladder.
pub fn start_from(edit sheet: Sheet, record: Record) {
  (sheet.start, sheet.logbook, sheet.in_service) = (none, Logbook {}, InService { record })
}

// What the page knows of when each job was last done, for a sheet that has been `caught_up`.
pub fn known_record(sheet: Sheet, today: Date) -> Record? {
  if sheet.in_service is some(in_service) { return in_service.record }
  if days_since_start(sheet, today) == 0 { return none }
  Record.of_logbook(sheet.logbook, try sheet.start, today, sheet.jobs)
}

// It does nothing if another tab has already brought the dates back.
pub fn join_from_logbook(edit sheet: Sheet, today: Date) {
  ladder = ladder_for(sheet) else return
  if sheet.logbook.overrun(ladder) is not none and known_record(sheet, today) is some(record) {
    start_from(edit sheet, record)
  }
}

pub data DayRefused {}

// It does nothing if another tab has taken the record or the ladder away.
pub fn join_on(edit sheet: Sheet, date: Date?) {
  ladder = ladder_for(sheet) else return
  if edit sheet.in_service is some(in_service) and not in_service.choose_first_visit(ladder, date) {
    fail DayRefused {}
  }
}

// Undo may bring back a sheet from an earlier day. The bus has kept to the `replaced` one since.
pub fn brought_back(
  take sheet: Sheet,
  replaced: Sheet,
  today: Date,
  is_same_bus: Bool = true,
) -> Sheet {
  if sheet.in_service is some(before) {
    var in_service = before
    if is_same_bus and today > before.record.day {
      newest = caught_up(replaced, today)
      if known_record(newest, today) is some(record) {
        in_service.take_later(InService { record, way: newest.in_service?.way }, sheet.jobs)
      }
    }

    in_service.record.skip_to(today, sheet.jobs)
    sheet.in_service = in_service
    return caught_up(sheet, today)
  }

  day = days_since_start(sheet, today)
  if day > sheet.logbook.day {
    newest = caught_up(replaced, today)
    sheet.logbook.take_limits(newest.in_service?.record.limits_kept() else newest.logbook)
  }

  sheet.logbook.skip_to(day, sheet.jobs)
  sheet
}
