// Keeps a sheet's logbook, or its service record, true as the days pass and its plan is changed.
import time { Date }
import ./in_service { InService }
import ./ladder { Ladder }
import ./limits { Usage }
import ./logbook { Logbook, has_limits }
import ./plan { plan_for }
import ./record { Record }
import ./sheet { Listed, Sheet }

// It's 0 until the start has passed.
fn days_since_start(sheet: Sheet, today: Date) -> Size {
  start = sheet.start else return 0
  max(0, time.days_between(start, today))
}

fn ladder_for(sheet: Sheet) -> Ladder? {
  if plan_for(sheet) is :planned(plan) { plan.ladder } else { none }
}

// The day on which a working bus was last changed, if the clock is behind that.
pub fn day_awaited(sheet: Sheet, today: Date) -> Date? {
  day = try sheet.in_service?.record.day
  if today < day { day } else { none }
}

// Adds the visits that have passed. This has to be done before the plan changes. After that, it
// joins the ladder again if a working bus has to.
pub fn caught_up(take sheet: Sheet, today: Date) -> Sheet {
  // A working bus's record never goes back to an earlier day.
  claim if old sheet.in_service is some(before) {
    result.in_service is some(after) and after.record.day == max(before.record.day, today)
  }

  // Each job keeps a limit that has stood overnight, whether or not there was a ladder.
  claim if days_since_start(old sheet, today) > old sheet.logbook.day {
    has_limits(result.logbook, result.jobs, result.bus.usage)
  }

  if sheet.in_service is not none {
    sheet.in_service = in_service_on(today, sheet, ladder_for(sheet))
  }

  if day_awaited(sheet, today) is none {
    sheet.as_listed = none
  } else if sheet.as_listed is none {
    sheet.as_listed = Listed.of(sheet)
  }

  day = days_since_start(sheet, today)
  has_stood_overnight = day > sheet.logbook.day
  if has_stood_overnight and ladder_for(sheet) is some(ladder) { sheet.logbook.follow(ladder, day) }
  sheet.logbook.skip_to(day, sheet.jobs)
  if has_stood_overnight { sheet.logbook.keep_limits(sheet.jobs, sheet.bus.usage) }
  sheet
}

// A working bus's record and dates, for a sheet that has this `ladder`.
pub fn in_service_on(today: Date, sheet: Sheet, ladder: Ladder?) -> InService? {
  var in_service = try sheet.in_service
  if sheet.as_listed is some(listed) and today > in_service.record.day {
    take_listed_visits(edit in_service, sheet, listed, today)
  }

  in_service.go_to(today, sheet.jobs, sheet.bus.usage, ladder)
  in_service
}

// Nobody knows when the sheet was changed while the clock was behind. So the bus has had the visits
// that were `listed` before, and each job keeps the shorter of its old limit and its new one.
fn take_listed_visits(edit in_service: InService, sheet: Sheet, listed: Listed, today: Date) {
  // A file may have been written by hand.
  in_service.record.skip_to(in_service.record.day, sheet.jobs)

  // Undo may have brought back a job that wasn't listed.
  in_service.record.keep_limits(sheet.jobs, listed.bus.usage)

  var later = listed.in_service
  later.go_to(today, listed.jobs, listed.bus.usage, ladder_for(listed.sheet()))
  for job in sheet.jobs.all {
    // A new job may have a removed one's id. One that was only renamed still has its record.
    last = in_service.record.entry_for(job).last()
    is_same_job = listed.jobs.get(job.id)?.name == some(job.name)
      or (last is not none and last == listed.in_service.record.entry_for(job).last())
    if not is_same_job { later.record.entries.retain(entry => entry.id != job.id) }
  }

  in_service.take_later(later, sheet.jobs)
  in_service.record.skip_to(today, sheet.jobs)
  in_service.record.keep_limits(sheet.jobs, sheet.bus.usage)
}

// Whether more than a name was changed while the clock was behind, and can now take effect.
pub fn has_change_to_start(sheet: Sheet, today: Date) -> Bool {
  var listed = sheet.as_listed else return false
  listed.bus.name = sheet.bus.name
  day_awaited(sheet, today) is none and Listed.of(sheet) != some(listed)
}

// Whether `after` is the same sheet, apart from the days that have passed.
pub fn is_unchanged(before: Sheet, after: Sheet) -> Bool {
  after == before
    or (after.in_service is some(in_service) and after == caught_up(before, in_service.record.day))
}

// A start that's past says nothing of any visit since.
pub fn start_over(edit sheet: Sheet, start: Date?, today: Date) {
  (sheet.start, sheet.in_service, sheet.as_listed) = (start, none, none)
  sheet.logbook = Logbook { day: days_since_start(sheet, today) }
  sheet.logbook.keep_limits(sheet.jobs, sheet.bus.usage)
}

// `caught_up` then joins the ladder.
pub fn start_from(edit sheet: Sheet, record: Record) {
  (sheet.start, sheet.logbook, sheet.in_service) = (none, Logbook {}, InService { record })
  sheet.as_listed = none
}

// What the page knows of when each job was last done, for a sheet that has been `caught_up`.
pub fn known_record(sheet: Sheet, today: Date) -> Record? {
  if sheet.in_service is some(in_service) { return in_service.record }
  if days_since_start(sheet, today) == 0 { return none }
  Record.of_logbook(sheet.logbook, try sheet.start, today, sheet.jobs)
}

// It does nothing if another tab has already brought the dates back.
pub fn join_from_logbook(edit sheet: Sheet, today: Date) {
  ladder = ladder_for(sheet) else return
  if sheet.logbook.overrun(ladder) is not none and known_record(sheet, today) is some(record) {
    start_from(edit sheet, record)
  }
}

pub data DayRefused {}

// It does nothing if another tab has taken the record or the ladder away.
pub fn join_on(edit sheet: Sheet, date: Date?) {
  ladder = ladder_for(sheet) else return
  if edit sheet.in_service is some(in_service) and not in_service.choose_first_visit(ladder, date) {
    fail DayRefused {}
  }
}

// A daily use that stood overnight, up to this day.
pub data Spell { usage: Usage, until: Date }

// Undo may bring back a sheet from an earlier day. The bus has kept to the `replaced` one since.
// That has no limits for a job that was gone, so those come from the bus's `spells`.
pub fn brought_back(
  take sheet: Sheet,
  replaced: Sheet,
  today: Date,
  is_same_bus: Bool = true,
  spells: [Spell] = [],
) -> Sheet {
  if sheet.in_service is some(before) {
    // The clock may be behind the day on which the bus was last changed.
    day = if is_same_bus { day_awaited(replaced, today) else today } else { today }
    if day < before.record.day { return caught_up(sheet, today) }

    var in_service = before
    for spell in spells.filter(it => it.until > before.record.day) {
      in_service.record.keep_limits(sheet.jobs, spell.usage)
    }

    if is_same_bus and day > before.record.day {
      newest = caught_up(replaced, day)
      if known_record(newest, day) is some(record) {
        in_service.take_later(InService { record, way: newest.in_service?.way }, sheet.jobs)
      }
    }

    in_service.record.skip_to(day, sheet.jobs)
    sheet.in_service = in_service
    sheet.as_listed = if day > today { caught_up(replaced, today).as_listed } else { none }
    return caught_up(sheet, today)
  }

  day = days_since_start(sheet, today)
  if day > sheet.logbook.day {
    newest = caught_up(replaced, today)
    sheet.logbook.take_limits(newest.in_service?.record.limits_kept() else newest.logbook)
    for spell in spells.filter(it => days_since_start(sheet, it.until) > sheet.logbook.day) {
      sheet.logbook.keep_limits(sheet.jobs, spell.usage)
    }
  }

  sheet.logbook.skip_to(day, sheet.jobs)
  sheet
}
