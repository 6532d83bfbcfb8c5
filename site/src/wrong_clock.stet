// A working bus, on a computer whose date is before the day of its last change. No visits are
// listed until that day, so a change that's made meanwhile waits, and the sheet keeps the bus from
// before it in `as_listed`. A bus that has no record gets none of this.
import time { Date }
import ./in_service { InService }
import ./plan { ladder_for }
import ./sheet { Listed, Sheet }

// The day on which a working bus was last changed, if the clock is behind that.
pub fn day_awaited(sheet: Sheet, today: Date) -> Date? {
  day = try sheet.in_service?.record.day
  if today < day { day } else { none }
}

pub fn is_clock_behind(sheet: Sheet, today: Date) -> Bool { day_awaited(sheet, today) is not none }

// Notes the bus when the clock is first found to be behind, and lets that go once it's right.
pub fn keep_as_listed(edit sheet: Sheet, today: Date) {
  if not is_clock_behind(sheet, today) {
    sheet.as_listed = none
  } else if sheet.as_listed is none {
    sheet.as_listed = Listed.of(sheet)
  }
}

// Whether more than a name was changed while the clock was behind, and can now take effect.
pub fn has_change_to_start(sheet: Sheet, today: Date) -> Bool {
  var listed = sheet.as_listed else return false
  listed.bus.name = sheet.bus.name
  not is_clock_behind(sheet, today) and Listed.of(sheet) != some(listed)
}

// Nobody knows when the sheet was changed while the clock was behind. So the bus has had the visits
// that were `listed` before, and each job keeps the shorter of its old limit and its new one.
pub fn take_listed_visits(edit in_service: InService, sheet: Sheet, listed: Listed, today: Date) {
  // A file may have been written by hand.
  in_service.record.skip_to(in_service.record.day, sheet.jobs)

  // Undo may have brought back a job that wasn't listed.
  in_service.record.keep_limits(sheet.jobs, listed.bus.usage)

  var later = listed.in_service
  later.go_to(today, listed.jobs, listed.bus.usage, ladder_for(listed.sheet()))
  for job in sheet.jobs.all {
    // A new job may have a removed one's id. One that was only renamed still has its record.
    last = in_service.record.entry_for(job).last()
    is_same_job = listed.jobs.get(job.id)?.name == some(job.name)
      or (last is not none and last == listed.in_service.record.entry_for(job).last())
    if not is_same_job { later.record.entries.retain(entry => entry.id != job.id) }
  }

  in_service.take_later(later, sheet.jobs)
  in_service.record.skip_to(today, sheet.jobs)
  in_service.record.keep_limits(sheet.jobs, sheet.bus.usage)
}
