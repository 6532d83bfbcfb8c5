// A working bus, on a computer whose date is before the day of its last change. No visits are
// listed until that day, so a change that's made meanwhile waits, and the sheet keeps the bus from
// before it in `as_listed`. A bus that has no record gets none of this.
import time { Date }
import ./in_service { InService }
import ./jobs { Job }
import ./plan { ladder_for }
import ./record { Record }
import ./sheet { Listed, Sheet }

// The day on which a working bus was last changed, if the clock is behind that.
pub fn day_awaited(sheet: Sheet, today: Date) -> Date? {
  day = try sheet.in_service?.record.day
  if today < day { day } else { none }
}

pub fn is_clock_behind(sheet: Sheet, today: Date) -> Bool { day_awaited(sheet, today) is not none }

// Notes the bus when the clock is first found to be behind, and lets that go once it's right.
pub fn keep_as_listed(edit sheet: Sheet, today: Date) {
  if not is_clock_behind(sheet, today) {
    sheet.as_listed = none
  } else if sheet.as_listed is none {
    sheet.as_listed = Listed.of(sheet)
  }
}

// Whether more than a name was changed while the clock was behind, and can now take effect.
pub fn has_change_to_start(sheet: Sheet, today: Date) -> Bool {
  var listed = sheet.as_listed else return false
  listed.bus.name = sheet.bus.name
  not is_clock_behind(sheet, today) and Listed.of(sheet) != some(listed)
}

// Nobody knows when the sheet was changed while the clock was behind. So the bus has had the visits
// that were `listed` before, and each job keeps the shorter of its old limit and its new one.
pub fn take_listed_visits(edit in_service: InService, sheet: Sheet, listed: Listed, today: Date) {
  in_service.record.forget_impossible(sheet.jobs)

  var later = listed.in_service
  later.run_until(today, listed.jobs, listed.bus.usage, ladder_for(listed.sheet()))
  for job in sheet.jobs.all {
    if not was_listed(job, in_service.record, listed) {
      later.record.entries.retain(entry => entry.id != job.id)
    }
  }

  // The old use is given too, since Undo may have brought back a job that `later` hasn't got.
  in_service.resume_on(today, sheet.jobs, usages: [listed.bus.usage], later: later)

  // The new use may have begun on any day, so it counts even for a job that has had a visit.
  in_service.record.keep_limits(sheet.jobs, sheet.bus.usage)
}

// A new job may have a removed one's id. One that was only renamed still has its record.
fn was_listed(job: Job, record: Record, listed: Listed) -> Bool {
  last = record.entry_for(job).last()
  listed.jobs.get(job.id)?.name == some(job.name)
    or (last is not none and last == listed.in_service.record.entry_for(job).last())
}
