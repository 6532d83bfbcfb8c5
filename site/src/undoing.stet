// Undo and Redo may bring back a sheet from an earlier day. The bus hasn't kept to that sheet
// since, so the days in between can't pass as they do in passing_days.stet.
import time { Date }
import ./in_service { InService }
import ./limits { Usage }
import ./passing_days { known_record, up_to_date }
import ./sheet { Sheet }
import ./wrong_clock { day_awaited }

// A daily use that stood overnight, up to this day.
pub data Spell { usage: Usage, until: Date }

// The bus has kept to the `replaced` sheet, whose visits only count if it `shares_past` with this
// one. The limits of a job that was missing from it come from the bus's `spells`.
pub fn brought_back(
  take sheet: Sheet,
  replaced: Sheet,
  today: Date,
  shares_past: Bool,
  spells: [Spell],
) -> Sheet {
  if sheet.in_service is none {
    with_later_logbook(sheet, replaced, today, spells)
  } else {
    with_later_record(sheet, if shares_past { replaced } else { none }, today, spells)
  }
}

// It gets the limits that the bus has had since, but none of the visits. It takes the `replaced`
// sheet's limits even if that was another bus, which README.md warns of.
fn with_later_logbook(take sheet: Sheet, replaced: Sheet, today: Date, spells: [Spell]) -> Sheet {
  day = sheet.days_since_start(today)
  if day > sheet.logbook.day {
    newest = up_to_date(replaced, today)
    limits = newest.in_service?.record.shortest_limits() else newest.logbook.shortest_limits()
    sheet.logbook.take_later(limits)
    for spell in spells.filter(it => sheet.days_since_start(it.until) > sheet.logbook.day) {
      sheet.logbook.keep_limits(sheet.jobs, spell.usage)
    }
  }

  sheet.logbook.set_day(day, sheet.jobs)
  sheet
}

// It gets the limits that the bus has had since, and the visits of any sheet that it has `kept_to`.
fn with_later_record(
  take sheet: Sheet,
  kept_to: read Sheet?,
  today: Date,
  spells: [Spell],
) -> Sheet {
  var in_service = sheet.in_service else panic("it has a record")
  since = copy in_service.record.day

  // The clock may be behind the day on which the bus was last changed.
  day = if kept_to is some(other) { day_awaited(other, today) else today } else { today }
  if day < since { return up_to_date(sheet, today) }

  usages = spells.filter(spell => spell.until > since).map(spell => spell.usage)
  later = if day > since and kept_to is some(other) { known_past(other, day) } else { none }
  in_service.resume_on(day, sheet.jobs, usages, later)
  sheet.in_service = in_service

  // While the clock is behind, the bus goes on keeping to the visits that the other sheet listed.
  sheet.as_listed = if day > today and kept_to is some(other) {
    up_to_date(other, today).as_listed
  } else {
    none
  }

  up_to_date(sheet, today)
}

// A sheet's record and dates on `day`. One that has a start makes its record from its logbook.
fn known_past(sheet: Sheet, day: Date) -> InService? {
  newest = up_to_date(sheet, day)
  InService { record: try known_record(newest, day), timetable: newest.in_service?.timetable }
}
