// Keeps a working bus on its ladder as the days pass and its plan is changed.
import json { Json }
import time { Date }
import ./due { days_after }
import ./jobs { Jobs }
import ./ladder { Ladder }
import ./limits { Usage }
import ./record { Record }
import ./timetable { Timetable, can_be_first }

// There's no `timetable` until there has been a ladder to join.
pub data InService { record: Record, timetable: Timetable? = none }

// Buses have been saved with the field under this name.
pub InService is Json { timetable as "way" }

pub fn InService.dues(self, ladder: Ladder) -> List<Date> {
  @record.due_dates(ladder.workload.jobs, ladder.workload.bus.usage)
}

// Goes on to `today`. The bus has run on these figures since the record's day, and has had the
// visits that were listed, of which there were none if it had no ladder.
pub fn InService.run_until(edit self, today: Date, jobs: Jobs, usage: Usage, ladder: Ladder?) {
  @record.forget_impossible(jobs)

  // The clock may be wrong, so nothing is taken back.
  if today < @record.day { return }

  if today > @record.day {
    if ladder is some(kept_to) { @make_visits(kept_to, today) }
    @record.advance_day(today, jobs)
    @record.keep_limits(jobs, usage)
  }

  if ladder is some(current) { @settle(current) }
}

fn InService.make_visits(edit self, ladder: Ladder, today: Date) {
  var timetable = @timetable else return
  dues = @dues(ladder)
  if today <= timetable.first or not timetable.holds(ladder, dues, @record.day) { return }

  schedule = timetable.catch_up_schedule(ladder, dues, @record.day)
  for scheduled in schedule.jobs {
    day = scheduled.last_visit(schedule.from, timetable.day_of(today)) else continue
    @record.note_visit(scheduled.item.job, days_after(timetable.start, day))
  }

  @record.advance_day(today, ladder.workload.jobs)
  timetable.book(ladder, @dues(ladder), today)
  @timetable = timetable
}

// Joins the ladder again, unless the dates that were listed still stand.
fn InService.settle(edit self, ladder: Ladder) {
  claim identical(@record, old @record)
  claim @timetable is some(timetable) and timetable.holds(ladder, @dues(ladder), @record.day)
  claim if old @timetable is some(was) and was.holds(ladder, @dues(ladder), @record.day) {
    @timetable is some(timetable) and timetable.start == was.start and timetable.first == was.first
  }

  (dues, today) = (@dues(ladder), @record.day)
  if edit @timetable is some(timetable) and timetable.holds(ladder, dues, today) {
    timetable.book(ladder, dues, today)
  } else {
    @join(ladder, chosen: if @timetable is some(was) and was.is_chosen { was.first } else { none })
  }
}

// Goes on to `day`, for a bus that hasn't kept to these dates since the record's day. It has run on
// each of `usages`, and has had the visits of any `later` record.
pub fn InService.resume_on(edit self, day: Date, jobs: Jobs, usages: [Usage], later: InService?) {
  // These come first. A job that has had a visit since starts afresh, from what `later` has for it.
  for usage in usages { @record.keep_limits(jobs, usage) }

  if later is some(kept_to) {
    // The dates that it had are out of date once the bus has had a visit.
    has_had_visit = kept_to.record.entries.any(entry => entry.has_visit_since(@record.day))
    if has_had_visit { @timetable = kept_to.timetable }
    @record.take_later(kept_to.record, jobs)
  }

  @record.advance_day(day, jobs)
}

// With none, it's the cheapest day. Returns false, and changes nothing, if the day isn't allowed.
pub fn InService.choose_first_visit(edit self, ladder: Ladder, chosen: Date?) -> Bool {
  if chosen is some(date) and not can_be_first(date, ladder, @dues(ladder), @record.day) {
    return false
  }

  @join(ladder, chosen)
  true
}

fn InService.join(edit self, ladder: Ladder, chosen: Date?) {
  @timetable = Timetable(ladder, @dues(ladder), @record.day, chosen)
}
