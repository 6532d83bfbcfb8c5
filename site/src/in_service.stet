// Keeps a working bus on its ladder as the days pass and its plan is changed.
import json { Json }
import time { Date }
import ./due { days_after }
import ./jobs { Jobs }
import ./ladder { Ladder }
import ./limits { Usage }
import ./record { Record }
import ./way { Way, can_be_first }

// There's no `way` until there has been a ladder to join.
pub data InService { record: Record, way: Way? = none }
pub InService is Json

pub fn InService.dues(self, ladder: Ladder) -> List<Date> {
  @record.due_dates(ladder.workload.jobs, ladder.workload.bus.usage)
}

// Goes on to `today`. The bus has run on these figures since the record's day, and has had the
// visits that were listed, of which there were none if it had no ladder.
pub fn InService.go_to(edit self, today: Date, jobs: Jobs, usage: Usage, ladder: Ladder?) {
  // The clock may be wrong, so nothing is taken back.
  if today < @record.day { return @record.skip_to(@record.day, jobs) }

  if today > @record.day {
    // A file may have been written by hand.
    @record.skip_to(@record.day, jobs)
    if ladder is some(kept_to) { @make_visits(kept_to, today) }
    @record.keep_limits(jobs, usage)
  }

  @record.skip_to(today, jobs)
  if ladder is some(current) { @settle(current) }
}

fn InService.make_visits(edit self, ladder: Ladder, today: Date) {
  var way = @way else return
  dues = @dues(ladder)
  if today <= way.first or not way.holds(ladder, dues, @record.day) { return }

  route = way.route(ladder, dues, @record.day)
  for stop in route.stops {
    day = stop.last_visit(route.from, way.day_of(today)) else continue
    @record.note_visit(stop.item.job, days_after(way.start, day))
  }

  @record.skip_to(today, ladder.workload.jobs)
  way.book(ladder, @dues(ladder), today)
  @way = way
}

// Joins the ladder again, unless the dates that were listed still stand.
fn InService.settle(edit self, ladder: Ladder) {
  claim identical(@record, old @record)
  claim @way is some(way) and way.holds(ladder, @dues(ladder), @record.day)
  claim if old @way is some(was) and was.holds(ladder, @dues(ladder), @record.day) {
    @way is some(way) and way.start == was.start and way.first == was.first
  }

  (dues, today) = (@dues(ladder), @record.day)
  if edit @way is some(way) and way.holds(ladder, dues, today) {
    way.book(ladder, dues, today)
  } else {
    @join(ladder, chosen: if @way is some(was) and was.is_chosen { was.first } else { none })
  }
}

// For one that Undo has brought back from an earlier day, when the bus has gone by `later` since.
pub fn InService.take_later(edit self, later: InService, jobs: Jobs) {
  // The dates that it had are out of date once the bus has had a visit.
  if later.record.entries.any(entry => entry.has_visit_since(@record.day)) { @way = later.way }
  @record.take_later(later.record, jobs)
}

// With none, it's the cheapest day. Returns false, and changes nothing, if the day isn't allowed.
pub fn InService.choose_first_visit(edit self, ladder: Ladder, chosen: Date?) -> Bool {
  if chosen is some(date) and not can_be_first(date, ladder, @dues(ladder), @record.day) {
    return false
  }

  @join(ladder, chosen)
  true
}

fn InService.join(edit self, ladder: Ladder, chosen: Date?) {
  @way = Way(ladder, @dues(ladder), @record.day, chosen)
}
