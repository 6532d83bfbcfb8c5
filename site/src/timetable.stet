// Where a working bus has joined the ladder, and whether that still holds for its plan.
//
// A `WayIn` is what the search picks, in days from today. A `Timetable` puts that on the calendar,
// and is saved so that the dates stay put. A `CatchUpSchedule` says which of its visits catch a job
// up, and is worked out afresh from the due days.
import json { Json }
import time { Date }
import ./catch_up_schedule { CatchUpSchedule }
import ./due { days_after }
import ./ladder { Interval, Ladder, Placed }
import ./way_in { cheapest_way_in, longest_wait }

// The job with this id was listed with this interval, and with its next visit on `date`.
pub data Slot { id: Size, interval: Interval, date: Date }
pub Slot is Json

// `start` is the date of the ladder's day 0, which the bus wasn't there for. `first` is the date of
// its first visit, which `is_chosen` if the mechanic picked it.
pub data Timetable {
  start: Date,
  first: Date,
  is_chosen: Bool,
  base: Interval,
  slots: List<Slot> = [],
}

pub Timetable is Json

fn days_from(from: Date, dates: [Date]) -> List<Size> {
  dates.map(date => Size(time.days_between(from, date)))
}

// The latest that a first visit can be. `dues` has a date for each job on the ladder, here and
// below.
pub fn last_first_day(ladder: Ladder, dues: [Date], today: Date) -> Date {
  days_after(today, longest_wait(ladder, days_from(today, dues)))
}

pub fn can_be_first(date: Date, ladder: Ladder, dues: [Date], today: Date) -> Bool {
  claim result
    == (0 <= time.days_between(today, date) <= ladder.base()
      and every due in dues { time.days_between(date, due) >= 0 })

  0 <= time.days_between(today, date) <= longest_wait(ladder, days_from(today, dues))
}

// It takes the cheapest way in, from the `chosen` day if that's allowed, and otherwise from any.
pub fn Timetable.new(ladder: Ladder, dues: [Date], today: Date, chosen: Date?) -> Timetable {
  require dues.size == ladder.placed.size
  claim can_be_first(result.first, ladder, dues, today)
  claim if chosen is some(date) and can_be_first(date, ladder, dues, today) { result.first == date }
  claim result.holds(ladder, dues, today)

  days = days_from(today, dues)
  var shortest: Size = 0, longest = longest_wait(ladder, days), is_chosen = false
  if chosen is some(date) and can_be_first(date, ladder, dues, today) {
    wait = Size(time.days_between(today, date))
    (shortest, longest, is_chosen) = (wait, wait, true)
  }

  way_in = cheapest_way_in(ladder, days, shortest, longest)
  first = days_after(today, way_in.wait)
  start = days_after(first, way_in.visits_before_largest * ladder.base() - ladder.cycle())
  var timetable = Timetable { start, first, is_chosen, base: ladder.base() }
  timetable.book(ladder, dues, today)
  timetable
}

pub fn Timetable.day_of(self, date: Date) -> Int { time.days_between(@start, date) }

// The date from which visits are listed.
pub fn Timetable.opening(self, today: Date) -> Date {
  if time.days_between(@first, today) > 0 { today } else { @first }
}

fn Timetable.next_visit(self, today: Date) -> Int {
  @day_of(@opening(today)).ceil_div(@base) * @base
}

// Whether the dates that were listed still stand. They do unless an interval has altered, a visit
// has gone by that wasn't listed, or a job would be late.
pub fn Timetable.holds(self, ladder: Ladder, dues: [Date], today: Date) -> Bool {
  require dues.size == ladder.placed.size

  if @base != ladder.base() or @day_of(@first) < 0 or @day_of(@first) % @base != 0 { return false }
  if time.days_between(today, @first) > @base { return false }
  for i, item in ladder.placed {
    if not @slots.any(slot => @serves(slot, item, dues[i], today)) { return false }
  }

  true
}

fn Timetable.serves(self, slot: Slot, item: Placed, due: Date, today: Date) -> Bool {
  slot.id == item.job.id
    and slot.interval == item.interval
    and @next_visit(today) <= @day_of(slot.date) <= @day_of(due)
}

// The visits from today on. The next one can't be after any due day.
pub fn Timetable.catch_up_schedule(
  self,
  ladder: Ladder,
  dues: [Date],
  today: Date,
) -> CatchUpSchedule {
  require @base == ladder.base() and @day_of(@first) >= 0
  claim result.ladder == ladder and result.from == @next_visit(today)
  claim dues.size == ladder.placed.size
  claim every i, scheduled in result.jobs { scheduled.due == @day_of(dues[i]) }

  CatchUpSchedule(ladder, @next_visit(today), days_from(@start, dues))
}

// Notes each job's interval and next visit, for `holds` to go by.
pub fn Timetable.book(edit self, ladder: Ladder, dues: [Date], today: Date) {
  claim identical(self, Timetable { ..old self, slots: @slots })
  claim @slots.size == ladder.placed.size
  claim every i, item in ladder.placed { @serves(@slots[i], item, dues[i], today) }

  schedule = @catch_up_schedule(ladder, dues, today)
  @slots = schedule.jobs.map(scheduled => Slot {
    id: scheduled.item.job.id,
    interval: scheduled.item.interval,
    date: days_after(@start, scheduled.next_visit(schedule.from)),
  })
}
