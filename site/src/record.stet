// A working bus's service record, with the visits that have been listed since, and each job's due
// day. past.stet says how this compares with the logbook.
import json { Json }
import time { Date }
import ./due { Cause, Due, Readings, days_after, due_for, sooner }
import ./jobs { Job, Jobs }
import ./limits { Days, Meter, Usage, max_days }
import ./logbook { Logbook }
import ./past { ShortestLimit }

// The soonest due day and the shortest limit that a job has had since it was last done.
pub data Kept { due: Due, limit: Days }
pub Kept is Json

fn Kept.since(done_on: Date, limit: Days) -> Kept {
  Kept { due: Due { date: days_after(done_on, limit), cause: :earlier_limit }, limit }
}

// `entered` is what the form said of the job, and `taken` is that or a larger job's later record.
// `visit` is the last listed visit that has had the job since.
pub data RecordEntry {
  id: Size,
  entered: Readings? = none,
  taken: Readings? = none,
  visit: Date? = none,
  kept: Kept? = none,
}

pub RecordEntry is Json

pub fn RecordEntry.last(self) -> Readings? {
  if @visit is some(date) { Readings { date } } else { @taken }
}

// It's never what was taken from a larger job, so that correcting that one corrects both.
pub fn RecordEntry.for_form(self) -> Readings? {
  if @visit is some(date) { Readings { date } } else { @entered }
}

pub fn RecordEntry.has_visit_since(self, day: Date) -> Bool { @visit is some(date) and date >= day }

fn RecordEntry.leads_to(self, now: Readings) -> Bool {
  taken = @taken else return true
  Meter.all.all(meter => taken.leads_to(now, meter))
}

// `now` has the form's "today" and its readings. The record has the visits before `day`. Both
// need a day before them, for a job that's overdue.
pub data Record { now: Readings, day: Date, entries: List<RecordEntry> }
  where now.date.year > 0 and day.year > 0 and entries.all(entry => entry.leads_to(now))

pub Record is Json

// `entered` has what the form says of each job.
pub fn Record.new(now: Readings, entered: [Readings?], jobs: Jobs, usage: Usage) -> Record {
  require entered.size == jobs.all.size

  entries = List.filled_by(entered.size, i => RecordEntry {
    id: jobs.all[i].id,
    entered: entered[i],
    taken: latest(i, entered, jobs),
  })

  var record = Record { now, day: now.date, entries }
  record.keep_limits(jobs, usage)
  record
}

// What a logbook that runs from `start` to `today` knows. A job that isn't in it counts from the
// start.
pub fn Record.of_logbook(logbook: Logbook, start: Date, today: Date, jobs: Jobs) -> Record {
  entries = jobs.all.map(job => {
    logged = logbook.entries.first_where(entry => entry.id == job.id)
      else return RecordEntry { id: job.id, visit: start }
    visit = days_after(start, logged.done_on)
    RecordEntry { id: job.id, visit, kept: Kept.since(visit, logged.limit) }
  })

  Record { now: Readings { date: today }, day: today, entries }
}

// A job has its own record, unless one that includes it has a later one.
fn latest(i: Size, entered: [Readings?], jobs: Jobs) -> Readings? {
  large = jobs.all.find_where(job => job.includes(jobs.all[i])) else return entered[i]
  larger = latest(large, entered, jobs) else return entered[i]
  if entered[i] is some(own) and own.date >= larger.date { own } else { larger }
}

// A new job's has nothing in it.
pub fn Record.entry_for(self, job: Job) -> RecordEntry {
  @entries.first_where(entry => entry.id == job.id) else RecordEntry { id: job.id }
}

// It's none if the job has no record.
fn Record.due(self, job: Job, usage: Usage) -> Due? {
  entry = @entry_for(job)
  due = due_for(job.limits, usage, try entry.last(), @now)
  sooner(due, entry.kept?.due else due)
}

pub type Status = no_record | overdue(Cause) | in_time(Cause)

pub data Standing { due: Date, status: Status }

// How the job stands on the record's day.
pub fn Record.standing(self, job: Job, usage: Usage) -> Standing {
  claim time.days_between(@day, result.due) >= 0

  // A job is never due later than its record and its limits allow, or than it has been before.
  spec entry = @entry_for(job)
  claim if result.due != @day {
    entry.last() is some(last)
      and time.days_between(result.due, due_for(job.limits, usage, last, @now).date) >= 0
      and (if entry.kept is some(kept) { time.days_between(result.due, kept.due.date) >= 0 })
  }

  due = @due(job, usage) else return Standing { due: @day, status: :no_record }
  if time.days_between(@day, due.date) < 0 {
    Standing { due: @day, status: :overdue(due.cause) }
  } else {
    Standing { due: due.date, status: :in_time(due.cause) }
  }
}

pub fn Record.due_dates(self, jobs: Jobs, usage: Usage) -> List<Date> {
  jobs.all.map(job => @standing(job, usage).due)
}

// From now until it's next done, no job gets longer than these figures give it.
pub fn Record.keep_limits(edit self, jobs: Jobs, usage: Usage) {
  @entries = jobs.all.map(job => {
    (entry, limit) = (@entry_for(job), job.limits.days_allowed(usage))
    due = @due(job, usage) else return entry
    RecordEntry { ..entry, kept: Kept { due, limit: min(limit, entry.kept?.limit else limit) } }
  })
}

pub fn Record.note_visit(edit self, job: Job, date: Date) {
  entry = RecordEntry { ..@entry_for(job), visit: date, kept: none }
  @entries.retain(other => other.id != job.id)
  @entries.push(entry)
}

// Goes on to `day` with no visits. Unlike a logbook, a record never goes back.
pub fn Record.advance_day(edit self, day: Date, jobs: Jobs) {
  require day >= @day

  @day = day
  @forget_impossible(jobs)
}

// Forgets a job that's gone, whose id another may take, and whatever hasn't happened by the
// record's day, which a file that was written by hand may have.
pub fn Record.forget_impossible(edit self, jobs: Jobs) {
  @entries.retain(entry => jobs.get(entry.id) is not none)
  for edit entry in @entries {
    if entry.has_visit_since(@day) { entry.visit = none }
    if entry.taken is some(taken) and taken.date > @day { entry.taken = none }
  }

  @now.date = min(@now.date, @day)
}

pub fn Record.shortest_limits(self) -> List<ShortestLimit> {
  @entries.filter_map(entry => ShortestLimit { id: entry.id, limit: try entry.kept?.limit })
}

// Takes the shorter limits that a `later` record has, and its visits since this one's day.
pub fn Record.take_later(edit self, later: Record, jobs: Jobs) {
  @entries = jobs.all.map(job => {
    (entry, newer) = (@entry_for(job), later.entry_for(job))
    if newer.has_visit_since(@day) {
      return RecordEntry { ..entry, visit: newer.visit, kept: newer.kept }
    }

    last = entry.last() else return entry
    kept = newer.kept else return entry
    own = entry.kept else Kept.since(last.date, max_days)
    counts_alike = newer.last() == some(last) and later.now == @now
    due = if counts_alike {
      // Both count from the same dates and readings, so the later due day holds here as it is.
      kept.due
    } else if kept.limit >= own.limit {
      // Only its limit can be carried over, and that's no shorter.
      own.due
    } else if last.miles is none and last.hours is none {
      // With no readings, the shorter limit counts from this record's date for the job.
      Kept.since(last.date, kept.limit).due
    } else {
      // A limit in days doesn't say how much is left after a reading, so none is taken to be.
      Due { date: later.day, cause: :earlier_limit }
    }

    RecordEntry {
      ..entry,
      kept: Kept { due: sooner(own.due, due), limit: min(own.limit, kept.limit) },
    }
  })
}
