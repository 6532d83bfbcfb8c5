// When each job was last done, going by the dates that the page has given. A ladder is only safe
// for a bus that has had its earlier visits, so one that's changed after the start is checked here.
// past.stet says how this compares with a working bus's record.
import json { Json }
import ./jobs { Job, Jobs }
import ./ladder { Ladder, Placed }
import ./limits { Days, Usage }
import ./past { ShortestLimit }

// The job with this id was last done so many days after the start. `limit` is the shortest that it
// has had since.
pub data LogbookEntry { id: Size, done_on: Size, limit: Days }
pub LogbookEntry is Json

// It covers the visits before `day`. A job with no entry hasn't been done since the start.
pub data Logbook { day: Size = 0, entries: List<LogbookEntry> = [] }
pub Logbook is Json

// Whether the job can be left until `day`, given when it was last done and the `limit` it has now.
spec fn is_in_time(logbook: Logbook, id: Size, limit: Days, day: Int) -> Bool {
  match logbook.entries.first_where(entry => entry.id == id) {
    some(entry) => day - entry.done_on <= entry.limit and day - entry.done_on <= limit
    none => day <= limit
  }
}

// Whether each job's next visit on this ladder, from the logbook's day on, comes in time.
pub spec fn are_all_in_time(logbook: Logbook, ladder: Ladder) -> Bool {
  every item in ladder.placed {
    is_in_time(logbook, item.job.id, item.limit, item.first_visit_from(logbook.day))
  }
}

// Whether no job will be left for longer than these figures give it, whatever they're changed to.
pub spec fn has_limits(logbook: Logbook, jobs: Jobs, usage: Usage) -> Bool {
  every job in jobs.all {
    (any entry in logbook.entries { entry.id == job.id }) and every entry in logbook.entries {
      entry.id != job.id or entry.limit <= job.limits.days_allowed(usage)
    }
  }
}

fn Logbook.entry_for(self, id: Size, limit: Days) -> LogbookEntry {
  claim result.id == id
  claim every day: Int {
    is_in_time(self, id, limit, day) == (day - result.done_on <= result.limit)
  }

  match @entries.first_where(entry => entry.id == id) {
    some(entry) => LogbookEntry { ..entry, limit: min(entry.limit, limit) }
    none => LogbookEntry { id, done_on: 0, limit }
  }
}

// From now until it's next done, no job gets longer than these figures give it.
pub fn Logbook.keep_limits(edit self, jobs: Jobs, usage: Usage) {
  @entries = jobs.all.map(job => @entry_for(job.id, job.limits.days_allowed(usage)))
}

// A job that would be left for `wait` days, when it can only be left for `limit`.
pub data Overrun { job: Job, wait: Int, limit: Days }

// A job that this ladder would come to too late, if the bus kept to it from the logbook's day on.
pub fn Logbook.overrun(self, ladder: Ladder) -> Overrun? {
  claim (result is none) == are_all_in_time(self, ladder)
  claim if result is some(overrun) { overrun.wait > overrun.limit }

  for item in ladder.placed {
    entry = @entry_for(item.job.id, item.limit)
    wait = item.first_visit_from(@day) - entry.done_on
    if wait > entry.limit { return Overrun { job: item.job, wait, limit: entry.limit } }
  }

  none
}

// Goes on to a later `day`. The bus has run on these figures since the logbook's day, and has had
// the visits that were listed, of which there were none if it had no ladder.
pub fn Logbook.run_until(edit self, day: Size, jobs: Jobs, usage: Usage, ladder: Ladder?) {
  require day > @day

  if ladder is some(kept_to) { @make_visits(kept_to, day) }
  @set_day(day, jobs)
  @keep_limits(jobs, usage)
}

// Goes on to `day`, with the visits that this ladder had dates for in between.
fn Logbook.make_visits(edit self, ladder: Ladder, day: Size) {
  require day > @day

  had_dates = @overrun(ladder) is none
  @entries = ladder.placed.map(item => {
    last_visit = (day - 1) / item.interval * item.interval
    if had_dates and last_visit >= @day {
      LogbookEntry { id: item.job.id, done_on: last_visit, limit: item.limit }
    } else {
      @entry_for(item.job.id, item.limit)
    }
  })

  @day = day
}

// Goes forward or back to `day`, with no visits. It forgets a job that's gone, whose id another may
// take, and a visit that hasn't come yet, which a clock that was wrong would leave.
pub fn Logbook.set_day(edit self, day: Size, jobs: Jobs) {
  @entries.retain(entry => jobs.get(entry.id) is not none and entry.done_on < day)
  @day = day
}

pub fn Logbook.shortest_limits(self) -> List<ShortestLimit> {
  @entries.map(entry => ShortestLimit { id: entry.id, limit: entry.limit })
}

// Takes the shorter limits that a `later` logbook or record has, but none of its visits.
pub fn Logbook.take_later(edit self, later: [ShortestLimit]) {
  for other in later {
    match @entries.find_where(entry => entry.id == other.id) {
      some(i) => @entries[i].limit = min(@entries[i].limit, other.limit)
      none => @entries.push(LogbookEntry { id: other.id, done_on: 0, limit: other.limit })
    }
  }
}
