// Which visits catch a job up, for a bus that joins the ladder with its jobs at different ages.
// Days are the ladder's own, so the largest service is on day 0 and at each turn after that.
import ./bill { Bill, bill_of }
import ./jobs { max_price }
import ./ladder { Ladder, Placed }

// `catch_ups` has the days on which the job, or one that includes it, is caught up.
pub data ScheduledJob { item: Placed, due: Size, catch_ups: List<Size> }

pub fn ScheduledJob.is_done_on(self, day: Size) -> Bool {
  @item.is_done_on(day) or @catch_ups.has(day)
}

// `from` is the day of the next visit.
pub type CatchUpSchedule {
  pub readonly ladder: Ladder,
  pub readonly from: Size,
  pub readonly jobs: List<ScheduledJob>,
}
  claim @from % @ladder.base() == 0
  claim @jobs.size == @ladder.placed.size
  claim every i, scheduled in @jobs { scheduled.item == @ladder.placed[i] }
  // No job is left past its due day.
  claim every scheduled in @jobs {
    scheduled.item.first_visit_from(@from) <= scheduled.due
      or any day in scheduled.catch_ups { day <= scheduled.due }
  }
  // A catch-up is part of a visit, and there's none from the first largest service on.
  claim every scheduled in @jobs {
    every day in scheduled.catch_ups { is_on_the_way_in(day, @ladder, @from) }
  }
  // A job is never caught up without those that it includes.
  claim every large in @jobs {
    every small in @jobs {
      if large.item.job.includes(small.item.job) {
        every day in large.catch_ups { small.catch_ups.has(day) }
      }
    }
  }

pub spec fn first_largest(ladder: Ladder, from: Int) -> Int {
  from.ceil_div(ladder.cycle()) * ladder.cycle()
}

pub proof fn no_largest_is_sooner(ladder: Ladder, from: Size, day: Int) {
  claim if day >= from and day % ladder.cycle() == 0 { day >= first_largest(ladder, from) }
}

// Whether it's the day of a visit, from `from` on, that comes before the first largest service.
pub spec fn is_on_the_way_in(day: Int, ladder: Ladder, from: Int) -> Bool {
  day % ladder.base() == 0 and from <= day < first_largest(ladder, from)
}

// `dues` has a day for each job on the ladder.
pub fn CatchUpSchedule.new(ladder: Ladder, from: Size, dues: [Size]) -> CatchUpSchedule {
  require from % ladder.base() == 0 and dues.size == ladder.placed.size
  require dues.all(due => due >= from)
  claim result.ladder == ladder and result.from == from
  claim every i, scheduled in result.jobs { scheduled.due == dues[i] }

  jobs = List.filled_by(dues.size, i => ScheduledJob {
    item: ladder.placed[i],
    due: dues[i],
    catch_ups: catch_ups(ladder, from, dues, i),
  })

  // A job starts from the catch-ups of the one job that includes it.
  prove every large in 0..jobs.size {
    every small in 0..jobs.size {
      if ladder.placed[large].job.includes(ladder.placed[small].job) {
        ladder.placed.find_where(item => item.job.includes(ladder.placed[small].job)) == some(large)
      }
    }
  }

  CatchUpSchedule { ladder, from, jobs: jobs }
}

// A job needs a catch-up of its own only once, since it can then wait for its place on the ladder.
fn catch_ups(ladder: Ladder, from: Size, dues: [Size], i: Size) -> List<Size> {
  proved require i < dues.size == ladder.placed.size
  proved require from % ladder.base() == 0 and every due in dues { due >= from }
  decreases max_price.units - ladder.placed[i].job.price.units
  claim terminates
  claim every day in result { is_on_the_way_in(day, ladder, from) }
  claim ladder.placed[i].first_visit_from(from) <= dues[i] or any day in result { day <= dues[i] }

  item = ladder.placed[i]
  var days = match ladder.placed.find_where(large => large.job.includes(item.job)) {
    some(large) => catch_ups(ladder, from, dues, large)
    none => List<Size>()
  }

  last_chance = dues[i] / ladder.base() * ladder.base()
  if last_chance < item.first_visit_from(from) and days.all(day => day > last_chance) {
    proof largest_has_every_job(ladder, item, from)
    days.push(last_chance)
  }

  days
}

proof fn largest_has_every_job(ladder: Ladder, item: Placed, from: Size) {
  require ladder.placed.has(item)

  spec largest = first_largest(ladder, from)
  claim largest % item.interval == 0 and item.first_visit_from(from) <= largest

  prove ladder.cycle() % item.interval == 0
}

// The first day, from `from` on, on which the job is done.
pub fn ScheduledJob.next_visit(self, from: Size) -> Int {
  claim from <= result <= @item.first_visit_from(from)
  claim every day in @catch_ups { day < from or result <= day }
  claim result % @item.interval == 0 or any day in @catch_ups { day == result }

  on_ladder = @item.first_visit_from(from)
  min(on_ladder, @catch_ups.filter(day => day >= from).min() else on_ladder)
}

pub proof fn next_visit_is_in_time(schedule: CatchUpSchedule, scheduled: ScheduledJob) {
  require schedule.jobs.has(scheduled)

  spec day = scheduled.next_visit(schedule.from)
  claim schedule.from <= day <= scheduled.due
    and day % schedule.ladder.base() == 0
    and scheduled.is_done_on(day)
  claim day <= schedule.from + schedule.ladder.cycle() - schedule.ladder.base()

  prove day < schedule.from + schedule.ladder.cycle()
}

// The last day, from `from` up to but not counting `until`, on which the job is done.
pub fn ScheduledJob.last_visit(self, from: Size, until: Size) -> Int? {
  var days = @catch_ups.map(day => Int(day))
  days.push(@item.first_visit_from(until) - @item.interval)
  days.filter(day => from <= day < until).max()
}

// The whole bill for the visit on `day`, or none if that's just its service's.
pub fn CatchUpSchedule.bill_with_catch_ups(self, day: Size) -> Bill? {
  claim (result is none) == every scheduled in @jobs { not scheduled.catch_ups.has(day) }

  // It has the whole service and each job that's caught up, and no job twice.
  claim if result is some(bill) {
    every scheduled in @jobs {
      scheduled.is_done_on(day) == any line in bill.lines { line.item == scheduled.item }
    }
  }

  claim if result is some(bill) {
    every later in 0..bill.lines.size {
      every earlier in 0..later {
        bill.lines[earlier].item.job.id != bill.lines[later].item.job.id
      }
    }
  }

  if not @jobs.any(scheduled => scheduled.catch_ups.has(day)) { return none }
  bill_of(
    @ladder,
    @jobs.filter(scheduled => scheduled.is_done_on(day)).map(scheduled => scheduled.item),
  )
}

// Even in a catch-up, a large job is never charged for along with a smaller one, however many jobs
// lie between them. Each job in `nested` is included in the one before it.
pub proof fn never_charges_for_both(schedule: CatchUpSchedule, day: Size, nested: [ScheduledJob]) {
  require nested.size >= 2 and every scheduled in nested { schedule.jobs.has(scheduled) }
  require every i in 1..nested.size { nested[i - 1].item.job.includes(nested[i].item.job) }
  require nested[0].is_done_on(day)

  spec small = nested[nested.size - 1]
  claim small.is_done_on(day)
  claim if schedule.bill_with_catch_ups(day) is some(bill) {
    every line in bill.lines { line.item != small.item or line.charge() == 0 }
  }

  if nested.size > 2 { never_charges_for_both(schedule, day, nested[1..]) }
}
