// The service ladder. Its rungs are intervals, each a whole multiple of the one below, so every
// large service falls on the day of a smaller one and the two share a visit.
import ./jobs { Job }
import ./limits { Days, is_within }
import ./workload { Workload }

pub type Interval = Days where it >= 1

pub type Rungs { pub readonly days: List<Interval> } where days.size > 0
  claim every high in 0..@days.size {
    every low in 0..high { @days[low] < @days[high] and @days[high] % @days[low] == 0 }
  }

pub fn Rungs.new(base: Interval) -> Rungs { Rungs { days: [base] } }

pub fn Rungs.base(self) -> Interval { @days[0] }

pub fn Rungs.top(self) -> Interval { @days[@days.size - 1] }

// Adds a rung that's so many times as long as the top one.
pub fn Rungs.climb(edit self, times: Int) {
  require times >= 2 and @top() * times <= limits.max_days
  claim @days == old @days + [old @top() * times]

  @days.push(@top() * times)
}

// The longest interval that isn't over the deadline.
fn Rungs.longest_within(self, deadline: Days) -> Interval {
  proved require @base() <= deadline
  claim @days.has(result) and result <= deadline
  claim every days in @days { days <= result or days > deadline }

  @days.last_where(days => days <= deadline) else never
}

// A job on the ladder. It's done every `interval` days, and could have been left for `limit`.
pub data Placed { job: Job, limit: Days, interval: Interval }

// Every job is fresh on day 0.
pub fn Placed.is_done_on(self, day: Size) -> Bool { day % @interval == 0 }

// The first day, counting this one, on which the job is done.
pub fn Placed.first_visit_from(self, day: Size) -> Int {
  claim result % @interval == 0 and day <= result < day + @interval

  day.ceil_div(@interval) * @interval
}

pub type Ladder {
  pub readonly workload: Workload,
  pub readonly rungs: Rungs,
  pub readonly placed: List<Placed>,
}
  // Every job is on it.
  claim @placed.size == @workload.jobs.all.size
  claim every i, item in @placed { item.job == @workload.jobs.all[i] }
  // No job is scheduled past whichever of its limits comes first.
  claim every item in @placed {
    is_within(item.job.limits, @workload.bus.usage, item.interval)
  }
  claim every item in @placed {
    item.interval <= item.limit == item.job.limits.days_allowed(@workload.bus.usage)
  }
  // Every job's interval is an exact multiple of the base interval.
  claim every item in @placed { item.interval % @rungs.base() == 0 }
  claim every item in @placed { @rungs.days.has(item.interval) }
  // A job that includes another is never due without it.
  claim every large in @placed {
    every small in @placed {
      if large.job.includes(small.job) { large.interval % small.interval == 0 }
    }
  }
  claim each_is_on_its_highest_rung(@placed, @rungs)

// A job stays below a rung only if it can't wait that long, or one that includes it is below too.
spec fn each_is_on_its_highest_rung(placed: [Placed], rungs: Rungs) -> Bool {
  opaque

  every item in placed {
    every days in rungs.days {
      days <= item.interval
        or days > item.limit
        or any large in placed { large.job.includes(item.job) and large.interval < days }
    }
  }
}

// Puts each job on the highest rung that it can wait for.
pub fn Ladder.new(workload: Workload, rungs: Rungs) -> Ladder {
  require rungs.base() <= workload.first_deadline()
  claim result.workload == workload and result.rungs == rungs

  placed = workload.needs.map(need => Placed {
    job: need.job,
    limit: need.limit,
    interval: rungs.longest_within(need.deadline),
  })

  proof deadlines_give_highest_rungs(workload, rungs, placed)
  Ladder { workload, rungs, placed }
}

proof fn deadlines_give_highest_rungs(workload: Workload, rungs: Rungs, placed: [Placed]) {
  require placed.size == workload.needs.size
  require every i, need in workload.needs {
    placed[i].job == need.job
      and placed[i].limit == need.limit
      and placed[i].interval <= need.deadline
  }

  require every i, need in workload.needs {
    every days in rungs.days { days <= placed[i].interval or days > need.deadline }
  }

  claim each_is_on_its_highest_rung(placed, rungs)
}

pub fn Ladder.base(self) -> Interval { @rungs.base() }

// The days after which everything is due at once, and the ladder starts over.
pub fn Ladder.cycle(self) -> Interval { @rungs.top() }

// Whichever day you pick, the bus has been in for each job recently enough.
pub proof fn nothing_is_ever_overdue(ladder: Ladder, item: Placed, today: Size) {
  require ladder.placed.has(item)

  spec last_done = today - today % item.interval
  claim item.is_done_on(last_done) and last_done % ladder.base() == 0
  claim is_within(item.job.limits, ladder.workload.bus.usage, today + 1 - last_done)
}
