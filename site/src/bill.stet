// What one visit to the garage costs.
import ./jobs { Job, Jobs, Money, Price }
import ./ladder { Ladder, Placed }

// One job on a bill. It `is_included` if a larger job on the same bill pays for it.
pub data Line { item: Placed, is_included: Bool }

pub fn Line.charge(self) -> Price {
  if @is_included { 0 } else { @item.job.price }
}

pub data Bill { lines: List<Line>, off_road: Price, total: Money }

pub fn Bill.line_for(self, job: Job) -> Line? {
  @lines.first_where(line => line.item.job.id == job.id)
}

// The bill for the visit on `day`.
pub fn bill_for(ladder: Ladder, day: Size) -> Bill {
  // It lists each job that's due, once.
  claim result.lines.map(line => line.item)
    == ladder.placed.filter(item => day % item.interval == 0)

  // So all that `bill_of` claims of the charges holds for it.
  claim result == bill_of(ladder, ladder.placed.filter(item => day % item.interval == 0))

  bill_of(ladder, ladder.placed.filter(item => item.is_done_on(day)))
}

// The bill for a visit that does the jobs in `due`.
pub fn bill_of(ladder: Ladder, due: [Placed]) -> Bill {
  proved require every item in due { ladder.placed.has(item) }
  claim result.lines.map(line => line.item) == due

  // A job is free if a job that includes it is on the bill, and otherwise costs its price.
  claim every small in result.lines {
    is_covered = any large in result.lines { small.item.job.included_in == some(large.item.job.id) }
    small.is_included == is_covered
      and small.charge() == if is_covered { 0 } else { small.item.job.price }
  }

  // Nothing goes unpaid, since a job is only ever covered by a dearer one.
  claim every small in result.lines {
    not small.is_included
      or any large in result.lines { large.item.job.price > small.item.job.price }
  }

  // Taking the bus off the road is paid for once, however many services meet on this day.
  claim result.off_road == ladder.workload.bus.visit_cost
  claim result.total == ladder.workload.bus.visit_cost + result.lines.sum(line => line.charge())

  lines = due.map(small => Line {
    item: small,
    is_included: due.any(large => large.job.includes(small.job)),
  })

  off_road = ladder.workload.bus.visit_cost
  Bill { lines, off_road, total: off_road + lines.sum(line => line.charge()) }
}

// A bill depends on nothing about its day but the jobs that are due.
pub proof fn same_jobs_same_bill(ladder: Ladder, day: Size, other_day: Size) {
  require every item in ladder.placed { item.is_done_on(day) == item.is_done_on(other_day) }

  claim bill_for(ladder, day) == bill_for(ladder, other_day)

  // Both days pick the same jobs from the ladder, and a bill depends on nothing else.
  filter_same(ladder.placed, item => item.is_done_on(day), item => item.is_done_on(other_day))
}

// A large service never charges for a smaller one too, however many jobs lie between them. Each job
// in `nested` is included in the one before it.
pub proof fn never_charges_for_both(ladder: Ladder, day: Size, nested: [Placed]) {
  require nested.size >= 2 and every item in nested { ladder.placed.has(item) }
  require every i in 1..nested.size { nested[i - 1].job.includes(nested[i].job) }
  require nested[0].is_done_on(day)

  spec small = nested[nested.size - 1]
  claim small.is_done_on(day)
  claim every line in bill_for(ladder, day).lines { line.item != small or line.charge() == 0 }

  if nested.size > 2 { never_charges_for_both(ladder, day, nested[1..]) }
}

// What this bill charges for the jobs that `large` would have covered, at any depth.
pub fn Bill.charged_inside(self, large: Job, jobs: Jobs) -> Money {
  jobs.inside(large).sum(small => {
    (@line_for(small).map(line => Money(line.charge())) else 0) + @charged_inside(small, jobs)
  })
}
