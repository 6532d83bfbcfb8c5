// The dates after Set the dates, which are the ladder's own, or none if a job would be late.
import time { Date }
import ./bill { bill_for }
import ./diary { Booking, coming_visits, is_covered }
import ./jobs { Job }
import ./limits { is_within }
import ./logbook { Logbook, Overrun, are_all_in_time }
import ./plan { Plan }

pub type Dates = listed(List<Booking>) | held_back(Overrun)

pub fn dates_for(plan: Plan, start: Date, logbook: Logbook, today: Date) -> Dates {
  // There are dates just if they come to every job in time, given when it was last done.
  claim (result is :listed(_)) == are_all_in_time(logbook, plan.ladder)
  claim if result is :listed(bookings) { bookings == coming_visits(plan, start, today) }

  if logbook.overrun(plan.ladder) is some(overrun) { return :held_back(overrun) }
  :listed(coming_visits(plan, start, today))
}

// Take any stretch of the diary's dates that a job couldn't wait out, even if it were done the day
// before. A visit in that stretch has it. A wait that began before today is left to `dates_for`.
pub proof fn no_job_runs_out(plan: Plan, start: Date, today: Date, job: Job, from: Date, to: Date) {
  require plan.ladder.workload.jobs.all.has(job)
  require is_covered(from, plan, start, today) and is_covered(to, plan, start, today)
  require time.days_between(from, to) >= 0
  require not is_within(job.limits, plan.ladder.workload.bus.usage, time.days_between(from, to) + 2)

  claim if coming_visits(plan, start, today) returns bookings {
    any booking in bookings {
      time.days_between(from, booking.date) >= 0
        and time.days_between(booking.date, to) >= 0
        and any line in booking.service.bill.lines { line.item.job == job }
    }
  }

  // The visit to look at is the last one, up to `to`, at which the job is due.
  if plan.ladder.placed.first_where(item => item.job == job) is some(item) {
    spec last = time.days_between(start, to)
    spec day = last - last % item.interval
    prove item.interval <= time.days_between(from, to) + 1
    prove day % item.interval == 0 and day % plan.ladder.base() == 0
    prove any line in bill_for(plan.ladder, day).lines { line.item == item }
    if start.plus_days(day) is some(date) {
      prove time.days_between(start, date) == day
      prove is_covered(date, plan, start, today)
    }
  }
}
