// A bus and its jobs, with how long each job can wait.
import json { Json }
import ./jobs { Job, Jobs, Price, max_price }
import ./limits { Days, Usage, is_within }

// `visit_cost` is what it costs to take the bus off the road once, whatever is done to it.
pub data Bus { name: Text, usage: Usage, visit_cost: Price }
pub Bus is Json

// `limit` is how long the job's own limits allow. It's also done whenever a job that includes it
// is, so its `deadline` may be sooner.
pub data Need { job: Job, limit: Days, deadline: Days } where 1 <= deadline <= limit

pub type Workload { pub readonly bus: Bus, pub readonly jobs: Jobs, pub readonly needs: List<Need> }
  claim @needs.size == @jobs.all.size > 0
  claim every i, need in @needs { need.job == @jobs.all[i] }
  claim every need in @needs { need.limit == need.job.limits.days_allowed(@bus.usage) }
  claim every large in @needs {
    every small in @needs {
      if large.job.includes(small.job) { small.deadline <= large.deadline }
    }
  }
  claim no_deadline_is_early(@needs)

// A deadline is some job's limit. It's sooner than the job's own only for one that includes it.
spec fn no_deadline_is_early(needs: [Need]) -> Bool {
  opaque

  every need in needs {
    (any other in needs { need.deadline == other.limit })
      and (need.deadline == need.limit or any large in needs {
        large.job.includes(need.job) and large.deadline == need.deadline
      })
  }
}

// Whether every job can be left for so many days.
pub spec fn can_all_wait(jobs: Jobs, usage: Usage, days: Int) -> Bool {
  every job in jobs.all { is_within(job.limits, usage, days) }
}

// Why there can't be a ladder. A job is `too_soon` if one day's use takes it past a limit.
pub type Obstacle = no_jobs | too_soon(Job)

pub fn Workload.new(bus: Bus, jobs: Jobs) -> Workload {
  claim succeeds == (jobs.all.size > 0 and can_all_wait(jobs, bus.usage, 1))
  claim if succeeds { result.bus == bus and result.jobs == jobs }

  if jobs.all.is_empty() { fail Obstacle.no_jobs }
  for job in jobs.all {
    if job.limits.days_allowed(bus.usage) == 0 { fail Obstacle.too_soon(job) }
  }

  needs = jobs.all.map(job => Need {
    job,
    limit: job.limits.days_allowed(bus.usage),
    deadline: deadline(job, jobs, bus.usage),
  })

  Workload { bus, jobs, needs }
}

fn deadline(job: Job, jobs: Jobs, usage: Usage) -> Days {
  proved require jobs.all.has(job)
  decreases max_price.units - job.price.units
  claim terminates
  claim result <= job.limits.days_allowed(usage)
  claim any other in jobs.all { result == other.limits.days_allowed(usage) }

  limit = job.limits.days_allowed(usage)
  large = jobs.around(job) else return limit
  min(limit, deadline(large, jobs, usage))
}

// No base interval can be longer than this.
pub fn Workload.first_deadline(self) -> Days {
  claim result >= 1 and every need in @needs { result <= need.deadline }
  claim every days: Days { (days <= result) == can_all_wait(@jobs, @bus.usage, days) }

  @needs.map(need => need.deadline).min() else never
}

pub fn Workload.last_deadline(self) -> Days { @needs.map(need => need.deadline).max() else never }
