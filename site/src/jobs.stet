// The list of jobs, and which of them include which.
import json { Json }
import ./limits { Limits }

pub type Money = Decimal(2)
pub const max_price: Money = 9_999_999
pub type Price = Money where 0 <= it <= max_price

// `included_in` is the id of a larger job, which does this one too and whose price covers it.
pub data Job { key id: Size, name: Text, limits: Limits, price: Price, included_in: Size? = none }
pub Job is Json

// Whether this job includes the other one directly.
pub fn Job.includes(self, small: Job) -> Bool { small.included_in == some(@id) }

// Far more than a bus has. It keeps a file that's opened from holding up the page.
pub const max_jobs = 100

pub type Jobs { pub readonly all: List<Job> } where all.size <= max_jobs
  claim every later in 0..@all.size {
    every earlier in 0..later { @all[earlier].id != @all[later].id }
  }
  // A job costs more than any that it includes, so no job can include itself, even through others.
  claim every large in @all {
    every small in @all {
      if large.includes(small) { small.price < large.price }
    }
  }

pub Jobs is Json

pub fn Jobs.new() -> Jobs { Jobs { all: [] } }

pub fn Jobs.get(self, id: Size) -> Job? { @all.first_where(job => job.id == id) }

// A file may say that a job is included in one that it doesn't have. That id is passed over too, or
// the new job would be taken to cover the old one.
pub fn Jobs.unused_id(self) -> Size {
  claim every job in @all { job.id != result and job.included_in != some(result) }

  var id = Size.of((@all.map(job => job.id).max() else 0) + 1) else 1
  while @all.any(job => job.id == id or job.included_in == some(id)) { id += 1 }
  id
}

// The jobs that `large` includes directly.
pub fn Jobs.inside(self, large: Job) -> List<Job> { @all.filter(small => large.includes(small)) }

// The job that includes `small` directly, if there is one.
pub fn Jobs.around(self, small: Job) -> Job? { @all.first_where(large => large.includes(small)) }

// `not_larger` is for a job that would include one which costs as much as it does, or more.
pub type Refusal = not_larger(large: Job, small: Job) | too_many

// Adds the job, or replaces the one that has its id.
pub fn Jobs.put(edit self, job: Job) {
  claim if fails { identical(self, old self) } else { @all.has(job) }
  claim every other in old @all { other.id == job.id or @all.has(other) }
  claim if succeeds {
    every other in @all {
      other == job or (other.id != job.id and (old @all).has(other))
    }
  }

  // It's refused only for a price that's out of order, or for want of room.
  spec is_in_order = not job.includes(job) and every other in old @all {
    other.id == job.id
      or ((if other.includes(job) { job.price < other.price })
        and (if job.includes(other) { other.price < job.price }))
  }

  spec has_room = old @all.size < max_jobs or any other in old @all { other.id == job.id }
  claim succeeds == (is_in_order and has_room)

  if job.includes(job) { fail Refusal.not_larger(job, job) }
  for other in @all {
    if other.id == job.id { continue }
    if other.includes(job) and other.price <= job.price { fail Refusal.not_larger(other, job) }

    if job.includes(other) and job.price <= other.price { fail Refusal.not_larger(job, other) }
  }

  match @all.find_where(other => other.id == job.id) {
    some(position) => @all[position] = job
    none if @all.size < max_jobs => @all.push(job)
    none => fail Refusal.too_many
  }
}

spec fn unlinked(job: Job) -> Job { Job { ..job, included_in: none } }

// The jobs that the removed one included are still part of whatever included it.
pub fn Jobs.remove(edit self, id: Size) {
  spec before = old @all

  // That job goes, and the others are kept, in order, with their names, limits and prices.
  claim @all.map(unlinked) == before.filter(job => job.id != id).map(unlinked)

  // One job includes another just if it did before, directly or through the one that's removed.
  claim every large in @all {
    every small in @all {
      large.includes(small) == any was in before {
        was.id == small.id
          and (large.includes(was) or any gone in before {
            gone.id == id and large.includes(gone) and gone.includes(was)
          })
      }
    }
  }

  removed = @get(id) else return
  @all = @all.filter(job => job.id != id).map(job => {
    if removed.includes(job) { Job { ..job, included_in: removed.included_in } } else { job }
  })
}
