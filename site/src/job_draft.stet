// A job as it stands in its form, and what's wrong with it.
import unicode
import ./jobs { Job, Jobs, Refusal, max_jobs }
import ./limits { Limit, Limits, Meter }
import ./typed_numbers { price_advice, read_price, read_whole, write_price }
import ./words

// `original` is the job as it was when the form opened, or none for a new one, and `others` has
// the rest as they were then. `limits` has what was typed for each meter, in the meters' order.
pub data JobDraft {
  original: Job? = none,
  others: List<Job> = [],
  name: Text = "",
  limits: List<Text> = ["", "", ""],
  price: Text = "",
  included_in: Size? = none,
}

pub fn JobDraft.of(job: Job, jobs: Jobs) -> JobDraft {
  JobDraft {
    original: job,
    others: jobs.all.filter(other => other.id != job.id),
    name: job.name,
    limits: Meter.all.map(meter => job.limits.on(meter).map(n => n.with_commas()) else ""),
    price: write_price(job.price),
    included_in: job.included_in,
  }
}

pub fn JobDraft.limit(self, meter: Meter) -> Limit? {
  Limit.of(try read_whole(@limits[Int(meter)]))
}

// The limits that can be read so far.
pub fn JobDraft.readable_limits(self) -> Limits? {
  (miles, hours, months) = (@limit(:miles), @limit(:hours), @limit(:months))
  if miles is none and hours is none and months is none { return none }
  Limits { miles, hours, months }
}

// Another tab, or an Undo, may have changed the job or given its id to a different one.
pub fn JobDraft.is_outdated(self, jobs: Jobs) -> Bool {
  @original is some(original) and not jobs.all.has(original)
}

pub type Field = name | limit(Meter) | price | included_in
pub data Mistake { field: Field, advice: Text }

// Adds the job to the list, or replaces the one that it was made from.
pub fn JobDraft.save_to(self, edit jobs: Jobs) {
  jobs.put(@to_job(jobs)) catch Refusal(refusal) { fail explain(refusal) }
}

// Removes the job that it was made from.
pub fn JobDraft.remove_from(self, edit jobs: Jobs) {
  @refuse_if_outdated(jobs)
  jobs.remove(@original?.id else panic("a new job has no Remove button"))
}

fn JobDraft.refuse_if_outdated(self, jobs: Jobs) {
  if @is_outdated(jobs) {
    fail Mistake { field: :name, advice: "This job has changed elsewhere. Cancel, and look again." }
  }
}

// Whether this id is still that of the job which the form offered under it.
fn JobDraft.has_offered(self, id: Size, jobs: Jobs) -> Bool {
  job = jobs.get(id) else return false
  @others.any(other => other.id == id and other.name == job.name)
}

fn JobDraft.to_job(self, jobs: Jobs) -> Job {
  @refuse_if_outdated(jobs)
  id = @original?.id else jobs.unused_id()
  name = unicode.trim(@name)
  if name.is_empty() {
    fail Mistake { field: :name, advice: "Give the job a name." }
  }

  if jobs.all.any(job => job.id != id and unicode.name_key(job.name) == unicode.name_key(name)) {
    fail Mistake { field: :name, advice: "Another job has this name." }
  }

  // A limit that can't be read is never just dropped, since the job could then run past it.
  for meter in Meter.all {
    if @limit(meter) is none and not @limits[Int(meter)].is_blank() {
      fail Mistake {
        field: :limit(meter),
        advice: "A limit is a whole number, from 1 to 9,999,999.",
      }
    }
  }

  limits = @readable_limits()
    else fail Mistake { field: :limit(:miles), advice: "Enter at least one limit." }
  price = read_price(@price) else fail Mistake { field: :price, advice: price_advice }
  if @included_in is some(large) and not @has_offered(large, jobs) {
    fail Mistake {
      field: :included_in,
      advice: "That job has been removed or renamed. Choose again.",
    }
  }

  Job { id, name, limits, price, included_in: @included_in }
}

fn explain(refusal: Refusal) -> Mistake {
  match refusal {
    :too_many => Mistake { field: :name, advice: "A bus can have at most {max_jobs} jobs." }
    :not_larger(large, small) => Mistake {
      field: :price,
      advice: "{large.name} ({words.price(large.price)}) has to cost more than "
        + "{small.name} ({words.price(small.price)}), which it includes.",
    }
  }
}
