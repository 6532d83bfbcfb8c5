// Every job waits for the highest rung that it can. That isn't always best for a package that costs
// less than the jobs in it, so the mechanic is told when it could pay to do one sooner.
import ./costs { Service }
import ./jobs { Job, Money }
import ./limits { Days }
import ./plan { Plan }
import ./workload { Workload }

// A bargain is `sure` if doing the package at this service, which pays so much for the jobs in it,
// makes the year cheaper. Otherwise it would take another ladder, which hasn't been tried.
pub type Bargain = sure(service: Service, paid: Money) | possible(paid: Money)

pub fn bargain_on(plan: Plan, package: Job) -> Bargain? {
  workload = plan.ladder.workload
  need = try workload.needs.first_where(need => need.job.id == package.id)
  most = most_paid_inside(package, need.deadline, workload)
  if most <= package.price { return none }

  // The package would be done at the larger services too, where it may cost more than it saves.
  without = plan.services.filter(service => service.bill.line_for(package) is none)
  paid = without.map(service => service.bill.charged_inside(package, workload.jobs))
  savings = List.filled_by(without.size, i => (paid[i] - package.price) * without[i].times_a_cycle)
  for i, service in without {
    if savings[i] > 0 and savings[i..].sum() > 0 { return Bargain.sure(service, paid[i]) }
  }

  Bargain.possible(most)
}

// No visit pays more than this for the jobs in `large` that can't wait until `deadline`.
fn most_paid_inside(large: Job, deadline: Days, workload: Workload) -> Money {
  workload.needs.filter(need => large.includes(need.job)).sum(small => {
    own: Money = if small.deadline < deadline { small.job.price } else { 0 }
    max(own, most_paid_inside(small.job, deadline, workload))
  })
}
